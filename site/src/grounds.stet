// Where the fixed parts of the fairground stand. A place is in the ground's own units, with y
// running down, and an animal is about 20 of them long.
import shading { Vec2, vec2 }

pub data Circle { center: Vec2, radius: F32 }
pub data Area { low: Vec2, high: Vec2 }

pub const carousel = Circle { center: vec2(-690, -50), radius: 210 }
pub const gatehouse = Circle { center: carousel.center, radius: 70 }
pub const green = Circle { center: vec2(620, -60), radius: 300 }
pub const big_top = Circle { center: vec2(-720, 405), radius: 118 }

// This much is in sight until someone zooms in.
pub const fairground = Area { low: vec2(-930, -410), high: vec2(960, 530) }

// Tracks can be dragged this far.
pub const meadow = Area { low: vec2(-1400, -1150), high: vec2(1400, 1100) }

// How far a place is outside the circle. It's negative inside.
pub fn Circle.distance_to(self, place: Vec2) -> F32 { (place - @center).length() - @radius }

// The point that's `margin` outside the circle, on the side that faces a place.
pub fn Circle.edge_toward(self, place: Vec2, margin: F32) -> Vec2 {
  @center + ((place - @center).normalize() else vec2(1, 0)) * (@radius + margin)
}

pub fn Area.around(center: Vec2, size: Vec2) -> Area {
  Area { low: center - size / 2, high: center + size / 2 }
}

// Areas that only touch don't overlap.
pub fn Area.overlaps(self, other: Area) -> Bool {
  claim every x: F32 {
    every y: F32 {
      if @surrounds(x, y) and other.surrounds(x, y) { result }
    }
  }

  @low.x < other.high.x
    and other.low.x < @high.x
    and @low.y < other.high.y
    and other.low.y < @high.y
}

spec fn Area.surrounds(self, x: F32, y: F32) -> Bool {
  @low.x < x < @high.x and @low.y < y < @high.y
}

pub fn Area.nearest(self, place: Vec2) -> Vec2 { place.max(@low).min(@high) }

pub fn Area.including(self, place: Vec2, margin: F32) -> Area {
  Area { low: @low.min(place - margin), high: @high.max(place + margin) }
}

pub fn Area.center(self) -> Vec2 { @low.mix(@high, 0.5) }

pub fn Area.size(self) -> Vec2 { @high - @low }
