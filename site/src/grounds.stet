// Where the fixed parts of the fairground stand. A place is in the ground's own units, with y
// running down, and an animal is about 20 of them long.
import shading { Vec2, vec2 }

pub data Circle { center: Vec2, radius: F32 }
pub data Area { low: Vec2, high: Vec2 }

pub const carousel = Circle { center: vec2(-690, -50), radius: 195 }
pub const green = Circle { center: vec2(620, -60), radius: 300 }

// This much is in sight until someone zooms in.
pub const fairground = Area { low: vec2(-930, -410), high: vec2(960, 510) }

// How far a place is outside the circle. It's negative inside.
pub fn Circle.distance_to(self, place: Vec2) -> F32 { (place - @center).length() - @radius }

pub fn Area.center(self) -> Vec2 { @low.mix(@high, 0.5) }

pub fn Area.size(self) -> Vec2 { @high - @low }
