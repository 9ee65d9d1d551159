// The shapes of tracks. Whatever someone draws or drags, a route runs smoothly from the carousel's
// rim to the edge of the green, and goes around what's in its way.
import math { pi }
import shading { Vec2, direction, sin, vec2 }
import ./grounds { big_top, carousel, green, meadow }
import ./trail { Trail }

pub const half_width: F32 = 32

// Between its ends, a route's middle keeps about this far from anything that's built.
const clearance: F32 = 50
const obstacles = [carousel, green, big_top]

// A stroke that has less than this on the open grass was a slip, and not a track.
const shortest_stroke: F32 = 150

pub fn drawn(sketch: Trail) -> Trail? {
  share_on_grass = F32(sketch.points.count(is_on_grass)) / F32(sketch.points.size)
  if sketch.length * share_on_grass >= shortest_stroke { along(sketch.points) } else { none }
}

fn is_on_grass(place: Vec2) -> Bool {
  obstacles.all(circle => circle.distance_to(place) > clearance)
}

// A stroke can be drawn in either direction, and needn't reach either end.
fn along(stroke: [Vec2]) -> Trail {
  require stroke.any(is_on_grass)

  var corners = stroke.filter(is_on_grass)
  if progress(corners[0]) > progress(corners[corners.size - 1]) { corners.reverse() }

  connected(corners)
}

// This grows from the carousel toward the green.
fn progress(place: Vec2) -> F32 { carousel.distance_to(place) - green.distance_to(place) }

fn connected(corners: [Vec2]) -> Trail {
  (first, last) = (corners[0], corners[corners.size - 1])
  var middle = Trail.through(
    [carousel.edge_toward(first, clearance)] + corners + [green.edge_toward(last, clearance)]
  )
  for _ in 0..6 { middle = Trail.through(skirting(middle.smoothed(3).points)) }

  (start, end) = (carousel.edge_toward(first, 0), green.edge_toward(last, 0))
  Trail.through([start] + middle.points + [end]).smoothed(4)
}

// Points are pushed straight out of an obstacle. Where they went through its middle, that leaves
// two neighbors on opposite sides of it, so a detour joins those.
fn skirting(points: [Vec2]) -> List<Vec2> {
  var open = List<Vec2>()
  for point in points.map(in_the_open) {
    open += detour(open.last() else point, point)
    open.push(point)
  }

  open
}

fn detour(from: Vec2, to: Vec2) -> List<Vec2> {
  obstacle =
    obstacles.first_where(circle => circle.distance_to(from.mix(to, 0.5)) < 0) else return []
  (start, end) = (from - obstacle.center, to - obstacle.center)
  turn = start.cross(end).atan2(start.dot(end))
  List.filled_by(15, i => obstacle.center + start.rotate(direction(turn * F32(i + 1) / 16)))
}

fn in_the_open(place: Vec2) -> Vec2 {
  for circle in obstacles {
    if circle.distance_to(place) < clearance { return circle.edge_toward(place, clearance) }
  }

  meadow.nearest(place)
}

// The point at `grip` moves by all of `pull`, and the rest by less and less toward the ends. A
// grip that's very near an end counts as being a little farther in, so that it makes no kink.
pub fn pulled(route: Trail, grip: F32, pull: Vec2) -> Trail {
  held = grip.clamp(route.length * 0.15, route.length * 0.85)
  connected(List.filled_by(route.points.size, i => {
    distance = route.distance_of(i)
    nearness = min(distance / held, (route.length - distance) / (route.length - held))
    route.points[i] + pull * sin(nearness * (1.5 - nearness / 2) * pi / 2).powi(2)
  }))
}

// A route that bows this far to one side of the straight way, and sways as it goes.
pub fn bowed(bow: F32, sway: F32) -> Trail {
  along(List.filled_by(41, i => {
    t = F32(i) / 40
    arch = sin(t * pi).abs()
    carousel.center.mix(green.center, t)
      + vec2(0, arch.pow(0.6) * bow + arch.powi(4) * sin(t * pi * 6) * sway)
  }))
}
