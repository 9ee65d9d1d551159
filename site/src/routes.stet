// The shapes of tracks. Whatever someone draws or drags, a route runs smoothly from the carousel's
// rim to the edge of the green, and goes around what's in its way.
import math { pi }
import shading { Vec2, direction, sin, vec2 }
import ./grounds { Area, big_top, carousel, green, meadow }
import ./trail { Trail, curve_through }

pub const half_width: F32 = 32

// Between its ends, a route's middle keeps about this far from anything that's built.
const clearance: F32 = 50
const obstacles = [carousel, green, big_top]

// A route that's pulled more than this far into something is rounded wherever it touches, for
// `rounding_reach` points on either side.
const graze: F32 = 10
const rounding_reach = 8

// A stroke that has less than this on the open grass was a slip, and not a track.
const shortest_stroke: F32 = 150

pub fn drawn(sketch: Trail) -> Trail? {
  share_on_grass = F32(sketch.points.count(is_on_grass)) / F32(sketch.points.size)
  if sketch.length * share_on_grass >= shortest_stroke { along(sketch.points) } else { none }
}

fn is_on_grass(place: Vec2) -> Bool {
  obstacles.all(circle => circle.distance_to(place) > clearance)
}

// A stroke can be drawn in either direction, and needn't reach either end.
fn along(stroke: [Vec2]) -> Trail {
  require stroke.any(is_on_grass)

  var corners = stroke.filter(is_on_grass)
  if progress(corners[0]) > progress(corners[corners.size - 1]) { corners.reverse() }

  connected(corners)
}

// This grows from the carousel toward the green.
fn progress(place: Vec2) -> F32 { carousel.distance_to(place) - green.distance_to(place) }

fn connected(corners: [Vec2]) -> Trail {
  (first, last) = (corners[0], corners[corners.size - 1])
  var middle = Trail.through(
    [carousel.edge_toward(first, clearance)] + corners + [green.edge_toward(last, clearance)]
  )
  for _ in 0..6 {
    middle = Trail.through(skirting(middle.smoothed(3).points, _ => clearance))
  }

  (start, end) = (carousel.edge_toward(first, 0), green.edge_toward(last, 0))
  Trail.through([start] + middle.points + [end]).smoothed(4)
}

// Points are pushed straight out of an obstacle. Where they went through its middle, that leaves
// two neighbors on opposite sides of it, so a detour joins those.
fn skirting(points: [Vec2], margin: fn(Vec2) -> F32) -> List<Vec2> {
  var open = List<Vec2>()
  for point in points.map(place => in_the_open(place, margin(place))) {
    open += detour(open.last() else point, point)
    open.push(point)
  }

  open
}

fn detour(from: Vec2, to: Vec2) -> List<Vec2> {
  obstacle =
    obstacles.first_where(circle => circle.distance_to(from.mix(to, 0.5)) < 0) else return []
  (start, end) = (from - obstacle.center, to - obstacle.center)
  turn = start.cross(end).atan2(start.dot(end))
  List.filled_by(15, i => obstacle.center + start.rotate(direction(turn * F32(i + 1) / 16)))
}

fn in_the_open(place: Vec2, margin: F32) -> Vec2 {
  for circle in obstacles {
    if circle.distance_to(place) < margin { return circle.edge_toward(place, margin) }
  }

  meadow.nearest(place)
}

// The point at `grip` moves by all of `pull`, and the rest by less and less toward the ends. A
// grip that's very near an end counts as being a little farther in, so that it makes no kink.
pub fn pulled(route: Trail, grip: F32, pull: Vec2) -> Trail {
  if pull == Vec2.zero() { return route }

  held = grip.clamp(route.length * 0.15, route.length * 0.85)
  carried = List.filled_by(route.points.size, i => {
    distance = route.distance_of(i)
    nearness = min(distance / held, (route.length - distance) / (route.length - held))
    route.points[i] + pull * sin(nearness * (1.5 - nearness / 2) * pi / 2).powi(2)
  })

  giving_way(curve_through(carried))
}

// Takes a curve around whatever it has been pulled into, and rounds the corners that this makes.
// The deeper it went, the more it's rounded, but a part that's clear of everything never is.
fn giving_way(curve: [Vec2]) -> Trail {
  ends = [curve[0], curve[curve.size - 1]]
  depth = curve.map(place => -leeway(place, margin_at(place, ends))).max() else 0
  skirted = Trail.through(skirting(curve, place => margin_at(place, ends)))
  if depth < graze { return skirted }

  var points = copy skirted.points, softness = List.filled(points.size, F32(0))
  for i in 1..points.size - 1 {
    if leeway(points[i], margin_at(points[i], ends)) > 1 { continue }
    for near in max(i - rounding_reach, 0)..min(i + rounding_reach, points.size) {
      nearness = 1 - F32((near - i).abs()) / rounding_reach
      softness[near] = max(softness[near], nearness * min((depth - graze) / clearance, 1))
    }
  }

  soft = List.filled_by(points.size - 2, i => i + 1).filter(i => softness[i] > 0)
  for _ in 0..18 {
    eased = soft.map(i => points[i].mix(points[i - 1].mix(points[i + 1], 0.5), softness[i] / 2))
    for nth, i in soft { points[i] = eased[nth] }
  }

  Trail.through(skirting(curve_through(points), place => margin_at(place, ends)))
}

// A route has to come closer than its clearance to reach its ends.
fn margin_at(place: Vec2, ends: [Vec2; 2]) -> F32 {
  min(clearance, min((place - ends[0]).length(), (place - ends[1]).length()) / 2)
}

// How far a place is from the meadow's edge or an obstacle's margin. It's negative beyond them.
fn leeway(place: Vec2, margin: F32) -> F32 {
  inside = (place - meadow.low).min(meadow.high - place)
  var least = min(inside.x, inside.y)
  for circle in obstacles { least = min(least, circle.distance_to(place) - margin) }
  least
}

// An area, and as much more as a track on this route takes.
pub fn extent(route: Trail, least: Area) -> Area {
  var area = least
  for point in route.points { area = area.including(point, half_width + 10) }
  area
}

// A route that bows this far to one side of the straight way, and sways as it goes.
pub fn bowed(bow: F32, sway: F32) -> Trail {
  along(List.filled_by(41, i => {
    t = F32(i) / 40
    arch = sin(t * pi).abs()
    carousel.center.mix(green.center, t)
      + vec2(0, arch.pow(0.6) * bow + arch.powi(4) * sin(t * pi * 6) * sway)
  }))
}
