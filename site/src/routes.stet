// The shapes of tracks. Whatever someone draws or drags, a route runs smoothly from the carousel's
// rim to the edge of the green, and goes around what's in its way.
import math { pi }
import shading { Vec2, direction, sin, vec2 }
import ./grounds { Area, big_top, carousel, green, meadow }
import ./trail { Trail, curve_through }

pub const half_width: F32 = 32

// Between its ends, a route's middle keeps about this far from anything that's built.
const clearance: F32 = 50
const obstacles = [carousel, green, big_top]

// A stroke that has less than this on the open grass was a slip, and not a track.
const shortest_stroke: F32 = 150

// A route that's pulled more than `graze` into something is rounded wherever it touches that.
const graze: F32 = 10

// A skirted point can settle a little outside its margin, so one that's this near still touches.
const touching: F32 = 1

// The rounding reaches this many points to either side of a touch, and is repeated this many times.
const rounding_reach = 8
const rounding_passes = 18

// An area, and as much more as a track on this route takes.
pub fn extent(route: Trail, least: Area) -> Area {
  var area = least
  for point in route.points { area = area.including(point, half_width + 10) }
  area
}

// ## Drawing

pub fn drawn(sketch: Trail) -> Trail? {
  share_on_grass = F32(sketch.points.count(is_on_grass)) / F32(sketch.points.size)
  if sketch.length * share_on_grass >= shortest_stroke { from_stroke(sketch.points) } else { none }
}

// A route that bows this far to one side of the straight way, and sways as it goes.
pub fn bowed(bow: F32, sway: F32) -> Trail {
  from_stroke(List.filled_by(41, i => {
    t = F32(i) / 40
    arch = sin(t * pi).abs()
    carousel.center.mix(green.center, t)
      + vec2(0, arch.pow(0.6) * bow + arch.powi(4) * sin(t * pi * 6) * sway)
  }))
}

// This says which of a stroke's points count. Unlike `leeway`, it leaves out the meadow's edge,
// since a stroke may run along that.
fn is_on_grass(place: Vec2) -> Bool {
  obstacles.all(circle => circle.distance_to(place) > clearance)
}

// A stroke can be drawn in either direction, and needn't reach either end.
fn from_stroke(stroke: [Vec2]) -> Trail {
  require stroke.any(is_on_grass)

  var corners = stroke.filter(is_on_grass)
  if progress(corners[0]) > progress(corners[corners.size - 1]) { corners.reverse() }

  connected(corners)
}

// This grows from the carousel toward the green.
fn progress(place: Vec2) -> F32 { carousel.distance_to(place) - green.distance_to(place) }

fn connected(corners: [Vec2]) -> Trail {
  (first, last) = (corners[0], corners[corners.size - 1])
  var middle = Trail.through(
    [carousel.edge_toward(first, clearance)] + corners + [green.edge_toward(last, clearance)]
  )
  for _ in 0..6 {
    middle = Trail.through(skirting(middle.smoothed(3).points, _ => clearance))
  }

  (start, end) = (carousel.edge_toward(first, 0), green.edge_toward(last, 0))
  Trail.through([start] + middle.points + [end]).smoothed(4)
}

// ## Pulling

// The point at `grip` moves by all of `pull`, and the rest by less and less toward the ends. A
// grip that's very near an end counts as being a little farther in, so that it makes no kink.
pub fn pulled(route: Trail, grip: F32, pull: Vec2) -> Trail {
  if pull == Vec2.zero() { return route }

  held = grip.clamp(route.length * 0.15, route.length * 0.85)
  carried = List.filled_by(route.points.size, i => {
    distance = route.distance_of(i)
    nearness = min(distance / held, (route.length - distance) / (route.length - held))
    route.points[i] + pull * share_of_pull(nearness)
  })

  giving_way(curve_through(carried))
}

// `nearness` goes from 0 at an end to 1 at the grip. A squared sine is level at both, so a pull
// makes no corner at either. It's given a head start, which makes the bulge broad and not pointed.
fn share_of_pull(nearness: F32) -> F32 {
  with_head_start = nearness * (1.5 - nearness / 2)
  sin(with_head_start * pi / 2).powi(2)
}

expect [F32(0), 0.5, 1].map(nearness => share_of_pull(nearness).to_fixed(2))
  == ["0.00", "0.69", "1.00"]

// Takes a curve around whatever it has been pulled into, and rounds the corners that this makes.
// The deeper it went, the more it's rounded, but a part that's clear of everything never is.
fn giving_way(curve: [Vec2]) -> Trail {
  ends = [curve[0], curve[curve.size - 1]]
  depth = curve.map(place => -leeway(place, margin_at(place, ends))).max() else 0
  skirted = skirted_between(curve, ends)
  if depth < graze { return skirted }

  softness = softness_of(skirted.points, ends, min((depth - graze) / clearance, 1))

  // Rounding cuts corners, which can take the route back into what it went around.
  skirted_between(curve_through(rounded(skirted.points, softness)), ends)
}

fn skirted_between(curve: [Vec2], ends: [Vec2; 2]) -> Trail {
  Trail.through(skirting(curve, place => margin_at(place, ends)))
}

// A route has to come closer than its clearance to reach its ends.
fn margin_at(place: Vec2, ends: [Vec2; 2]) -> F32 {
  min(clearance, min((place - ends[0]).length(), (place - ends[1]).length()) / 2)
}

// How much to round each point. It's `at_touch` where the route touches something, and fades to 0.
fn softness_of(points: [Vec2], ends: [Vec2; 2], at_touch: F32) -> List<F32> {
  var softness = List.filled(points.size, F32(0))
  for i in 1..points.size - 1 {
    if leeway(points[i], margin_at(points[i], ends)) > touching { continue }
    for near in max(i - rounding_reach, 0)..min(i + rounding_reach, points.size) {
      nearness = 1 - F32((near - i).abs()) / rounding_reach
      softness[near] = max(softness[near], nearness * at_touch)
    }
  }

  softness
}

// Each pass moves the soft points toward the middle of their neighbors. The ends stay put.
fn rounded(take points: List<Vec2>, softness: [F32]) -> List<Vec2> {
  soft = List.filled_by(points.size - 2, i => i + 1).filter(i => softness[i] > 0)
  for _ in 0..rounding_passes {
    eased = soft.map(i => points[i].mix(points[i - 1].mix(points[i + 1], 0.5), softness[i] / 2))
    for nth, i in soft { points[i] = eased[nth] }
  }

  points
}

// ## Keeping clear

// Points are pushed straight out of an obstacle. Where they went through its middle, that leaves
// two neighbors on opposite sides of it, so a detour joins those.
fn skirting(points: [Vec2], margin: fn(Vec2) -> F32) -> List<Vec2> {
  var open = List<Vec2>()
  for point in points.map(place => pushed_clear(place, margin(place))) {
    open += detour(open.last() else point, point)
    open.push(point)
  }

  open
}

fn detour(from: Vec2, to: Vec2) -> List<Vec2> {
  obstacle =
    obstacles.first_where(circle => circle.distance_to(from.mix(to, 0.5)) < 0) else return []
  (start, end) = (from - obstacle.center, to - obstacle.center)
  turn = start.cross(end).atan2(start.dot(end))
  List.filled_by(15, i => obstacle.center + start.rotate(direction(turn * F32(i + 1) / 16)))
}

// This moves a place out of an obstacle's margin, or else into the meadow. One that's clear stays.
fn pushed_clear(place: Vec2, margin: F32) -> Vec2 {
  for circle in obstacles {
    if circle.distance_to(place) < margin { return circle.edge_toward(place, margin) }
  }

  meadow.nearest(place)
}

// This measures what `pushed_clear` mends, since a pull is rounded by how deep it went. It's how
// far a place is from the meadow's edge or an obstacle's margin, and is negative beyond them.
fn leeway(place: Vec2, margin: F32) -> F32 {
  inside = (place - meadow.low).min(meadow.high - place)
  var least = min(inside.x, inside.y)
  for circle in obstacles { least = min(least, circle.distance_to(place) - margin) }
  least
}
