// The paddock is a balloon that's tied at its exit. Each animal has its own place in it, nearer the
// exit the sooner its turn, so those that haven't arrived leave holes in the crowd.
import math { pi }
import shading { Vec2, cos, mix, sin, sqrt, vec2 }
import ./grounds { Circle, green }
import ./rules/procession { Procession, largest_paddock }

pub const exit = green.center + vec2(0, green.radius)
pub const exit_half_width: F32 = 58
const greatest_depth = green.radius * 2 - 24

// The larger this is, the less of a hurry the last few steps to the exit are.
const neck: F32 = 30

// The exit lets through no more animals than this at each tick.
const greatest_flow = 5.0

// The animal whose number is `front` is in the exit. It's fractional, so that the crowd moves
// smoothly. The fence goes around the first `span` places.
pub type Paddock { front: F64 = 0.0, span: F32 = 0, ticks_halted: Int = 0 }

pub fn Paddock.new() -> Paddock { Paddock {} }

// Moves the crowd toward the exit as far as the order allows, and returns the numbers that left.
pub fn Paddock.usher(edit self, edit procession: Procession) -> List<Int> {
  claim result.size == procession.rejoined - old procession.rejoined
  claim every i in 0..result.size { result[i] == old procession.rejoined + 1 + i }
  claim procession.animals == (old procession.animals)[result.size..]
  claim every i in 0..result.size { (old procession.animals)[i].is_in_paddock }
  claim procession.tracks == old procession.tracks
    and procession.now == old procession.now
    and procession.capacity == old procession.capacity
  claim @encloses(procession)

  last_ready = F64(procession.rejoined + procession.ready())
  @front = min(@front + ((last_ready - @front) * 0.06).clamp(0.2, greatest_flow), last_ready)

  var leavers = List<Int>()
  while F64(procession.rejoined + 1) <= @front and procession.let_out() is some(leaver) {
    leavers.push(leaver.number)
  }

  hindmost = procession.animals.find_last_where(animal => animal.is_in_paddock)
  @ticks_halted = if leavers.is_empty() and hindmost is not none { @ticks_halted + 1 } else { 0 }

  // The fence eases toward leaving some room, but gives way at once to an arrival beyond it.
  eased = mix(@span, F32(min((hindmost else 0) + 60, procession.capacity)), 0.1)
  needed = F32((hindmost else 0) + 1)
  @span = if eased >= needed { eased } else { needed }
  leavers
}

// Whether the fence goes around the place of every animal that's waiting.
pub spec fn Paddock.encloses(self, procession: Procession) -> Bool {
  every i in 0..procession.animals.size {
    if procession.animals[i].is_in_paddock { F32(i + 1) <= @span }
  }
}

// Whether animals are waiting and none has left for long enough to notice.
pub fn Paddock.is_halted(self) -> Bool { @ticks_halted > 20 }

pub fn Paddock.fence(self) -> Circle { circle_for(@span) }

// The circle through both posts of the exit that holds this many places. With none, it lies flat
// across the exit, and from there its area grows about in step with their number.
pub fn circle_for(places: F32) -> Circle {
  fullness = places.clamp(0, largest_paddock) / largest_paddock
  depth = sqrt(mix(neck * neck, (greatest_depth + neck).powi(2), fullness)) - neck + 0.5
  radius = (depth * depth + exit_half_width * exit_half_width) / (2 * depth)
  Circle { center: exit + vec2(0, radius - depth), radius }
}

// An animal stands on the circle that holds all those ahead of it. It keeps to its own side, so it
// walks toward the exit as the crowd moves up.
pub fn Paddock.place_of(self, number: Int) -> Vec2 {
  circle = circle_for(F32(F64(number) - @front))
  half_arc = exit_half_width.atan2(circle.center.y - exit.y)
  lane = lane_of(number)
  angle = half_arc * mix(lane * 0.9, bearing_of(lane) * 2 / pi, half_arc / pi)
  circle.center - vec2(sin(angle), cos(angle)) * circle.radius
}

// How far to one side an animal keeps, from -1 to 1. Stepping by the golden ratio spreads any run
// of numbers evenly.
pub fn lane_of(number: Int) -> F32 { F32((F64(number) * 0.6180339887).floor_mod(1.0) * 2.0 - 1.0) }

// A circle has more room straight behind the exit than off to the sides. This finds the bearing
// that has the lane's share of the area on one side of it, by Newton's method.
fn bearing_of(lane: F32) -> F32 {
  var bearing = lane * (0.78 + lane.powi(4) * 0.4)
  for _ in 0..2 {
    bearing -= (bearing + sin(2 * bearing) / 2 - lane * pi / 2) / (1 + cos(2 * bearing))
  }

  bearing
}
