// Where on the ground each animal is, given what the rules say of it.
import math { pi }
import shading { Vec2, direction, mix, random, saturate, sin }
import ./grounds { carousel }
import ./paddock { lane_of }
import ./parade { Marcher, avenue }
import ./routes
import ./rules/animal { Animal, troupe }
import ./rules/gate { ticks_per_second }
import ./trail { Trail }
import ./world { World, home_stretch, steps_per_unit }

// The carousel turns this many radians in a second.
pub const carousel_spin: F32 = 0.6

// What an animal is standing on. The home stretch and the paddock are both on the green.
pub type Footing = carousel | route | green | avenue

pub data Pose { number: Int, footing: Footing, place: Vec2, heading: Vec2, is_running: Bool }

pub fn of_animal(animal: Animal, world: World) -> Pose {
  proved require world.procession.animals.has(animal)
  claim result.number == animal.number

  now = world.procession.now
  if animal.is_in_paddock { return waiting(animal.number, world) }

  route = world.route_of(animal.track)
  if animal.is_on_track(now) { running(animal, route, world) } else { riding(animal, route, now) }
}

pub fn of_marcher(marcher: Marcher, now: Int) -> Pose {
  (number, along) = (marcher.number, marcher.distance(now))
  place = avenue.beside(along, lane_of(number) * paddock.exit_half_width * 0.9)
  Pose { number, footing: :avenue, place, heading: avenue.heading(along), is_running: true }
}

// This is none before an animal has left the gate, and after it has reached the big top.
pub fn of_number(number: Int, world: World) -> Pose? {
  spec last_in_big_top = world.procession.rejoined - world.parade.marchers.size
  claim (result is not none) == (last_in_big_top < number <= world.procession.released)
  claim if result is some(pose) { pose.number == number }

  if world.procession.animals.get(number - world.procession.rejoined - 1) is some(animal) {
    return of_animal(animal, world)
  }

  leader = try world.parade.marchers.first()
  of_marcher(try world.parade.marchers.get(number - leader.number), world.procession.now)
}

// Each member of the troupe has its own lane, so no animal runs through a slower one.
fn aside_on_route(animal: Animal) -> F32 {
  lane = F32(animal.number % troupe.size) / F32(troupe.size - 1)
  (lane * 2 - 1) * (routes.half_width - 6)
}

// A queue spirals out from the gate, and reaches the rim just as the carousel brings it to its
// track.
fn riding(animal: Animal, route: Trail, now: Int) -> Pose {
  number = animal.number
  seconds_left = F32(animal.starts_at - now) / ticks_per_second
  progress = F32(now - animal.dealt_at) / F32(animal.starts_at - animal.dealt_at)
  jostle = (random(number) - 0.85) * 44 * sin(progress * pi)
  radius = mix(grounds.gatehouse.radius - 20, carousel.radius, progress.pow(0.5)) + jostle

  to_track = route.at(0) - carousel.center
  spread = aside_on_route(animal) / carousel.radius * (1 + seconds_left * 2.2)
  outward = direction(to_track.y.atan2(to_track.x) - seconds_left * carousel_spin + spread)
  place = carousel.center + outward * radius
  Pose { number, footing: :carousel, place, heading: outward.perpendicular(), is_running: false }
}

fn running(animal: Animal, route: Trail, world: World) -> Pose {
  (number, along) = (animal.number, F32(animal.distance) / steps_per_unit)
  is_running = not animal.is_asleep(world.procession.now)
  on_route = route.beside(along, aside_on_route(animal))
  if along <= route.length {
    return Pose {
      number,
      footing: :route,
      place: on_route,
      heading: route.heading(along),
      is_running,
    }
  }

  // On the home stretch it carries straight on at first, and then curves toward its place.
  progress = saturate((along - route.length) / home_stretch)
  ahead = on_route + route.heading(route.length) * (home_stretch / 2)
  (from, to) = (on_route.mix(ahead, progress), ahead.mix(world.paddock.place_of(number), progress))
  Pose { number, footing: :green, place: from.mix(to, progress), heading: to - from, is_running }
}

fn waiting(number: Int, world: World) -> Pose {
  place = world.paddock.place_of(number)
  Pose { number, footing: :green, place, heading: paddock.exit - place, is_running: false }
}
