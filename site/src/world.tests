import shading { direction, vec2 }
import ./rules/record { Second }
import ./rules/rehearsal { opening, tracks_of }

pub fn run_for(edit world: World, seconds: Int) {
  for _ in 0..seconds * ticks_per_second { world.step() }
}

// A fair with few animals, which is quick to check. Its tracks are nearly alike, so all get used.
pub fn small_world(tracks: Int) -> World {
  var world = World { procession: Procession(60), wanted_capacity: 60 }
  for i in 0..tracks { world.add_track(:gallop, routes.bowed(F32(i) * 10 - 35, 0)) }
  run_for(edit world, 10)
  expect Set.of(world.procession.animals.map(animal => animal.track)).size == tracks
  world
}

test "the gate finds a use for each of the first five tracks" {
  var world = World()
  run_for(edit world, 10)
  expect world.layout.on_ground.size == 5
  for id in world.layout.on_ground {
    expect world.procession.animals.count(animal => animal.track == id) > 300
  }
}

test "the parade is every number in turn, up to the last that left the paddock" {
  world = World()
  marchers = world.parade.marchers
  expect marchers.size > 1000
  expect marchers.map(marcher => marcher.number).reversed()
    == List.filled_by(marchers.size, i => world.procession.rejoined - i)

  // The leader is within a tick of the big top, and hasn't passed it.
  expect 0 <= parade.avenue.length - marchers[0].distance(world.procession.now) < 6
}

test "the spotlight stays on one straggler, and a cheer goes up when it gets home" {
  var world = World()
  expect world.straggler() is none and world.spotlight.cheered_at is none
  world.reroute(0, routes.bowed(-800, 0))
  run_for(edit world, 4)
  straggler = world.straggler() else panic("the paddock should have halted")
  expect straggler.track == 0 and straggler.number == world.procession.rejoined + 1

  run_for(edit world, 2)
  later = world.straggler() else panic("the paddock should still be waiting")
  expect later.number == straggler.number and world.spotlight.strength > 0.9
  expect (world.spotlight.place - poses.of_animal(later, world).place).length() < 10

  run_for(edit world, 12)
  expect world.spotlight.strength == 0 and world.spotlight.cheered_at is not none
}

test "the spotlight goes with a straggler whose track is pulled during a pause" {
  var world = World()
  world.tap(world.route_of(1).at(500))
  run_for(edit world, 12)
  sleeper = world.straggler() else panic("the paddock should have halted")
  bed = poses.of_animal(sleeper, world).place

  world.reroute(1, routes.pulled(world.route_of(1), 500, vec2(0, -400)))
  moved = poses.of_animal(sleeper, world).place
  expect (moved - bed).length() > 300 and (world.spotlight.place - moved).length() < 10
}

test "a tap sends one animal to sleep, which fills the paddock to the brim until it's tapped again" {
  var world = World()
  world.tap(world.route_of(1).at(800))
  [sleeper] = naps.sleepers(world.procession) else panic("one animal should be asleep")
  expect sleeper.track == 1

  world.procession.set_nap(sleeper.number, 60 * ticks_per_second)
  run_for(edit world, 40)
  expect world.straggler()?.number == sleeper.number and world.is_gate_holding()
  expect world.procession.waiting() == usual_capacity - 1

  world.tap(world.spotlight.place)
  run_for(edit world, 6)
  expect world.procession.rejoined > sleeper.number and not world.is_gate_holding()
}

fn numbers_asleep(world: World) -> List<Int> {
  naps.sleepers(world.procession).map(animal => animal.number)
}

test "at any zoom, all of the ring is the straggler's, and just outside it a sleeper comes first" {
  var world = World()
  world.reroute(0, routes.bowed(-800, 0))
  run_for(edit world, 4)
  straggler = world.straggler() else panic("the paddock should have halted")
  world.camera.move(vec2(0, 0), vec2(0, 0), each(F32(1), 2, 6))
  (middle, radius) = (world.spotlight.place, spotlight.pool_radius(world.camera))

  // This one sleeps under the straggler's picture.
  neighbor = world.procession.animals[1..].min_by(
    animal => (poses.of_animal(animal, world).place - middle).length()
  ) else panic("others should be out")
  world.procession.set_nap(neighbor.number, 600)

  for i in 0..60 {
    place = middle + direction(F32(i) * 2.4) * (radius * F32(i) / 59.1)
    world.tap(place)
    expect numbers_asleep(world) == [straggler.number, neighbor.number]
    world.tap(place)
    expect numbers_asleep(world) == [neighbor.number]
  }

  to_neighbor = (poses.of_animal(neighbor, world).place - middle).normalize_or_zero()
  world.tap(middle + to_neighbor * (radius * 1.01))
  expect numbers_asleep(world) == []
}

test "left alone, the fair has a holdup now and then, and mostly flows" {
  var world = World(), seconds_halted = 0, sleepers = Set<Int>()
  for _ in 0..180 {
    run_for(edit world, 1)
    if world.straggler() is not none { seconds_halted += 1 }
    for sleeper in naps.sleepers(world.procession) { sleepers.add(sleeper.number) }
  }

  expect 3 <= sleepers.size <= 4 and 25 < seconds_halted < 70
}

// How many leave in a second once the fair has settled, with no naps.
fn steady_flow(take world: World) -> Int {
  world.sandman = Sandman(1_000_000)
  run_for(edit world, 60)
  before = copy world.procession.rejoined
  run_for(edit world, 60)
  (world.procession.rejoined - before) / 60
}

test "a long extra track promises more, and delivers nothing" {
  var world = World()
  expect world.procession.promised_flow() == 150 and 148 <= steady_flow(world) <= 150
  world.add_track(:trot, routes.bowed(-800, 0))
  expect world.procession.promised_flow() == 180 and 148 <= steady_flow(world) <= 150
}

test "with a small paddock, five tracks carry less than three could" {
  var world = World()
  world.resize_paddock(1200)
  expect 60 <= steady_flow(world) < 90
}

test "the lineup has the open tracks and the size that's asked for, and running on doesn't change it" {
  var world = World()
  expect world.lineup() == Lineup(tracks_of(opening), 3200)

  world.resize_paddock(1200)
  world.close_track(4)
  expect world.procession.capacity > 1200 and world.layout.on_ground.has(4)
  for _ in 0..30 {
    expect world.lineup() == Lineup(tracks_of(opening[..4]), 1200)
    run_for(edit world, 1)
  }
}

test "with every track closed, everyone gets home, and a new track starts things again" {
  var world = World()
  for id in 0..most_tracks { world.close_track(id) }

  // This allows for the queues, the tracks, one nap and the length of the avenue.
  run_for(edit world, 60)
  expect world.layout.on_ground.size == 0
    and world.parade.marchers.is_empty()
    and world.straggler() is none
  expect world.procession.rejoined == world.procession.released

  world.add_track(:gallop, routes.bowed(0, 0))
  run_for(edit world, 20)
  expect not world.parade.marchers.is_empty()
}

test "an empty track goes as soon as it's closed, so the next one is on top even during a pause" {
  var world = World()
  world.add_track(:walk, routes.bowed(-500, 0))
  world.add_track(:walk, routes.bowed(-600, 0))
  world.close_track(5)
  expect world.layout.on_ground.keys() == [0, 1, 2, 3, 4, 6]

  world.add_track(:walk, routes.bowed(-600, 0))
  expect world.layout.track_at(world.route_of(6).at(500)) == 7
}

// The claims say that the rules have `length_of` each route. This says what that comes to.
test "the gate predicts by the length that's drawn, whether that has grown or shrunk" {
  var world = World()
  for units in [3000, 500, 1200] {
    world.reroute(1, Trail.through([vec2(0, 0), vec2(F32(units), 0)]))

    // A gallop covers two units in a tick, and the home stretch is 220 long.
    expect world.procession.tracks[1].running_ticks() == (units + 220) / 2
  }
}

test "the largest paddock fills, with its crowd spread from the exit to the fence" {
  var world = World()
  world.resize_paddock(procession.largest_paddock)
  world.procession.set_nap(world.procession.released - 2000, 90 * ticks_per_second)
  run_for(edit world, 60)
  expect world.procession.waiting() == 3999

  fence = world.paddock.fence()
  crowd = world.procession.animals[1..].map(animal => poses.of_animal(animal, world).place)
  expect fence.radius > 280 and crowd.all(place => fence.distance_to(place) < 0.5)
  expect 1900 < crowd.count(place => place.y < fence.center.y) < 2200
}

test "left alone, the record shows a stall and the rush after it, and keeps two minutes" {
  var world = World()
  expect world.procession.now == 1920
  expect world.record.caption() == "2,227 left in the last 32 seconds."

  run_for(edit world, 74 - 32)
  from_58 = world.record.seconds[57..]
  expect from_58.map(second => second.left) == [25] + List.filled(15, 0) + [220]
  expect from_58[73 - 58] == Second { left: 0, promised: 150, waiting: 2763 }

  run_for(edit world, 152 - 74)
  expect world.procession.now == 9120 and world.procession.rejoined == 17_476
  expect world.record.caption() == "15,249 left in the last 120 seconds."
}

test "each second has just those that joined the parade in it, whenever a track is closed" (
  closed_at: u8,
) {
  set_time_limit(180s)
  var world = small_world(3), expected = List<Second>()
  for second in 11..=140 {
    for tick in 0..60 {
      if second == 11 + Int(closed_at) / 2 and tick == Int(closed_at) % 60 { world.close_track(0) }
      world.step()
    }

    expected.push(Second {
      left: world.parade.marchers.count(marcher => marcher.left_at.ceil_div(60) == second),
      promised: if second < 11 + Int(closed_at) / 2 { 90 } else { 60 },
      waiting: world.procession.animals.count(animal => animal.is_in_paddock),
    })
  }

  expect world.record.seconds == expected[10..]
}
