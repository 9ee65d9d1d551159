// Closing tracks and bringing them back. No time passes between two calls, as in a pause. A track's
// id is one less than the number on its sign.
import ./routes
import ./rules/gate { Track, TrackId, ticks_per_second }
import ./rules/scores { Scores }
import ./wording
import ./world { World, run_for, small_world }

fn close_until_gone(edit world: World, id: TrackId) {
  world.close_track(id)
  run_for(edit world, 60)
  expect not world.layout.on_ground.has(id)
}

fn delivered(world: World) -> List<Int> { Scores(world.lineup()).rows.map(row => row.delivered) }

fn rows(world: World) -> List<Int> { Scores(world.lineup()).rows.map(row => row.id + 1) }

test "tracks come back last first, and the fair goes on as if none had been closed" {
  var world = World()
  expect world.layout.last_closed() is none
  world.close_track(1)
  world.close_track(4)
  expect world.layout.last_closed() == 4
  world.reopen_track()
  expect gate.open_ids(world.procession.tracks) == [0, 2, 3, 4] and world.layout.last_closed() == 1
  world.reopen_track()
  expect world.layout.last_closed() is none

  world.reopen_track()
  expect world == World()
  run_for(edit world, 120)
  expect world.procession.now == 9120 and world.procession.rejoined == 17_476
}

test "a track that has gone comes back on its old route, with its row" {
  set_time_limit(180s)
  var world = World()
  world.resize_paddock(1200)
  close_until_gone(edit world, 1)
  expect rows(world) == [5, 4, 1, 3] and delivered(world) == [30, 60, 69, 69]

  world.reopen_track()
  track = world.procession.tracks[1]
  expect world.route_of(1) == World().route_of(1)
  expect track.pace == :gallop and track.length == 107_149
  expect world.procession.promised_flow() == 150
  expect rows(world) == [2, 5, 4, 1, 3] and delivered(world) == [30, 60, 76, 76, 76]
}

test "with every track gone, the gate deals to a reopened one at the next tick" {
  set_time_limit(180s)
  var world = World()
  world.resize_paddock(1200)
  for id in 0..5 { world.close_track(id) }
  run_for(edit world, 60)
  expect world.layout.on_ground.is_empty() and world.procession.rejoined == 5427
  expect wording.gate_name(world) == "Gate waits: no open track"

  world.reopen_track()
  world.step()
  expect world.procession.animals[0].number == 5428 and world.procession.animals[0].track == 4
  expect wording.gate_name(world) == "Starting gate" and delivered(world) == [30]
  for (id, flow) in [(3, 60), (2, 64), (1, 76), (0, 76)] {
    world.reopen_track()
    expect world.layout.on_ground.keys().last() == id and delivered(world).last() == flow
  }
}

test "a track comes back at the pace that it was changed to" {
  set_time_limit(180s)
  var world = World()
  world.change_pace(0)
  close_until_gone(edit world, 0)
  world.reopen_track()

  row = Scores(world.lineup()).rows.last() else panic("there should be rows")
  expect row.id == 0 and row.track == Track { pace: :walk, length: 119_057, is_open: true }
  expect row.delivered == 120 and row.gain == 0 and not row.is_chosen and row.taking_turns == 144
}

test "a track comes back as it was dragged while it emptied, and can be closed again" {
  var world = World()
  expect world.procession.tracks[3].length == 107_293
  world.close_track(3)
  dragged = routes.bowed(600, 0)
  world.reroute(3, dragged)
  length = copy world.procession.tracks[3].length
  close_until_gone(edit world, 3)

  // A pull that comes after it has gone doesn't count.
  world.reroute(3, routes.bowed(-600, 0))
  world.reopen_track()
  expect world.route_of(3) == dragged and world.procession.tracks[3].length == length
  expect length > 107_293 and world.layout.last_closed() is none

  world.close_track(3)
  expect world.layout.last_closed() == 3
}

test "a drawn track comes back with its own number and route" {
  var world = World()
  drawn = routes.bowed(-500, 0)
  world.add_track(:gallop, drawn)
  run_for(edit world, 5)
  close_until_gone(edit world, 5)
  world.reopen_track()
  expect world.route_of(5) == drawn and world.procession.tracks[5].pace == :gallop
}

test "a drawn track that takes a closed one's number is never replaced, and the rest come back" {
  var world = World()
  for _ in 0..3 { world.add_track(:walk, routes.bowed(500, 0)) }
  for id in [1, 3, 4, 2] { close_until_gone(edit world, id) }
  drawn = routes.bowed(-500, 0)
  world.add_track(:walk, drawn)
  expect world.layout.on_ground.keys() == [0, 5, 6, 7, 1]

  for _ in 0..4 { world.reopen_track() }
  expect world.layout.on_ground.keys() == [0, 5, 6, 7, 1, 2, 4, 3]
    and world.layout.last_closed() is none
  expect world.route_of(1) == drawn and world.procession.tracks[1].pace == :walk

  // From now on, the number stands for the drawn track.
  close_until_gone(edit world, 1)
  world.reopen_track()
  expect world.route_of(1) == drawn
}

test "a drawn track takes a free number before a closed track's" {
  var world = World()
  close_until_gone(edit world, 1)
  world.add_track(:gallop, routes.bowed(500, 0))
  expect world.layout.on_ground.keys().last() == 5 and world.layout.last_closed() == 1

  world.reopen_track()
  track = world.procession.tracks[1]
  expect track.pace == :gallop and track.length == 107_149
  expect gate.open_ids(world.procession.tracks).size == 6
}

test "a closed track that's still emptying keeps its number, though it was closed first" {
  var world = World()
  for _ in 0..3 { world.add_track(:walk, routes.bowed(800, 0)) }
  world.close_track(1)
  world.close_track(6)
  world.add_track(:gallop, routes.bowed(-500, 0))
  expect world.layout.on_ground.keys().last() == 6 and world.layout.last_closed() == 1
}

test "with no number free, a drawn track takes that of the one closed longest ago" {
  var world = World()
  for _ in 0..3 { world.add_track(:gallop, routes.bowed(500, 0)) }
  for id in [6, 1, 3] { close_until_gone(edit world, id) }
  for id in [6, 1] {
    world.add_track(:gallop, routes.bowed(-500, 0))
    expect world.layout.on_ground.keys().last() == id and world.layout.last_closed() == 3
  }

  world.reopen_track()
  track = world.procession.tracks[3]
  expect track.is_open and track.pace == :trot and track.length == 107_293
  expect world.layout.last_closed() is none
}

type Seconds = Int where 0 <= it <= 20

// The last two tracks are too slow to be used, so they go from the ground as soon as they're
// closed. The run is long enough to see a nap, or one that was put off.
test "closing any tracks and reopening them all in one pause changes nothing" (
  ids: List<TrackId>,
  before_pause: Seconds,
) {
  set_time_limit(180s)
  var world = small_world(5)
  for bow in [F32(-700), 700] { world.add_track(:walk, routes.bowed(bow, 0)) }
  run_for(edit world, before_pause)

  var twin = copy world
  for id in ids { world.close_track(id) }
  for _ in ids { world.reopen_track() }
  for _ in 0..45 * ticks_per_second {
    world.step()
    twin.step()
  }

  expect world == twin
}
