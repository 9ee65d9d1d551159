import shading { vec2 }
import ./routes
import ./rules/gate { most_tracks }
import ./world { run_for }

test "a sign gives the queue and the run, or says that the gate is passing its track over" {
  var world = World()
  world.add_track(:walk, routes.bowed(-800, 0))
  expect prediction(1, world) == "10s queue + 9s"
  expect prediction(5, world).ends_with("s, passed over")

  world.camera.resize(vec2(390, 800))
  expect prediction(1, world) == "19s"
}

test "no track is said to be passed over while the gate is holding everyone back" {
  var world = World()
  world.resize_paddock(400)
  for _ in 0..12 * ticks_per_second { world.step() }
  expect prediction(1, world) == "2s queue + 9s"
}

test "new tracks that beat all the busy ones aren't said to be passed over, even during a pause" {
  var world = World()
  world.add_track(:gallop, routes.bowed(0, 0))
  world.add_track(:trot, routes.bowed(0, 0))
  expect prediction(5, world) == "2s queue + 9s" and prediction(6, world) == "2s queue + 12s"
}

test "a gate that's holding back says why, and no open track comes before a booked paddock" {
  var world = World()
  expect gate_name(world) == "Starting gate"
  world.resize_paddock(400)
  run_for(edit world, 2)
  expect gate_name(world) == "Gate waits: paddock booked"

  // No time passes from here on, as in a pause.
  world.resize_paddock(4000)
  expect world.is_gate_holding() and gate_name(world) == "Starting gate"
  world.resize_paddock(400)
  for id in 0..most_tracks { world.close_track(id) }
  expect gate_name(world) == "Gate waits: no open track"
}

test "the name doesn't flicker while a small paddock lets the gate deal in dribs and drabs" {
  var world = World()
  world.resize_paddock(1200)
  var ticks_booked = 0
  for _ in 0..20 * ticks_per_second {
    world.step()
    if not world.procession.has_room() and not world.is_gate_holding() {
      ticks_booked += 1
      expect gate_name(world) == "Starting gate"
    }
  }

  expect ticks_booked > 0
}
