import ./routes

test "a sign gives the queue and the run, or says that the gate is passing its track over" {
  var world = World()
  world.add_track(:walk, routes.bowed(-800, 0))
  expect prediction(1, world) == "10s queue + 9s"
  expect prediction(5, world).ends_with("s, passed over")

  world.camera.resize(vec2(390, 800))
  expect prediction(1, world) == "19s"
}

test "no track is said to be passed over while the gate is holding everyone back" {
  var world = World()
  world.resize_paddock(400)
  for _ in 0..12 * ticks_per_second { world.step() }
  expect prediction(1, world) == "2s queue + 9s"
}

test "new tracks that beat all the busy ones aren't said to be passed over, even during a pause" {
  var world = World()
  world.add_track(:gallop, routes.bowed(0, 0))
  world.add_track(:trot, routes.bowed(0, 0))
  expect prediction(5, world) == "2s queue + 9s" and prediction(6, world) == "2s queue + 12s"
}
