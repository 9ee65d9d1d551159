import ./routes
import ./world { small_world }

test "a sign gives the queue and the run, or says that the gate is passing its track over" {
  var world = World()
  world.add_track(:walk, routes.bowed(-800, 0))
  expect prediction(1, world) == "10s queue + 9s"
  expect prediction(5, world).ends_with("s, passed over")

  world.camera.resize(vec2(390, 800))
  expect prediction(1, world) == "19s"
}

test "no track is said to be passed over while the gate is holding everyone back" {
  var world = World()
  world.resize_paddock(400)
  for _ in 0..12 * ticks_per_second { world.step() }
  expect prediction(1, world) == "2s queue + 9s"
}

test "new tracks that beat all the busy ones aren't said to be passed over, even during a pause" {
  var world = World()
  world.add_track(:gallop, routes.bowed(0, 0))
  world.add_track(:trot, routes.bowed(0, 0))
  expect prediction(5, world) == "2s queue + 9s" and prediction(6, world) == "2s queue + 12s"
}

type Width = Int where 320 <= it <= 2600
type Height = Int where 320 <= it <= 1500

test "in any window, and wherever a track is pulled, all of its sign is in sight" (
  width: Width,
  height: Height,
  grip: u8,
  x: i8,
  y: i8,
) {
  var world = small_world(2)
  route = copy world.route_of(0)
  along = route.length * F32(grip) / 255
  world.reroute(0, routes.pulled(route, along, vec2(F32(x), F32(y)) * 12 - route.at(along)))
  world.camera.resize(vec2(F32(width), F32(height)))
  world.camera.take_in(world.extent(), 10)

  expect spots(world).map(spot => spot.id) == [0, 1]
  for spot in spots(world) {
    // In a browser, a sign is about this many pixels from its middle to its end.
    reach: F32 = if prediction(spot.id, world).has(' ') { 85 } else { 50 }
    expect reach <= spot.pixel.x <= F32(width) - reach and 12 <= spot.pixel.y <= F32(height) - 12
  }
}
