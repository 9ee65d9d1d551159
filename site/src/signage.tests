import ./grounds { Area, carousel, green }
import ./routes
import ./rules/gate { most_tracks }
import ./testing/places { place_from }
import ./wording { prediction }
import ./world { run_for, small_world }

type Width = Int where 320 <= it <= 2600
type Height = Int where 320 <= it <= 1500

test "in any window, and wherever a track is pulled, all of its sign is in sight" (
  width: Width,
  height: Height,
  grip: u8,
  x: i8,
  y: i8,
) {
  var world = small_world(2)
  route = copy world.route_of(0)
  along = route.length * F32(grip) / 255
  world.reroute(0, routes.pulled(route, along, place_from(x, y) - route.at(along)))
  world.camera.resize(vec2(F32(width), F32(height)))
  world.camera.take_in(world.layout.extent(), 10)

  expect spots(world).map(spot => spot.id) == [0, 1]
  for spot in spots(world) {
    // In a browser, a sign is about this many pixels from its middle to its end.
    reach: F32 = if prediction(spot.id, world).has(' ') { 90 } else { 50 }
    expect reach <= spot.pixel.x <= F32(width) - reach and 12 <= spot.pixel.y <= F32(height) - 12
  }
}

type TrackCount = Int where 1 <= it <= most_tracks
data Pull { id: TrackId, grip: u8, x: i8, y: i8 }

// Its tracks start in a bunch, which is the worst for their signs.
fn pulled_fair(tracks: TrackCount, pulls: [Pull]) -> World {
  var world = small_world(tracks)
  for pull in pulls {
    if pull.id >= tracks { continue }
    route = copy world.route_of(pull.id)
    (along, to) = (route.length * F32(pull.grip) / 255, place_from(pull.x, pull.y))
    world.reroute(pull.id, routes.pulled(route, along, to - route.at(along)))
  }

  world.camera.take_in(world.layout.extent(), 10)
  world
}

// These sizes, and those of the names and the controls below, were measured in a browser.
fn sign_box(spot: Spot, world: World) -> Area {
  reach = vec2(if prediction(spot.id, world).has(' ') { 91 } else { 52 }, 12)
  Area { low: spot.pixel - reach, high: spot.pixel + reach }
}

fn gate_name_box(name: Str, camera: Camera) -> Area {
  (foot, em) = (gate_name_at(name, camera), (camera.window.x * 0.013).clamp(12.8, 20.8))
  reach: F32 = if name == "Starting gate" { 2.7 } else { 5.9 }
  Area { low: foot - vec2(reach, 1.5) * em, high: foot + vec2(reach, 0) * em }
}

fn names_and_controls(world: World) -> List<Area> {
  (camera, window) = (world.camera, world.camera.window)
  em = (window.x * 0.013).clamp(12.8, 20.8)
  paddock_foot = camera.to_window(green.center - vec2(0, 264)) + vec2(0, 20 * camera.scale())
  controls: F32 = if window.x < 940 or window.y < 560 { 49 } else { 57 }
  [
    gate_name_box("Gate waits: paddock booked", camera),
    gate_name_box("Gate waits: no open track", camera),
    gate_name_box("Starting gate", camera),
    Area { low: paddock_foot - vec2(1.8, 1.5) * em, high: paddock_foot + vec2(1.8, 0) * em },
    Area { low: vec2(0, window.y - controls), high: window },
  ]
}

fn meet(a: Area, b: Area) -> Bool {
  shared = a.high.min(b.high) - a.low.max(b.low)
  shared.x > 0 and shared.y > 0
}

// Whether a sign lies over its own track, or else has a line that goes from it to that track.
fn is_tied_to_track(spot: Spot, world: World) -> Bool {
  (sign, route, camera) = (sign_box(spot, world), world.route_of(spot.id), world.camera)

  // A route's points are 12 apart, and a sign that's been moved in from the side may just miss
  // them.
  slack = 7 * camera.scale() + 2
  track = route.points.map(point => camera.to_window(point))
  if spot.line is some((from, to)) {
    sign.nearest(from) == from and track.any(pixel => (pixel - to).length() < slack)
  } else {
    track.any(pixel => (sign.nearest(pixel) - pixel).length() < slack)
  }
}

const small_windows: List<Vec2> = [
  vec2(320, 320), vec2(320, 321), vec2(423, 345), vec2(640, 320), vec2(390, 800),
]

test "in any window and any fair, every sign is in sight, clear of all else, and tied to its track" (
  width: Width,
  height: Height,
  tracks: TrackCount,
  pulls: [Pull; 5],
) {
  set_time_limit(180s)
  var world = pulled_fair(each(tracks, most_tracks), pulls)
  for window in [vec2(F32(width), F32(height))] + small_windows {
    world.camera.resize(window)
    expect spots(world).map(spot => spot.id) == world.layout.on_ground.keys()
    signs = spots(world).map(spot => sign_box(spot, world))
    for sign in signs {
      expect sign.low.max(Vec2.zero()) == sign.low and sign.high.min(window) == sign.high
      expect (signs + names_and_controls(world)).count(other => meet(sign, other)) == 1
    }

    for spot in spots(world) { expect is_tied_to_track(spot, world) }
  }
}

test "in any window and any fair, the gate's name is in sight, by the gate, and below the figures" (
  width: Width,
  height: Height,
  pulls: [Pull; 5],
) {
  set_time_limit(180s)
  var world = pulled_fair(2, pulls)
  for window in [vec2(F32(width), F32(height))] + small_windows {
    world.camera.resize(window)
    hub = world.camera.to_window(carousel.center)
    figures_end: F32 = if window.x >= 940 and window.y >= 560 {
      76.5
    } else if window.x >= 640 {
      42
    } else {
      68.5
    }

    [booked, shut, usual, paddock, _] = names_and_controls(world) else panic("there are five")
    for name in [booked, shut, usual] {
      expect name.low.x >= 0 and name.high.x <= window.x and name.low.y >= figures_end
      expect (name.nearest(hub) - hub).length() < 220 * world.camera.scale() + 10
      expect not meet(name, paddock)
    }
  }
}

test "in a wide, low window, with tracks pulled far, the gate's name stops short of the paddock's" {
  var world = pulled_fair(2, [
    Pull { id: 1, grip: 0, x: 0, y: -96 },
    Pull { id: 0, grip: 0, x: 0, y: 93 },
    Pull { id: 0, grip: 0, x: 0, y: 35 },
  ])
  world.camera.resize(vec2(each(F32(1351), 2600), 320))
  [booked, shut, usual, paddock, _] = names_and_controls(world) else panic("there are five")
  expect [booked, shut, usual].all(name => not meet(name, paddock))
}

test "zoomed in, the gate's name leaves the window with the gate" {
  var world = World()
  world.camera.resize(vec2(390, 800))
  world.camera.move(vec2(200, 800), vec2(200, 700), each(F32(1.45), 6))
  expect world.camera.to_window(carousel.center).y < 0
  expect gate_name_at("Starting gate", world.camera).y < 0
}

test "no sign moves for a new prediction, a new pace or the gate's other wording" (
  width: Width,
  height: Height,
  pulls: [Pull; 5],
) {
  set_time_limit(180s)
  var world = pulled_fair(most_tracks, pulls)
  world.camera.resize(vec2(F32(width), F32(height)))
  before = spots(world)
  world.change_pace(pulls[0].id)
  for capacity in [1, 400] {
    world.resize_paddock(capacity)
    run_for(edit world, 1)
    expect world.is_gate_holding() == (capacity == 1) and spots(world) == before
  }
}

test "a sign stays on its track where that has room, and leaves the window with it" {
  var world = World()
  world.camera.resize(each(vec2(1280, 720), vec2(800, 360), vec2(390, 800)))
  expect spots(world).all(spot => spot.line is none)

  pixel = world.camera.to_window(grounds.big_top.center)
  world.camera.move(pixel, pixel, 12)
  window = Area { low: Vec2.zero(), high: world.camera.window }
  expect spots(world).all(spot => spot.line is none and not meet(sign_box(spot, world), window))
}

test "a window that's too small to part the signs still has them all" {
  var world = small_world(most_tracks)
  world.camera.resize(each(vec2(1, 1), vec2(200, 200)))
  expect spots(world).map(spot => spot.id) == world.layout.on_ground.keys()
}
