import shading { vec2 }
import ./poses
import ./ride { Ride }
import ./testing/places { distance_from, place_from }
import ./visit { Visit, pass_frames }
import ./world { small_world }

// A whole drag at once, from one place on the ground to another.
fn drag_over_ground(edit world: World, from: Vec2, to: Vec2) {
  var hand = Hand()
  hand.press(world.camera.to_window(from), world)
  hand.move_to(world.camera.to_window(to))
  hand.lift(edit world, :gallop)
}

test "dragging a track longer leaves thousands waiting for one straggler" {
  var world = World()
  expect world.procession.waiting() < 600
  drag_over_ground(edit world, world.route_of(0).at(450), vec2(0, -1100))

  var most_waiting = 0, longest_halt = 0, halt = 0
  for _ in 0..30 * 60 {
    rejoined = copy world.procession.rejoined
    world.step()
    halt = if world.procession.rejoined == rejoined { halt + 1 } else { 0 }
    longest_halt = max(longest_halt, halt)
    if halt > 0 { most_waiting = max(most_waiting, world.procession.waiting()) }
  }

  expect most_waiting > 2000 and longest_halt > 10 * 60
}

test "a stroke on the grass makes a track, and a slip doesn't" {
  var world = World()
  drag_over_ground(edit world, vec2(-400, -450), vec2(-380, -450))
  expect world.layout.on_ground.size == 5

  drag_over_ground(edit world, vec2(-400, -450), vec2(300, -450))
  expect world.layout.track_at(vec2(0, -450)) == 5 and world.procession.tracks[5].pace == :gallop
}

test "a drag across the paddock or the carousel makes no track somewhere else" {
  var world = World()
  middle = each(grounds.green.center, grounds.carousel.center)
  drag_over_ground(edit world, middle + vec2(0, 100), middle - vec2(0, 100))
  expect world.layout.on_ground.size == 5
}

test "nor does one that barely reaches the grass, which is too little for a route to follow" {
  var world = World()
  drag_over_ground(edit world, vec2(-844, 289), vec2(-690, 289))
  expect world.layout.on_ground.size == 5
}

test "a slip makes no track beyond the meadow either, where a wide window reaches" {
  var world = World()
  drag_over_ground(edit world, vec2(-1700, 0), vec2(-1700, 12))
  expect world.layout.on_ground.size == 5
}

test "no stroke is begun until there's room for its track, which a closed one keeps for a while" {
  var world = World(), hand = Hand()
  for _ in 0..3 { world.add_track(:walk, routes.bowed(-800, 0)) }
  world.close_track(0)
  hand.press(world.camera.to_window(vec2(-900, -400)), world)
  hand.move_to(world.camera.to_window(vec2(-600, -400)))
  hand.work(edit world)
  expect world.layout.on_ground.size == 8 and hand.sketch() is none
}

test "where two tracks cross, the one on top is picked up" {
  var world = World()
  crossing = world.route_of(0).at(450)
  drag_over_ground(edit world, crossing - vec2(100, 200), crossing + vec2(100, 200))
  expect world.layout.track_at(crossing) == 5
}

test "a tap leaves its track alone, though the camera moves meanwhile" {
  var world = World(), hand = Hand()
  route = copy world.route_of(2)
  hand.press(world.camera.to_window(route.at(400)), world)
  world.camera.close_in(vec2(300, 300), 1)
  hand.lift(edit world, :gallop)
  expect world.route_of(2) == route
}

test "a closed track that empties while it's held doesn't come back" {
  var world = World(), hand = Hand()
  world.close_track(2)
  hand.press(world.camera.to_window(world.route_of(2).at(400)), world)
  for _ in 0..30 * 60 { world.step() }
  expect world.layout.on_ground.keys() == [0, 1, 3, 4]

  hand.move_to(vec2(600, 100))
  hand.lift(edit world, :gallop)
  expect world.layout.on_ground.keys() == [0, 1, 3, 4]
}

test "a track that went while it was held is reopened as it was, wherever the pointer has got to" {
  var world = World(), hand = Hand()
  route = copy world.route_of(2)
  world.close_track(2)
  hand.press(world.camera.to_window(route.at(400)), world)
  for _ in 0..30 * 60 { world.step() }

  hand.move_to(vec2(600, 100))
  hand.reopen_track(edit world)
  hand.lift(edit world, :gallop)
  expect world.route_of(2) == route
}

test "a drag goes on if its track is reopened while it's still emptying" {
  var world = World(), hand = Hand()
  route = copy world.route_of(2)
  world.close_track(2)
  hand.press(world.camera.to_window(route.at(400)), world)
  hand.reopen_track(edit world)
  hand.move_to(vec2(600, 100))
  hand.lift(edit world, :gallop)
  expect world.procession.tracks[2].is_open and world.route_of(2).length > route.length + 100
}

test "a stroke that's under way makes its track, and a reopened one gets any room that's left" {
  tracks = each(7, 8)
  var world = World(), hand = Hand()
  for _ in 5..tracks { world.add_track(:walk, routes.bowed(800, 0)) }
  world.close_track(5)
  hand.press(world.camera.to_window(vec2(-400, -450)), world)
  hand.move_to(world.camera.to_window(vec2(300, -450)))
  hand.reopen_track(edit world)
  hand.lift(edit world, :gallop)

  expect world.layout.on_ground.size == 8
  expect world.layout.track_at(vec2(0, -450)) == if tracks == 7 { 7 } else { 5 }
}

// The opening fair in a window of 1280 by 720, with a zigzag of five deep bends drawn as track 6.
fn with_zigzag() -> World {
  var world = World(), hand = Hand()
  world.camera.resize(vec2(1280, 720))
  hand.press(vec2(420, 470), world)
  for i in 1..=10 {
    hand.move_to(vec2(420 + F32(i) * 40, if i % 2 == 1 { 590 } else { 470 }))
    hand.work(edit world)
  }

  hand.lift(edit world, :gallop)
  expect 13.85 < running_time(world, 5) < 13.95 and deep_bends(world.route_of(5)) == 5
  world
}

fn running_time(world: World, id: TrackId) -> F32 {
  F32(world.procession.tracks[id].running_ticks()) / 60
}

// How many times a route goes down and comes up again, by over half of the zigzag's 63 units.
fn deep_bends(route: Trail) -> Int {
  var bends = 0, is_going_down = false, extreme = route.points[0].y
  for point in route.points {
    ahead = if is_going_down { point.y - extreme } else { extreme - point.y }
    if ahead < -35 {
      if is_going_down { bends += 1 }
      is_going_down = not is_going_down
    }

    if ahead > 0 or ahead < -35 { extreme = point.y }
  }

  bends
}

test "a zigzag that's pulled outward keeps its bends, and is a little longer" {
  var world = with_zigzag()
  drag_over_ground(
    edit world,
    world.camera.to_ground(vec2(620, 545)),
    world.camera.to_ground(vec2(620, 605)),
  )
  expect deep_bends(world.route_of(5)) == 5 and 14.05 < running_time(world, 5) < 15.45
}

test "a nudge of a zigzag that's taken back leaves its route and its length exactly as they were" {
  var world = with_zigzag(), hand = Hand()
  before = copy world
  hand.press(vec2(620, 545), world)
  hand.move_to(vec2(620, 557))
  hand.work(edit world)
  expect world.route_of(5) != before.route_of(5)

  hand.move_to(vec2(620, 545))
  hand.lift(edit world, :gallop)
  expect world.procession.tracks[5].length == before.procession.tracks[5].length
  expect world.route_of(5) == before.route_of(5)
}

test "wherever a drag goes, it's taken back exactly at its first pixel or its spot on the ground" (
  scribble: [(i8, i8); 4],
  grip: u8,
  detours: [(u8, u8); 3],
) {
  set_time_limit(180s)
  var visit = Visit { world: small_world(1), is_paused: true }
  sketch = Trail.through(scribble.map(((x, y)) => meadow.nearest(place_from(x, y, reach: 1600))))
  if routes.drawn(sketch) is some(route) { visit.world.reroute(0, route) }
  visit.world.camera.take_in(visit.world.layout.extent(), 10)
  before = copy visit.world

  // This is near the edge of the track, which may be outside the meadow.
  spot = visit.world.route_of(0).beside(visit.world.route_of(0).length * F32(grip) / 255, 30)
  pixel = visit.world.camera.to_window(spot)
  visit.press(pixel)
  for (x, y) in detours {
    visit.hand.move_to(visit.world.camera.window * vec2(F32(x), F32(y)) / 255)
    pass_frames(edit visit, 4)
  }

  visit.hand.move_to(each(pixel, visit.world.camera.to_window(spot)) + vec2(1, 1))
  visit.lift()
  expect visit.world.layout == before.layout and visit.world.procession == before.procession
}

// All that can move the view, other than a held track that needs more room.
type Stir = none_at_all | ride | pull_back | zoom(u8, u8, u8) | resize(u8, u8) | other_track(i8)

type Pixels = Int where 0 <= it <= 12

test "a track that's dragged inward goes no farther than the pointer, whatever the view does" (
  bow: u8,
  steps: [(Stir, Pixels); 5],
) {
  set_time_limit(180s)
  var visit = Visit { world: small_world(2), is_paused: true }
  before = routes.bowed(-200 - F32(bow) * 3, 0)
  visit.world.reroute(1, before)
  visit.world.camera.take_in(visit.world.layout.extent(), 10)
  first_pixel = visit.world.camera.to_window(before.at(before.length / 2))
  visit.press(first_pixel)

  var pixel = first_pixel, traveled: F32 = 0
  for (stir, pixels) in steps {
    match stir {
      :none_at_all => {}
      :ride => visit.ride = Ride.begin(visit.world)
      :pull_back => visit.ride = :pulling_back
      :zoom(x, y, factor) => {
        middle = visit.world.camera.window * vec2(F32(x), F32(y)) / 255
        visit.world.camera.move(middle, middle, (F32(factor) + 1) / 64)
      }
      :resize(width, height) => visit.world.camera.resize(vec2(F32(width), F32(height)) * 4 + 600)
      :other_track(other_bow) => visit.world.reroute(0, routes.bowed(F32(other_bow) * 8, 0))
    }

    pass_frames(edit visit, 5)
    if pixels > 0 {
      pixel += visit.world.camera.turn(vec2(0, F32(pixels)))
      traveled += F32(pixels) / visit.world.camera.scale()
      visit.hand.move_to(pixel)
      visit.hand.work(edit visit.world)
    }

    expect visit.world.route_of(1).points.all(point => distance_from(before, point) < traveled + 1)

    // It does follow the pointer, once that's too far off to have taken the drag back.
    if min(traveled * visit.world.camera.scale(), (pixel - first_pixel).length()) > 3
        and traveled > 1 {
      expect visit.world.route_of(1) != before
    }
  }
}

test "a track that's held at the window's edge keeps growing, and one that's held short of it stops" {
  var visit = Visit { world: World(), is_paused: true }
  is_at_edge = each(true, false)
  pixel = visit.world.camera.to_window(visit.world.route_of(0).at(480))
  visit.press(pixel)
  visit.hand.move_to(vec2(pixel.x, if is_at_edge { 2 } else { pixel.y - 10 }))
  pass_frames(edit visit, 5)
  length = copy visit.world.route_of(0).length
  pass_frames(edit visit, 10)
  expect if is_at_edge {
    visit.world.route_of(0).length > length + 300
  } else {
    visit.world.route_of(0).length == length
  }
}

test "a press that waits during a ride drags the part of its track that's under the pointer by then" {
  var world = World(), hand = Hand()
  route = copy world.route_of(2)
  world.camera.close_in(route.at(200), 10)
  hand.press(world.camera.window / 2, world)
  world.camera.close_in(route.at(600), 10)
  hand.work(edit world)

  pixel = world.camera.window / 2 + vec2(0, 200)
  hand.move_to(pixel)
  hand.lift(edit world, :gallop)
  expect distance_from(world.route_of(2), world.camera.to_ground(pixel)) < 2
}

type Deed = drag(i8, i8, i8, i8) | tap(i8, i8) | change_pace(TrackId) | close(TrackId) | resize(u8)

test "whatever a person does, the parade is in order and every animal has a place" (
  deeds: [Deed; 8],
) {
  set_time_limit(180s)
  var world = World()
  for deed in deeds {
    match deed {
      :drag(x, y, to_x, to_y) => drag_over_ground(
        edit world,
        place_from(x, y, reach: 500),
        place_from(to_x, to_y, reach: 1600),
      )
      :tap(x, y) => world.tap(place_from(x, y, reach: 500))
      :change_pace(id) => world.change_pace(id)
      :close(id) => world.close_track(id)
      :resize(size) => world.resize_paddock(400 + Int(size) * 14)
    }

    for _ in 0..180 { world.step() }
  }

  (marchers, procession) = (world.parade.marchers, world.procession)
  for number in procession.rejoined - marchers.size + 1..=procession.released {
    pose = poses.of_number(number, world) else panic("an animal is missing")
    expect pose.number == number and (meadow.nearest(pose.place) - pose.place).length() < 40
  }
}

test "a stroke makes a track where it was drawn, or none, and a long one on the grass always does" (
  x: i8,
  y: i8,
  across: i8,
  down: i8,
) {
  var world = small_world(1)
  from = place_from(x, y, reach: each(F32(1000), 2000))
  to = from + place_from(across, down, reach: 300)
  if world.layout.track_at(from) is not none { return }
  drag_over_ground(edit world, from, to)

  (length, stroke) = ((to - from).length(), List.filled_by(101, i => from.mix(to, F32(i) / 100)))
  if world.layout.on_ground.size == 2 {
    expect length > 149 and stroke.any(place => world.layout.track_at(meadow.nearest(place)) == 1)
  } else {
    expect length < 151 or not stroke.all(is_open_grass)
  }
}

fn is_open_grass(place: Vec2) -> Bool {
  buildings = [grounds.carousel, grounds.green, grounds.big_top]
  meadow.nearest(place) == place and buildings.all(circle => circle.distance_to(place) > 51)
}
