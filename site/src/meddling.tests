// Draws what a person might do to the world, with a press, its moves and its lift as separate
// deeds, so that time can pass and a track can go while it's held. No time passes between the
// others, which is how it is during a pause.
import shading { Vec2 }
import ./draw/herd { Herd }
import ./grounds { carousel, green, meadow }
import ./poses
import ./ride { Ride }
import ./rules/gate { Pace, TrackId, most_tracks, ticks_per_second }
import ./testing/places { place_from }
import ./trail { Trail }
import ./visit { Visit, pass_frames }
import ./world { World, small_world }

// Most deeds are aimed at the top few tracks, so that they often meet on the same one.
type Nth = Int where 0 <= it <= 2
type TrackCount = Int where 1 <= it <= most_tracks
type Seconds = Int where 0 <= it <= 12
type Few = Int where 1 <= it <= 120

type Deed =
  | pick_up(Nth, u8)
  | press(i8, i8)
  | move(i8, i8)
  | lift(Pace)
  | cancel
  | leave
  | draw(i8, Pace)
  | tap(u8)
  | change_pace(TrackId)
  | close(Nth)
  | reopen
  | resize(Few)
  | zoom(i8, i8, u8)
  | ride_along
  | wait(Seconds)

// `seen` is the number of the last animal that was seen to join the parade. `closed` is a plain
// model of the tracks that can be reopened, as each was last seen on the ground.
data Play { visit: Visit, seen: Int = 0, closed: List<Closed> = [] }

data Closed { id: TrackId, pace: Pace, length: Int, route: Trail }

fn as_it_stands(id: TrackId, world: World) -> Closed {
  track = world.procession.tracks[id]
  Closed { id, pace: track.pace, length: track.length, route: world.route_of(id) }
}

fn Play.close(edit self, id: TrackId) {
  if @visit.world.procession.tracks[id].is_open { @closed.push(as_it_stands(id, @visit.world)) }
  @visit.world.close_track(id)
}

fn Play.reopen(edit self) {
  before = copy @visit.world
  @visit.reopen_track()
  expect @visit.world.procession.animals == before.procession.animals
  if @visit.world == before {
    // Only a stroke that needs the last room can keep a track from coming back.
    expect @closed.is_empty()
      or (@visit.hand.is_pressing() and @visit.world.layout.on_ground.size == most_tracks - 1)
    return
  }

  last = @closed.pop() else panic("there should have been a track to reopen")
  expect @visit.world.procession.tracks[last.id].is_open
    and as_it_stands(last.id, @visit.world) == last
}

// A closed track may have been dragged, or a drawn one may have taken its number.
fn watch_closed(edit closed: List<Closed>, world: World) {
  closed = closed
    .filter(seen => not world.procession.tracks[seen.id].is_open)
    .map(seen => if world.layout.on_ground.has(seen.id) {
      as_it_stands(seen.id, world)
    } else {
      seen
    })

  expect world.layout.last_closed() == closed.last()?.id
}

fn Play.pixel_at(self, x: i8, y: i8) -> Vec2 { @visit.world.camera.to_window(place_from(x, y)) }

fn Play.nth_track(self, nth: Nth) -> TrackId? {
  @visit.world.layout.on_ground.keys().reversed().get(nth)
}

fn Play.act(edit self, deed: Deed) {
  lag = light_lag(@visit.world)
  match deed {
    :pick_up(nth, along) => if @nth_track(nth) is some(id) {
      route = @visit.world.route_of(id)
      @visit.press(@visit.world.camera.to_window(route.at(route.length * F32(along) / 255)))
    }
    :press(x, y) => @visit.press(@pixel_at(x, y))
    :move(x, y) => @visit.hand.move_to(@pixel_at(x, y))
    :lift(pace) => @visit.hand.lift(edit @visit.world, pace)
    :cancel => @visit.hand.drop()
    :leave => @visit.hand.move_to(none)
    :draw(y, pace) => {
      @act(:press(-30, -80))
      @act(:move(0, y))
      @act(:lift(pace))
    }
    :tap(nth) => if poses.of_number(@visit.world.procession.rejoined + 1 + Int(nth), @visit.world)
        is some(pose) {
      @visit.world.tap(pose.place)
    }
    :change_pace(id) => {
      @visit.world.change_pace(id)

      // The page can't do this to a closed track, which has no sign.
      for edit seen in @closed {
        if seen.id == id { seen.pace = @visit.world.procession.tracks[id].pace }
      }
    }
    :close(nth) => if @nth_track(nth) is some(id) { @close(id) }
    :reopen => @reopen()
    :resize(capacity) => @visit.world.resize_paddock(capacity)
    :zoom(x, y, factor) =>
      @visit.world.camera.move(@pixel_at(x, y), @pixel_at(x, y), (F32(factor) + 1) / 32)
    :ride_along => @visit.ride = Ride.begin(@visit.world)
    :wait(seconds) => for _ in 0..seconds * 2 { @run(ticks_per_second / 2) }
  }

  @pause()
  expect_routes_fit(@visit.world)

  // The light may be on its way when the fair is paused, but no deed leaves it farther behind.
  if deed is not :wait(_) { expect light_lag(@visit.world) <= lag + 0.01 }
}

fn light_lag(world: World) -> F32 {
  straggler = world.straggler() else return 0
  (poses.of_animal(straggler, world).place - world.spotlight.place).length()
}

// The view has half a second to move, and the procession stands still.
fn Play.pause(edit self) {
  @visit.is_paused = true
  pass_frames(edit @visit, 1, ticks: ticks_per_second / 2)
  @visit.is_paused = false
  watch_closed(edit @closed, @visit.world)
  expect_all_placed(@visit.world)
}

fn Play.run(edit self, ticks: Int) {
  for _ in 0..ticks { @tick() }
  watch_closed(edit @closed, @visit.world)
  expect_all_placed(@visit.world)
}

// A frame of one tick, so that the exit is watched at every tick.
fn Play.tick(edit self) {
  // A closed track can be pulled and then go within a frame. A paused copy shows how it was left.
  if @visit.hand.is_dragging_track() {
    var paused = Visit { ..@visit, is_paused: true }
    pass_frames(edit paused, 1, ticks: 1)
    watch_closed(edit @closed, paused.world)
  }

  pass_frames(edit @visit, 1, ticks: 1)
  for marcher in @visit.world.parade.marchers {
    if marcher.left_at < @visit.world.procession.now { continue }
    @seen += 1
    expect marcher.number == @seen
  }

  expect @seen == @visit.world.procession.rejoined
}

// The points are evenly spaced, but a side cuts the corner at a hairpin, so this goes by the
// longest.
fn drawn_length(route: Trail) -> F32 {
  sides =
    List.filled_by(route.points.size - 1, i => (route.points[i + 1] - route.points[i]).length())
  (sides.max() else 0) * F32(sides.size)
}

fn expect_routes_fit(world: World) {
  for id, track in world.procession.tracks {
    has_runners =
      world.procession.animals.any(animal => animal.track == id and not animal.is_in_paddock)
    expect world.layout.on_ground.has(id) == (track.is_open or has_runners)
  }

  for id in world.layout.on_ground {
    route = world.route_of(id)
    expect carousel.distance_to(route.at(0)).abs() < 0.5
    expect green.distance_to(route.at(route.length)).abs() < 0.5

    // The rules count hundredths of a unit, and a home stretch of 220.
    known = F32(world.procession.tracks[id].length) / 100 - 220
    expect (known - route.length).abs() < 0.02 and (known / drawn_length(route) - 1).abs() < 0.001
  }
}

// Every animal that's out is handed to the GPU once, at a place that suits it.
fn expect_all_placed(world: World) {
  (herd, procession) = (Herd.of(world), world.procession)
  drawn = herd.on_avenue + herd.at_either_end + herd.on_routes.flat_map(group => group)
  first = procession.released - drawn.size + 1
  expect drawn.size == procession.animals.size + world.parade.marchers.size
  expect drawn.map(pose => pose.number).sorted() == List.filled_by(drawn.size, i => first + i)
  expect drawn.all(pose => (meadow.nearest(pose.place) - pose.place).length() < 40)

  for animal in procession.animals {
    place = poses.of_animal(animal, world).place
    if animal.is_in_paddock {
      expect world.paddock.fence().distance_to(place) < 0.5
    } else if procession.now <= animal.starts_at {
      expect carousel.distance_to(place) < 0.5
    } else if F32(animal.distance) / 100 <= world.route_of(animal.track).length {
      expect (place - world.route_of(animal.track).at(F32(animal.distance) / 100)).length() < 32
    }
  }
}

test "whatever a person does, each animal has a place, and all get to the big top in order" (
  tracks: TrackCount,
  deeds: [Deed; 24],
) {
  set_time_limit(180s)
  var play = Play { visit: Visit { world: small_world(tracks) } }
  play.seen = play.visit.world.procession.rejoined
  for deed in deeds { play.act(deed) }

  play.act(:cancel)
  for id in 0..most_tracks { play.close(id) }
  deadline = play.visit.world.procession.now + 300 * ticks_per_second
  while not play.visit.world.procession.animals.is_empty()
      or not play.visit.world.parade.marchers.is_empty() {
    expect play.visit.world.procession.now < deadline
    play.run(ticks_per_second)
  }

  expect play.seen == play.visit.world.procession.released
    and play.visit.world.layout.on_ground.size == 0

  while not play.closed.is_empty() { play.act(:reopen) }
}
