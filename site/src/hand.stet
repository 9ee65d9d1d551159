// What a person's pointer does to the world. A drag that starts on a track pulls it, and one that
// starts anywhere else draws a new track. It moves the view instead if that's zoomed in, or if
// there's no room for a track.
import shading { Vec2 }
import ./camera { Camera }
import ./grounds { meadow }
import ./routes
import ./rules/gate { Pace, Track, TrackId, most_tracks }
import ./trail { Trail }
import ./world { World }

// A drag is taken back once it's within this many pixels of where it began.
const near_enough: F32 = 2

// The route is kept as it was when it was picked up, so that a pull can be taken back, and it's
// gripped this far `along`. `travel` adds up the pointer's own moves over the ground, and the
// widening of the view that they cause. No other movement of the camera counts, so none can carry a
// track away.
data Held {
  id: TrackId,
  route: Trail,
  first_pixel: Vec2,
  last_pixel: Vec2,
  along: F32,
  travel: Vec2 = Vec2.zero(),
  pull: Vec2 = Vec2.zero(),
}

type Grip = nothing | track(Held) | stroke(List<Vec2>) | ground

// The pointer is kept as a pixel, since the camera may move the ground under it.
pub type Hand { pixel: Vec2? = none, grip: Grip = :nothing, has_moved: Bool = false }

pub fn Hand.new() -> Hand { Hand {} }

pub fn Hand.move_to(edit self, pixel: Vec2?) {
  (@pixel, @has_moved) = (pixel, @has_moved or pixel != @pixel)
}

pub fn Hand.press(edit self, pixel: Vec2, world: World) {
  // Nobody is left to draw a track that there's no room for.
  claim if @grip is :stroke(_) {
    any id in 0..most_tracks { not world.layout.on_ground.has(id) }
  }

  place = world.camera.to_ground(pixel)
  (@pixel, @has_moved) = (pixel, false)
  @grip = if world.layout.track_at(place) is some(id) {
    :track(Held {
      id,
      route: world.route_of(id),
      first_pixel: pixel,
      last_pixel: pixel,
      along: world.route_of(id).nearest(place),
    })
  } else if world.camera.is_close() or not world.layout.has_room() {
    :ground
  } else {
    :stroke([meadow.nearest(place)])
  }
}

// Eases the view toward showing every track. While one is being dragged, the view only widens to
// take that one in, and the track goes with it. So one that's held at the window's edge keeps
// growing.
pub fn Hand.take_in(edit self, edit world: World, seconds: F32) {
  claim identical(world.layout, old world.layout)
  claim identical(world.procession, old world.procession)

  if @has_moved and edit @grip is :track(held) {
    if not world.layout.on_ground.has(held.id) { return }
    area = routes.extent(world.route_of(held.id), world.camera.framed)
    before = world.camera.to_ground(held.last_pixel)
    world.camera.take_in(area, seconds)
    held.travel += world.camera.to_ground(held.last_pixel) - before
  } else {
    world.camera.take_in(world.layout.extent(), seconds)
  }
}

// The page calls this on every frame. A press that hasn't moved may yet be a tap, so it pulls
// nothing even if the camera is moving. Its grip slides along the track, to stay under the pointer.
pub fn Hand.work(edit self, edit world: World) {
  // Only the track that's held can change, and only in its length.
  claim if (old @grip) is :track(held) {
    track = (old world.procession.tracks)[held.id]
    world.only_changes(old world, held.id, Track {
      ..track,
      length: world.procession.tracks[held.id].length,
    })
  } else {
    identical(world, old world)
  }

  pixel = @pixel else return
  place = meadow.nearest(world.camera.to_ground(pixel))
  match edit @grip {
    :nothing | :ground => {}
    :track(held) => {
      if not @has_moved {
        held.along = held.route.nearest(place)
        return
      }

      pull = held.follow(pixel, world.camera)
      if pull == held.pull or (pull != Vec2.zero() and (pull - held.pull).length() < 0.5) { return }
      held.pull = pull
      world.reroute(held.id, routes.pulled(held.route, held.along, pull))
    }
    :stroke(points) => if @has_moved
        and points.last() is some(last)
        and (place - last).length() > 8 {
      points.push(place)
    }
  }
}

// Returns the whole pull, now that the pointer is at this pixel.
fn Held.follow(edit self, pixel: Vec2, camera: Camera) -> Vec2 {
  @travel += camera.to_ground(pixel) - camera.to_ground(@last_pixel)
  @last_pixel = pixel
  gripped = @route.at(@along)
  pull = meadow.nearest(gripped + @travel) - gripped

  // Once the view has widened, a drag began at two spots: one on the ground, and one in the window.
  // Either takes it back, since the arrows' steps may never reach the first.
  pixels_away = min(pull.length() * camera.scale(), (pixel - @first_pixel).length())
  if pixels_away < near_enough { Vec2.zero() } else { pull }
}

// If a stroke was being drawn, it becomes a track with this pace.
pub fn Hand.lift(edit self, edit world: World, pace: Pace) {
  @work(edit world)
  if @sketch() is some(sketch) and routes.drawn(sketch) is some(route) {
    world.add_track(pace, route)
  }

  @drop()
}

// A key or a second finger can reopen a track while the pointer is still down.
pub fn Hand.reopen_track(edit self, edit world: World) {
  claim if @grip is :stroke(_) and (old world).layout.has_room() { world.layout.has_room() }

  id = world.layout.last_closed() else return
  match @grip {
    // A stroke keeps the room that it was begun in.
    :stroke(_) if world.layout.needs_last_room(id) => return
    // A track that went while it was held would otherwise jump to the pointer.
    :track(held) if held.id == id and not world.layout.on_ground.has(id) => @drop()
    else => {}
  }

  world.reopen_track()
}

pub fn Hand.drop(edit self) { @grip = :nothing }

pub fn Hand.drop_track(edit self) {
  if @grip is :track(_) { @drop() }
}

pub fn Hand.is_dragging_track(self) -> Bool { @has_moved and @grip is :track(_) }

pub fn Hand.is_pressing(self) -> Bool { @grip is not :nothing }

pub fn Hand.is_moving_view(self) -> Bool { @grip is :ground }

pub fn Hand.sketch(self) -> Trail? {
  if @grip is :stroke(points) and points.size >= 2 {
    Trail.through(points).smoothed(3)
  } else {
    none
  }
}

// The track that's being pulled, or else the one that a press would pick up.
pub fn Hand.track(self, world: World) -> TrackId? {
  match @grip {
    :nothing => world.layout.track_at(world.camera.to_ground(try @pixel))
    :track(held) => held.id
    :stroke(_) | :ground => none
  }
}
