// Where each track's sign goes in the window, and the gate's and the paddock's names. What they say
// is in wording.stet.
import shading { Vec2, vec2 }
import ./bars
import ./board { Board }
import ./camera { Camera }
import ./grounds { Area, carousel, green }
import ./rules/gate { TrackId }
import ./trail { Trail }
import ./wording { are_brief, longest_gate_name, paddock_name }
import ./world { World }

// A sign that stands off its track has a line, from its own edge to the track.
pub data Spot { key id: TrackId, pixel: Vec2, line: (Vec2, Vec2)? = none }

// Every sign has the same width whatever it says, so that none moves when its words change.
pub fn sign_width(world: World) -> F32 {
  if are_brief(world) { 104 } else { 183 }
}

// A sign takes the first clear place along its track. Those that find none then stand near theirs.
pub fn spots(world: World) -> List<Spot> {
  (camera, size) = (world.camera, vec2(sign_width(world) + 2, 28))
  open = world.layout.on_ground.keys().filter(id => world.procession.tracks[id].is_open)
  places = Map.of(open, id => (id, places_along(world.route_of(id), camera)))

  var board = Board(if camera.is_close() { [] } else { obstacles(camera) }, grid(camera, size))
  for id, pixels in places {
    choices = pixels.map(pixel => away_from_sides(pixel, size.x / 2, camera.window.x))
    others = open.size - board.rooms.size - 1
    board.pin_in_first(id, choices.map(pixel => Area.around(pixel, size)), others)
  }

  on_track = board.rooms.keys()
  for id, pixels in places {
    if not on_track.has(id) {
      board.pin_in_spare(id, room => remoteness(room, pixels, camera))
    }
  }

  places.map((id, pixels) => match board.rooms.get(id) {
    some(room) if on_track.has(id) => Spot { id, pixel: room.center() }
    some(room) => Spot { id, pixel: room.center(), line: line(room, pixels, board) }
    // Only a window that's under 320 by 320 can run out of rooms.
    none => Spot { id, pixel: away_from_sides(pixels[0], size.x / 2, camera.window.x) }
  })
}

// The best places come first. They're past where the tracks are bunched at the gate.
fn places_along(route: Trail, camera: Camera) -> List<Vec2> {
  shares = List.filled_by(12, i => 0.22 + F32(i) * 0.06)
    + List.filled_by(100, i => F32((22 + i) % 100) / 100)
  shares.map(share => camera.to_window(route.at(route.length * share)))
}

// How far a room is from a track. One that hides the paddock counts as being a sign's width
// farther.
fn remoteness(room: Area, track: [Vec2], camera: Camera) -> F32 {
  distance =
    track.map(pixel => (pixel - room.center()).length()).min() else panic("a track has places")
  paddock = Area.around(camera.to_window(green.center), vec2(2, 2) * green.radius * camera.scale())
  if room.overlaps(paddock) { distance + room.size().x } else { distance }
}

// It goes to the nearest part of the track that nothing hides, if there is one.
fn line(room: Area, track: [Vec2], board: Board) -> (Vec2, Vec2)? {
  end = try track.min_by(
    pixel => (not board.is_clear(Area.around(pixel, vec2(8, 8))), (pixel - room.center()).length())
  )
  (Area.around(room.center(), room.size() - 12).nearest(end), end)
}

// The names' sizes follow signs.css, and allow for a wide font.
fn name_size(name: Str, camera: Camera) -> Vec2 {
  em = (camera.page_width * 0.013).clamp(12.8, 20.8)
  vec2(F32(name.size) * 0.5 + 1.1, 1.5) * em
}

// The middle of the bottom of each name. The gate's moves in from the sides and down from the
// heading, unless the view has been zoomed in or away from it.
pub fn gate_name_at(name: Str, camera: Camera) -> Vec2 {
  (hub, size) = (camera.to_window(carousel.center), name_size(name, camera))
  pixel = hub - vec2(0, (carousel.radius + 8) * camera.scale())
  if camera.is_close() or hub.x < 0 or hub.y < 0 { return pixel }

  var foot = pixel.max(vec2(0, bars.height_of_each(camera.window) + 2 + size.y))

  // In a window that's wide and low, the names are large and the fair can be small.
  paddock = name_room(paddock_name, paddock_name_at(camera), camera)
  if name_room(name, foot, camera).overlaps(paddock) { foot.x = paddock.low.x - size.x / 2 }
  away_from_sides(foot, size.x / 2, camera.window.x)
}

pub fn paddock_name_at(camera: Camera) -> Vec2 {
  camera.to_window(green.center - vec2(0, green.radius - 36)) + vec2(0, 20 * camera.scale())
}

// These allow for the gate's longest wording, so that no sign moves when that changes.
fn obstacles(camera: Camera) -> List<Area> {
  (window, bar) = (camera.window, bars.height_of_each(camera.window))
  [
    name_room(longest_gate_name, gate_name_at(longest_gate_name, camera), camera),
    name_room(paddock_name, paddock_name_at(camera), camera),
    Area { low: Vec2.zero(), high: vec2(window.x, bar) },
    Area { low: vec2(0, window.y - bar), high: window },
  ]
}

fn name_room(name: Str, foot: Vec2, camera: Camera) -> Area {
  size = name_size(name, camera)
  Area.around(foot - vec2(0, size.y / 2), size)
}

// Rooms that fill the window between its bars. At 320 by 320 there are six rows of three. The
// gate's name can spoil six of those and the paddock's four, which leaves one for each of eight
// tracks.
fn grid(camera: Camera, size: Vec2) -> List<Area> {
  fit = (camera.window - vec2(0, bars.height_of_each(camera.window) * 2)) / size
  (columns, rows) = (fit.x.to_int_clamped(low: 0), fit.y.to_int_clamped(low: 0))
  first = (camera.window - vec2(F32(columns - 1), F32(rows - 1)) * size) / 2
  List.filled_by(
    columns * rows,
    i => Area.around(first + vec2(F32(i % columns), F32(i / columns)) * size, size),
  )
}

// A place that's out of sight stays there, so that a sign leaves the window with its track.
fn away_from_sides(pixel: Vec2, margin: F32, width: F32) -> Vec2 {
  if 0 <= pixel.x <= width {
    vec2(max(min(pixel.x, width - margin), margin), pixel.y)
  } else {
    pixel
  }
}
