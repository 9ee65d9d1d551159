// The tracks' routes: which of them are on the ground, and which are waiting to be reopened.
import shading { Vec2 }
import ./grounds { Area }
import ./routes
import ./rules/gate { TrackId, most_tracks }
import ./rules/procession { Procession }
import ./trail { Trail }

// `on_ground` goes from the lowest track to the one on top, and `closed` is in the order that they
// were closed. A track that's emptying is in both, and `shapes` has its one route.
pub type Layout {
  pub readonly shapes: Map<TrackId, Trail> = Map(),
  pub readonly on_ground: Set<TrackId> = Set(),
  pub readonly closed: Set<TrackId> = Set(),
}
  claim every id in 0..most_tracks { @shapes.has(id) == (@on_ground.has(id) or @closed.has(id)) }

pub fn Layout.new() -> Layout { Layout {} }

// ## Where the tracks are

pub fn Layout.route_of(self, id: TrackId) -> read Trail {
  proved require @on_ground.has(id)

  @shapes.get(id) else panic("a track that's on the ground has a route")
}

pub fn Layout.track_at(self, place: Vec2) -> TrackId? {
  var topmost: TrackId? = none
  for id in @on_ground {
    route = @route_of(id)
    if (route.at(route.nearest(place)) - place).length() < routes.half_width + 8 { topmost = id }
  }

  topmost
}

// The fairground, and as much more as its tracks take.
pub fn Layout.extent(self) -> Area {
  var area = grounds.fairground
  for id in @on_ground { area = routes.extent(@route_of(id), area) }
  area
}

// ## Their numbers

// The lowest that's free, or else that of the track closed longest ago that has left the ground.
pub fn Layout.number_for_track(self) -> TrackId? {
  for id in 0..most_tracks {
    if not @shapes.has(id) { return id }
  }

  @closed.keys().first_where(id => not @on_ground.has(id))
}

// Whether there's room on the ground for one more track.
pub fn Layout.has_room(self) -> Bool {
  for id in 0..most_tracks {
    if not @on_ground.has(id) { return true }
  }

  false
}

// Whether bringing this track back to the ground would leave no room for another.
pub fn Layout.needs_last_room(self, id: TrackId) -> Bool {
  for other in 0..most_tracks {
    if other != id and not @on_ground.has(other) { return false }
  }

  not @on_ground.has(id)
}

// The track that's next to be reopened.
pub fn Layout.last_closed(self) -> TrackId? { @closed.keys().last() }

// ## Changes

// Whether a track has the same route as before, and is on the ground or closed just as it was.
pub spec fn Layout.keeps(self, before: Layout, id: TrackId) -> Bool {
  identical(@shapes.get(id), before.shapes.get(id))
    and @on_ground.has(id) == before.on_ground.has(id)
    and @closed.has(id) == before.closed.has(id)
}

// A closed track that had this number is forgotten, since it could only come back by replacing the
// new one.
pub fn Layout.add(edit self, id: TrackId, take route: Trail) {
  @shapes[id] = route
  @on_ground.add(id)
  @closed.retain(other => other != id)
}

pub fn Layout.reroute(edit self, id: TrackId, take route: Trail) {
  proved require @on_ground.has(id)

  @shapes[id] = route
}

pub fn Layout.close(edit self, id: TrackId) {
  proved require @on_ground.has(id)

  @closed.add(id)
}

// One that had left the ground comes back on top.
pub fn Layout.reopen(edit self, id: TrackId) {
  proved require @last_closed() == id

  @closed.swap_remove(id)
  @on_ground.add(id)
}

// Takes the closed tracks whose animals are all home off the ground.
pub fn Layout.clear_away(edit self, procession: Procession) {
  proved require every id in @on_ground { procession.is_in_use(id) or @closed.has(id) }
  claim every id in 0..most_tracks {
    @on_ground.has(id) == ((old @on_ground).has(id) and procession.is_in_use(id))
  }

  @on_ground.retain(id => procession.is_in_use(id))
}
