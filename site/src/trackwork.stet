// All that can be done to a track. Each change is made to the procession and the layout together.
part of world

// Whether one track has become `track`, and no animal and no other track or route has changed.
pub spec fn World.only_changes(self, before: World, id: TrackId, track: Track) -> Bool {
  @procession.only_replaces(before.procession, id, track)
    and every other in 0..most_tracks { other == id or @layout.keeps(before.layout, other) }
}

// Whether all else is as it was, including the time of the next nap.
spec fn World.differs_only_in_tracks(self, before: World) -> Bool {
  identical(self, World { ..before, procession: @procession, layout: @layout })
}

// Whether a number is neither in use nor waiting to be reopened.
spec fn World.is_free(self, id: TrackId) -> Bool {
  not @procession.is_in_use(id) and not @layout.closed.has(id)
}

// This does nothing if there's no room for another track.
pub fn World.add_track(edit self, pace: Pace, take route: Trail) {
  spec added = Track { pace, length: length_of(old route), is_open: true }
  spec before = old @layout
  claim if every id in 0..most_tracks { before.on_ground.has(id) } {
    identical(self, old self)
  } else {
    @layout.on_ground.keys().last() is some(id)
      and not before.on_ground.has(id)
      and identical(@layout.shapes.get(id), some(old route))
      and @only_changes(old self, id, added)
      and @layout.closed.keys() == before.closed.keys().filter(other => other != id)
  }

  // No closed track is forgotten while there's a free number.
  claim if any id in 0..most_tracks { (old self).is_free(id) } {
    @layout.closed.keys() == before.closed.keys()
      and @layout.on_ground.keys().last() is some(taken)
      and every lower in 0..taken { not (old self).is_free(lower) }
  }

  // One that's forgotten was closed longest ago, of those that have gone from the ground.
  claim every i, id in before.closed.keys() {
    @layout.closed.has(id)
      or every earlier in before.closed.keys()[..i] { before.on_ground.has(earlier) }
  }

  id = @layout.number_for_track() else return
  is_opened = @procession.open_track(id, pace, length_of(route))

  // Only a number that's in use is refused, and such a track is on the ground.
  prove is_opened
  @layout.add(id, route)
  @sandman.put_off()
}

// This does nothing if the track has gone, as a closed one may while it's held.
pub fn World.reroute(edit self, id: TrackId, take route: Trail) {
  spec rerouted = Track { ..(old @procession.tracks)[id], length: length_of(old route) }
  claim if (old @layout).on_ground.has(id) {
    identical(@layout.shapes.get(id), some(old route)) and @only_changes(old self, id, rerouted)
  } else {
    identical(self, old self)
  }

  claim identical(@layout.on_ground, old @layout.on_ground)
    and identical(@layout.closed, old @layout.closed)

  if not @layout.on_ground.has(id) { return }
  @sandman.put_off()
  @procession.set_length(id, length_of(route))
  @layout.reroute(id, route)
  if @straggler_place() is some(place) { @spotlight.jump_to(place) }
}

// Each pace leads to the next slower one, and a walk back to a gallop.
pub fn World.change_pace(edit self, id: TrackId) {
  spec before = (old @procession.tracks)[id]
  spec pace = match before.pace {
    :gallop => Pace.trot
    :trot => Pace.walk
    :walk => Pace.gallop
  }

  claim @only_changes(old self, id, Track { ..before, pace }) and identical(@layout, old @layout)

  slower = (Int(@procession.tracks[id].pace) - 1).floor_mod(Pace.all.size)
  @sandman.put_off()
  @procession.set_pace(id, Pace.all[slower])
}

// It stays on the ground until the animals that were dealt to it are home.
pub fn World.close_track(edit self, id: TrackId) {
  claim @only_changes(old self, id, Track { ..(old @procession.tracks)[id], is_open: false })
  claim @differs_only_in_tracks(old self) and identical(@layout.shapes, old @layout.shapes)
  claim if (old @procession.tracks)[id].is_open {
    @layout.closed.keys() == (old @layout).closed.keys() + [id]
  } else {
    identical(@layout.closed, old @layout.closed)
  }

  if @procession.tracks[id].is_open { @layout.close(id) }
  @procession.close_track(id)
  @layout.clear_away(@procession)
}

// Brings back the track that was closed last. This does nothing if there's none.
pub fn World.reopen_track(edit self) {
  spec before = old @layout
  claim @differs_only_in_tracks(old self)
  claim if before.closed.keys().last() is some(id) {
    @only_changes(old self, id, Track { ..(old @procession.tracks)[id], is_open: true })
      and @layout.on_ground.has(id)
      and @layout.closed.keys() + [id] == before.closed.keys()
  } else {
    identical(self, old self)
  }

  // No route changes, and nothing that's on the ground is moved or lost.
  claim @procession.animals == old @procession.animals and identical(@layout.shapes, before.shapes)
  claim every id in before.on_ground { @layout.on_ground.has(id) }

  id = @layout.last_closed() else return
  @procession.reopen_track(id)
  @layout.reopen(id)
}

// Closes each of these tracks that's open, and then reopens as many, as someone might in a pause.
// It's here for its claims, which say that all that can change is which routes lie on top.
fn World.close_and_reopen(edit self, ids: [TrackId]) {
  claim @differs_only_in_tracks(old self) and identical(@procession, old @procession)
  claim @layout.closed.keys() == (old @layout).closed.keys()
  claim every id in 0..most_tracks { @layout.keeps(old @layout, id) }

  id = ids.first() else return
  was_open = copy @procession.tracks[id].is_open
  @close_track(id)
  @close_and_reopen(ids[1..])
  if was_open { @reopen_track() }
}
