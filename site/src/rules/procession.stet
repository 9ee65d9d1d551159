// The procession, from the starting gate to the paddock's exit. Other modules can only change it
// through these methods, so the rules here hold whatever they do.
import ./animal { Animal, has_run, is_just_dealt }
import ./gate {
  Length, Pace, Track, TrackId, headway_ticks, is_earliest, most_tracks, ticks_per_second,
}

pub const largest_paddock = 4000

// The queues ride on a carousel, which only has room for a wait of this many ticks.
pub const longest_queue = 10 * ticks_per_second

pub type Capacity = Int where 1 <= it <= largest_paddock

// `animals` has every animal that the gate has released and the paddock hasn't let out, oldest
// first. `released` and `rejoined` count those that have passed the gate and the exit.
pub type Procession {
  pub readonly tracks: List<Track>,
  pub readonly animals: List<Animal> = [],
  pub readonly capacity: Capacity,
  pub readonly released: Int = 0,
  pub readonly rejoined: Int = 0,
  pub readonly now: Int = 0,
} where tracks.size == most_tracks
  // No animal is missing, and none is there twice.
  claim @animals.size == @released - @rejoined
  claim every i in 0..@animals.size { @animals[i].number == @rejoined + 1 + i }
  // The paddock has room for every animal that's out, whatever order they arrive in.
  claim @animals.size <= @capacity
  // An animal covers none of its track before its start, and none sleeps in the paddock.
  claim every runner in @animals { runner.starts_at < @now or runner.distance == 0 }
  claim every runner in @animals { not runner.is_in_paddock or runner.wakes_at <= @now }
  // No start is promised twice, so an animal never sets off on top of the one ahead of it.
  claim every runner in @animals {
    runner.is_in_paddock or runner.starts_at + headway_ticks <= @tracks[runner.track].free_at
  }
  claim every later in 0..@animals.size {
    every earlier in 0..later { keeps_its_distance(@animals[later], @animals[earlier]) }
  }

spec fn keeps_its_distance(follower: Animal, leader: Animal) -> Bool {
  if follower.track == leader.track and not follower.is_in_paddock and not leader.is_in_paddock {
    follower.starts_at >= leader.starts_at + headway_ticks
  }
}

pub fn Procession.new(capacity: Capacity) -> Procession {
  claim result.released == 0 and result.rejoined == 0 and result.capacity == capacity
  claim every id in 0..most_tracks { not result.is_in_use(id) }

  Procession { tracks: List.filled(most_tracks, Track {}), capacity }
}

// ## The gate

pub fn Procession.has_room(self) -> Bool { @animals.size < @capacity }

pub spec fn Procession.can_release(self) -> Bool {
  @released - @rejoined < @capacity
    and gate.choose(@tracks, @now) is some(best)
    and @tracks[best].next_start(@now) <= @now + longest_queue
}

// Deals the next animal to a track, and returns whether it could. If the best track's queue is full
// the gate waits for it, since no other track would get the animal there sooner.
pub fn Procession.release(edit self) -> Bool {
  claim result == (old self).can_release()
  claim if not result { identical(self, old self) }
  claim if result {
    @released == old @released + 1 and @animals[..@animals.size - 1] == old @animals
  }

  // The deal keeps the prediction that chose the track: the animal gets the very start that was
  // predicted, and the track's next free start is the one after that.
  claim if result and @animals.last() is some(dealt) {
    chosen = (old @tracks)[dealt.track]
    is_earliest(chosen, old @tracks, @now)
      and is_just_dealt(dealt, chosen, @now)
      and @tracks[dealt.track] == Track { ..chosen, free_at: dealt.starts_at + headway_ticks }
      and every id in 0..most_tracks { id == dealt.track or @tracks[id] == (old @tracks)[id] }
  }

  // The animal is never so far ahead of any other that the paddock couldn't hold all between them.
  claim every other in @animals { @released - other.number < @capacity }
  claim @rejoined == old @rejoined and @capacity == old @capacity and @now == old @now

  if not @has_room() { return false }
  track = gate.choose(@tracks, @now) else return false
  starts_at = @tracks[track].next_start(@now)
  if starts_at > @now + longest_queue { return false }

  @tracks[track].free_at = starts_at + headway_ticks
  @released += 1
  @animals.push(Animal { number: @released, track, dealt_at: @now, starts_at })
  true
}

// ## The tracks

pub fn Procession.tick(edit self) {
  claim identical(self, Procession { ..old self, now: @now, animals: @animals })
  claim @now == old @now + 1
  claim every i in 0..@animals.size {
    has_run((old @animals)[i], @animals[i], @tracks[(old @animals)[i].track], @now)
  }

  // The paddock never waits for an animal that has covered its whole track, and no other gets in.
  claim every i, before in old @animals {
    @animals[i].is_in_paddock
      == (before.is_in_paddock or @animals[i].distance >= @tracks[before.track].length)
  }

  @now += 1
  for edit runner in @animals { runner.run(@tracks[runner.track], @now) }
}

// How many animals the open tracks could carry in a second, if order didn't matter.
pub fn Procession.promised_flow(self) -> Int {
  @tracks.count(track => track.is_open) * gate.flow_per_track
}

// A closed track stays in use until its last animal is home.
pub fn Procession.is_in_use(self, id: TrackId) -> Bool {
  claim if @tracks[id].is_open { result }
  claim if not @tracks[id].is_open {
    result == any runner in @animals { runner.track == id and not runner.is_in_paddock }
  }

  @tracks[id].is_open or @animals.any(runner => runner.track == id and not runner.is_in_paddock)
}

// Whether each track is as it was before, but for its queue.
pub spec fn Procession.has_tracks_of(self, before: Procession) -> Bool {
  every id in 0..most_tracks {
    @tracks[id] == Track { ..before.tracks[id], free_at: @tracks[id].free_at }
  }
}

// Whether this is just as it was before, except that one track has become `track`.
pub spec fn Procession.only_replaces(self, before: Procession, id: TrackId, track: Track) -> Bool {
  identical(self, Procession { ..before, tracks: @tracks })
    and @tracks[id] == track
    and every other in 0..most_tracks { other == id or @tracks[other] == before.tracks[other] }
}

// Returns false if the number is in use.
pub fn Procession.open_track(edit self, id: TrackId, pace: Pace, length: Length) -> Bool {
  claim result == not old @is_in_use(id)
  claim if result {
    @only_replaces(old self, id, Track { pace, length, is_open: true })
  } else {
    identical(self, old self)
  }

  if @is_in_use(id) { return false }
  @tracks[id] = Track { pace, length, is_open: true }
  true
}

pub fn Procession.close_track(edit self, id: TrackId) {
  claim @only_replaces(old self, id, Track { ..(old @tracks)[id], is_open: false })

  @tracks[id].is_open = false
}

// The track keeps its queue, so the starts that it has promised aren't promised again.
pub fn Procession.reopen_track(edit self, id: TrackId) {
  claim @only_replaces(old self, id, Track { ..(old @tracks)[id], is_open: true })

  @tracks[id].is_open = true
}

pub fn Procession.set_length(edit self, id: TrackId, length: Length) {
  claim @only_replaces(old self, id, Track { ..(old @tracks)[id], length })

  @tracks[id].length = length
}

pub fn Procession.set_pace(edit self, id: TrackId, pace: Pace) {
  claim @only_replaces(old self, id, Track { ..(old @tracks)[id], pace })

  @tracks[id].pace = pace
}

// Has an animal sleep for this many more ticks, if it's on a track. With 0, it wakes.
pub fn Procession.set_nap(edit self, number: Int, ticks: Size) {
  claim identical(self, Procession { ..old self, animals: @animals })
  claim every i in 0..@animals.size {
    before = (old @animals)[i]
    if before.number == number and before.starts_at < @now and not before.is_in_paddock {
      @animals[i] == Animal { ..before, wakes_at: @now + ticks }
    } else {
      @animals[i] == before
    }
  }

  if edit @animals.get(number - @rejoined - 1) is some(sleeper) and sleeper.is_on_track(@now) {
    sleeper.wakes_at = @now + ticks
  }
}

// ## The paddock

pub fn Procession.waiting(self) -> Int {
  claim result <= @capacity
  claim result == @animals.size - @animals.count(runner => not runner.is_in_paddock)

  @animals.count(runner => runner.is_in_paddock)
}

// How many could leave now, one after another. The animal behind them is the oldest straggler.
pub fn Procession.ready(self) -> Size {
  claim result <= @animals.size and every i in 0..result { @animals[i].is_in_paddock }
  claim result == @animals.size or not @animals[result].is_in_paddock

  @animals.find_where(runner => not runner.is_in_paddock) else @animals.size
}

// Lets out the next animal in the starting order, if it has reached the paddock.
pub fn Procession.let_out(edit self) -> Animal? {
  claim (result is not none)
    == (old @animals).any(runner => runner.number == old @rejoined + 1 and runner.is_in_paddock)
  claim if result is some(leaver) {
    leaver.number == old @rejoined + 1
      and @rejoined == leaver.number
      and leaver.is_in_paddock
      and [leaver] + @animals == old @animals
  } else {
    identical(self, old self)
  }

  claim identical(self, Procession { ..old self, animals: @animals, rejoined: @rejoined })

  if @animals.first()?.is_in_paddock != true { return none }
  @rejoined += 1
  @animals.remove(0)
}

// The paddock never takes back room that it has promised, so it may shrink less than it's asked to.
pub fn Procession.resize_paddock(edit self, wanted: Capacity) {
  claim @capacity == max(wanted, @released - @rejoined)
  claim identical(self, Procession { ..old self, capacity: @capacity })

  @capacity = max(wanted, @animals.size)
}
