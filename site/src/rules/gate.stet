// The tracks as the starting gate sees them, and how it chooses among them. Times are in ticks, and
// distances are in steps.

pub const ticks_per_second = 60
pub const most_tracks = 8

// An animal needs this long to get from the gate to the start of its track.
pub const boarding_ticks = 90

// Animals start along a track at least this far apart, so the others queue for it.
pub const headway_ticks = 2

// So a track could carry this many in a second, if order didn't matter.
pub const flow_per_track = ticks_per_second / headway_ticks

pub type TrackId = Int where 0 <= it < most_tracks
pub type Length = Int where it >= 1
pub type Speed = Int where 100 <= it <= 1000

// A speed is in steps for each tick.
pub table Pace | speed: Speed | label: Str {
  walk         | 110          | "Walk"
  trot         | 140          | "Trot"
  gallop       | 200          | "Gallop"
}

// `free_at` is the first start that hasn't been promised to an animal in the track's queue.
pub data Track { pace: Pace = :trot, length: Length = 1, is_open: Bool = false, free_at: Int = 0 }

// When an animal that's dealt to this track now would start along it.
pub fn Track.next_start(self, now: Int) -> Int {
  claim result >= @free_at and result >= now + boarding_ticks
  claim result == @free_at or result == now + boarding_ticks

  max(@free_at, now + boarding_ticks)
}

// The fewest ticks that cover the track at its own pace.
pub fn Track.running_ticks(self) -> Int { (@length - 1) / @pace.speed + 1 }

// The gate knows a track's queue, length and pace. It doesn't know how quick each animal is, which
// will fall asleep, or which track is about to be dragged.
pub fn Track.predicted_arrival(self, now: Int) -> Int {
  spec run = result - @next_start(now)
  claim (run - 1) * @pace.speed < @length <= run * @pace.speed

  @next_start(now) + @running_ticks()
}

// The open tracks, by number.
pub fn open_ids(tracks: [Track]) -> List<TrackId> {
  require tracks.size <= most_tracks

  var ids = List<TrackId>()
  for id, track in tracks {
    if track.is_open { ids.push(id) }
  }

  ids
}

// The open track with the earliest predicted arrival. A tie goes to the first of them.
pub fn choose(tracks: [Track], now: Int) -> TrackId? {
  require tracks.size <= most_tracks
  claim (result is none) == tracks.all(track => not track.is_open)
  claim if result is some(chosen) {
    chosen < tracks.size and is_earliest(tracks[chosen], tracks, now)
  }

  claim if result is some(chosen) {
    every id in 0..chosen { not is_earliest(tracks[id], tracks, now) }
  }

  var best: TrackId? = none
  for id, track in tracks {
    if not track.is_open { continue }
    if best is some(rival)
        and tracks[rival].predicted_arrival(now) <= track.predicted_arrival(now) {
      continue
    }

    best = id
  }

  best
}

pub spec fn is_earliest(chosen: Track, tracks: [Track], now: Int) -> Bool {
  chosen.is_open and every other in tracks {
    if other.is_open {
      chosen.predicted_arrival(now) <= other.predicted_arrival(now)
    }
  }
}
