// A trial run of the procession, to measure what some tracks can deliver. Nobody naps and no track
// changes, so each animal's arrival is known when it's dealt, and none has to be moved.
import ./animal
import ./gate { Track, TrackId, headway_ticks, most_tracks, ticks_per_second }
import ./procession { Capacity, longest_queue }

// The count begins once the fair has had time to settle.
const settling_seconds = 120
const counted_seconds = 240

// The real gate predicts. Only a rehearsal's ever takes turns.
pub type Dealing = predicting | taking_turns

// `arrivals` has the tick at which each animal that's out reaches the paddock, oldest first.
type Rehearsal {
  tracks: List<Track>,
  capacity: Capacity,
  arrivals: Deque<Int> = Deque(),
  released: Int = 0,
  rejoined: Int = 0,
  now: Int = 0,
} where tracks.size == most_tracks
  // Neither gate loses an animal, or lets out more than the paddock could hold.
  claim @arrivals.size == @released - @rejoined and @arrivals.size <= @capacity

pub data Outcome { counted: Int, chosen: List<TrackId> }

// How many left in a second, with halves rounded up.
pub fn Outcome.flow(self) -> Int {
  claim if @counted >= 0 { result * 240 - 120 <= @counted < result * 240 + 120 }

  (@counted + counted_seconds / 2) / counted_seconds
}

// The tracks have no queues to begin with.
pub fn run(tracks: [Track], capacity: Capacity, dealing: Dealing) -> Outcome {
  require tracks.size == most_tracks and tracks.all(track => track.free_at == 0)

  var rehearsal = Rehearsal { tracks, capacity }
  turns = gate.open_ids(tracks)
  var uncounted = 0
  for tick in 1..=(settling_seconds + counted_seconds) * ticks_per_second {
    rehearsal.now = tick
    while rehearsal.let_out() {}
    while rehearsal.pick(dealing, turns) is some(id) and rehearsal.deal(id) {}
    if tick == settling_seconds * ticks_per_second { uncounted = rehearsal.rejoined }
  }

  Outcome {
    counted: rehearsal.rejoined - uncounted,
    chosen: turns.filter(id => rehearsal.tracks[id].free_at > 0),
  }
}

fn Rehearsal.let_out(edit self) -> Bool {
  arrival = @arrivals.first() else return false
  if arrival > @now { return false }
  @arrivals.pop_front()
  @rejoined += 1
  true
}

// The track for the next animal, if the paddock has room for it.
fn Rehearsal.pick(self, dealing: Dealing, turns: [TrackId]) -> TrackId? {
  if @arrivals.size >= @capacity or turns.is_empty() { return none }
  match dealing {
    :predicting => gate.choose(@tracks, @now)
    :taking_turns => turns[@released % turns.size]
  }
}

// Returns false if the track's queue is full.
fn Rehearsal.deal(edit self, id: TrackId) -> Bool {
  proved require @arrivals.size < @capacity

  starts_at = @tracks[id].next_start(@now)
  if starts_at > @now + longest_queue { return false }

  @tracks[id].free_at = starts_at + headway_ticks
  @released += 1
  @arrivals.push_back(starts_at + animal.running_ticks(@released, @tracks[id]))
  true
}
