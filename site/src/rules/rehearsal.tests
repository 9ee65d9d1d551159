import ./gate { Length, Pace }
import ./procession { Procession }

pub fn tracks_of(courses: [(Pace, Length)]) -> List<Track> {
  courses.map(((pace, length)) => Track { pace, length, is_open: true })
    + List.filled(most_tracks - courses.size, Track {})
}

pub const opening: List<(Pace, Length)> = [
  (:trot, 119_057), (:gallop, 107_149), (:walk, 103_249), (:trot, 107_293), (:gallop, 119_257),
]

test "the opening tracks, with a paddock of 1,200, let out 18,205, or 15,218 by taking turns" {
  tracks = tracks_of(opening)
  expect run(tracks, 1200, :predicting) == Outcome { counted: 18_205, chosen: [0, 1, 2, 3, 4] }
  expect run(tracks, 1200, :taking_turns).counted == 15_218
}

test "a figure is rounded, halves up" {
  flows = [0, 119, 120, 359, 360].map(counted => Outcome { counted, chosen: [] }.flow())
  expect flows == [0, 0, 1, 1, 2]
}

test "with no open track, nobody leaves" {
  expect run(tracks_of([]), 400, each(Dealing.all)) == Outcome { counted: 0, chosen: [] }
}

test "a track that takes minutes reads low" {
  // The first elephant takes 208 seconds, and each paddockful waits as long.
  expect run(tracks_of([(:walk, 1_200_000)]), 4000, :predicting).flow() < 20
}

data Runner { track: Int, starts_at: Int, stride: Int, covered: Int = 0 }

// A rehearsal as the README words it, with every animal moved at every tick.
fn plain_run(tracks: [Track], capacity: Int, dealing: Dealing) -> Outcome {
  open = List.filled_by(8, id => TrackId(id)).filter(id => tracks[id].is_open)
  var out = List<Runner>(), free_at = List.filled(8, 0), chosen = Set<TrackId>()
  var number = 1, counted = 0
  for now in 1..=21_600 {
    for edit runner in out {
      if now > runner.starts_at { runner.covered += runner.stride }
    }

    while out.first() is some(oldest) and oldest.covered >= tracks[oldest.track].length {
      out.remove(0)
      if now >= 7201 { counted += 1 }
    }

    while out.size < capacity and not open.is_empty() {
      id = match dealing {
        :taking_turns => open[(number - 1) % open.size]
        :predicting => open.min_by(
          id => (
            max(free_at[id], now + 90) + Int(tracks[id].length).ceil_div(tracks[id].pace.speed),
            id,
          )
        ) else panic("a track is open")
      }

      starts_at = max(free_at[id], now + 90)
      if starts_at - now > 600 { break }
      stride = tracks[id].pace.speed * animal.species_of(number).quickness / 100
      out.push(Runner { track: id, starts_at, stride })
      chosen.add(id)
      free_at[id] = starts_at + 2
      number += 1
    }
  }

  Outcome { counted, chosen: open.filter(id => chosen.has(id)) }
}

// The same with the real procession, whose tracks are all opened and then some closed.
fn real_count(tracks: [Track], capacity: Capacity) -> Int {
  var real = Procession(capacity), counted = 0
  for id, track in tracks { _ = real.open_track(id, track.pace, track.length) }
  for id, track in tracks {
    if not track.is_open { real.close_track(id) }
  }

  while real.now < 21_600 {
    real.tick()
    while real.let_out() is not none {
      if real.now > 7200 { counted += 1 }
    }

    while real.release() {}
  }

  counted
}

data Course { pace: Pace, thousands: u8, steps: u8, is_open: Bool }

test "a rehearsal agrees with one that moves every animal, and with the real procession" (
  courses: [Course; 8],
  capacity: Capacity,
) {
  set_time_limit(180s)
  tracks = courses.map(course => Track {
    pace: course.pace,
    length: Int(course.thousands) * 1000 + Int(course.steps) + 1,
    is_open: course.is_open,
  })

  for dealing in Dealing.all {
    expect run(tracks, capacity, dealing) == plain_run(tracks, capacity, dealing)
  }

  expect run(tracks, capacity, :predicting).counted == real_count(tracks, capacity)
}
