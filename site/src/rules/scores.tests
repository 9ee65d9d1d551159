import ./gate { Length, Pace }
import ./rehearsal { opening, tracks_of }

fn scores_of(courses: [(Pace, Length)], capacity: Capacity) -> Scores {
  Scores(Lineup(tracks_of(courses), capacity))
}

fn Scores.numbers(self) -> List<Int> { @rows.map(row => row.id + 1) }

fn Scores.delivered(self) -> List<Int> { @rows.map(row => row.delivered) }

fn Scores.taking_turns(self) -> List<Int> { @rows.map(row => row.taking_turns) }

fn Scores.never_chosen(self) -> List<Int> {
  @rows.filter(row => not row.is_chosen).map(row => row.id + 1)
}

test "with the usual paddock, each of the opening tracks adds all that it promises" {
  scores = scores_of(opening, 3200)
  expect scores.numbers() == [2, 5, 4, 1, 3]
  expect scores.rows.map(row => row.promised) == [30, 60, 90, 120, 150]
  expect scores.delivered() == [30, 60, 90, 120, 150]
  expect scores.taking_turns() == [30, 60, 90, 120, 150]
}

test "with a paddock of 1,200, two tracks add nothing" {
  scores = scores_of(opening, 1200)
  expect scores.delivered() == [30, 60, 76, 76, 76] and scores.never_chosen() == []
  expect scores.rows.map(row => row.gain) == [30, 30, 16, 0, 0]
  expect scores.taking_turns() == [30, 60, 75, 69, 63]
  expect scores.headline() == "5 tracks promise 150 a second, and deliver 76."
}

test "a closed track has no row, and no part in the others" {
  var tracks = tracks_of(opening)
  tracks[1].is_open = false
  scores = Scores(Lineup(tracks, 1200))
  expect scores.numbers() == [5, 4, 1, 3]
  expect scores.delivered() == [30, 60, 69, 69] and scores.taking_turns() == [30, 60, 68, 63]
}

test "with a paddock of 400, the slowest track is never chosen" {
  scores = scores_of(opening, 400)
  expect scores.delivered() == [30, 32, 32, 32, 32] and scores.never_chosen() == [3]
  expect scores.taking_turns() == [30, 31, 26, 24, 21]
}

test "a long sixth track adds nothing, and slows a gate that takes turns" {
  scores = scores_of(opening + [(:trot, 240_000)], 3200)
  expect scores.rows.last() == Row {
    id: 5,
    track: Track { pace: :trot, length: 240_000, is_open: true },
    promised: 180,
    delivered: 150,
    gain: 0,
    is_chosen: false,
    taking_turns: 94,
  }

  expect scores.headline() == "6 tracks promise 180 a second, and deliver 150."
}

test "of two tracks that tie, the lower number comes first" {
  scores = scores_of([(:trot, 140_000), (:gallop, 200_000)], 1000)
  expect scores.numbers() == [1, 2]
  expect scores.delivered() == [30, 49] and scores.taking_turns() == [30, 49]

  // These tie in ticks, though the second is shorter.
  expect scores_of([(:gallop, 200_000), (:gallop, 199_801)], 1000).numbers() == [1, 2]
}

test "one step more, and the ten-second queue lets taking turns win" {
  near = scores_of([(:gallop, 100_000), (:gallop, 202_200)], 4000)
  expect near.delivered() == [30, 60] and near.taking_turns() == [30, 60]
  expect near.never_chosen() == []

  far = scores_of([(:gallop, 100_000), (:gallop, 202_201)], 4000)
  expect far.delivered() == [30, 30] and far.taking_turns() == [30, 60]
  expect far.never_chosen() == [2]
}

test "the headline suits one track, and none" {
  expect scores_of(opening[..1], 3200).headline()
    == "1 track promises 30 a second, and delivers 30."
  expect scores_of([], 3200).headline() == "No track is open."
}
