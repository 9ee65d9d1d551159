fn open(pace: Pace, length: Length, free_at: Int = 0) -> Track {
  Track { pace, length, is_open: true, free_at }
}

test "a prediction is the wait for a track and then the run along it" {
  expect open(:trot, 1750).predicted_arrival(1000) == 1000 + 90 + 10
  expect open(:trot, 1751).predicted_arrival(1000) == 1000 + 90 + 11
  expect open(:trot, 1750, free_at: 1400).predicted_arrival(1000) == 1400 + 10
}

test "a fast track wins until it's too long, or its queue is" {
  slow = open(:walk, 13_500)
  expect choose([slow, open(:gallop, 20_000)], 0) == 1
  expect choose([slow, open(:gallop, 24_000)], 0) == 0
  expect choose([slow, open(:gallop, 20_000, free_at: 110)], 0) == 0
}

test "a tie goes to the first open track" {
  expect choose([Track {}, open(:walk, 1350), open(:gallop, 2350)], 0) == 1
}

test "there's no choice if no track is open" {
  expect choose([], 0) is none
  expect choose([Track {}, Track {}], 0) is none
}
