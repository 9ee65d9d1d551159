fn open(pace: Pace, length: Length, free_at: Int = 0) -> Track {
  Track { pace, length, is_open: true, free_at }
}

test "a prediction is the wait for a track and then the run along it" {
  expect open(:trot, 1400).predicted_arrival(1000) == 1000 + 90 + 10
  expect open(:trot, 1401).predicted_arrival(1000) == 1000 + 90 + 11
  expect open(:trot, 1400, free_at: 1300).predicted_arrival(1000) == 1300 + 10
}

test "a fast track wins until it's too long, or its queue is" {
  slow = open(:walk, 11_000)
  expect choose([slow, open(:gallop, 17_000)], 0) == 1
  expect choose([slow, open(:gallop, 20_500)], 0) == 0
  expect choose([slow, open(:gallop, 17_000, free_at: 110)], 0) == 0
}

test "a tie goes to the first open track" {
  expect choose([Track {}, open(:walk, 1100), open(:gallop, 2000)], 0) == 1
}

test "there's no choice if no track is open" {
  expect choose([], 0) is none
  expect choose([Track {}, Track {}], 0) is none
}
