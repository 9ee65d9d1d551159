fn run_ticks(edit procession: Procession, ticks: Int) {
  for _ in 0..ticks { procession.tick() }
}

fn release_all(edit procession: Procession) {
  while procession.release() {}
}

fn let_all_out(edit procession: Procession) -> List<Int> {
  var numbers = List<Int>()
  while procession.let_out() is some(leaver) { numbers.push(leaver.number) }
  numbers
}

// A trot covers this in 100 ticks.
const usual_length = 14_000

fn with_one_track(capacity: Capacity) -> Procession {
  var procession = Procession.new(capacity)
  _ = procession.open_track(0, :trot, usual_length)
  procession
}

test "an animal that keeps its track's pace arrives just when the gate predicted" {
  var procession = with_one_track(10)
  for _ in 0..5 { expect procession.release() }
  predicted = procession.tracks[0].predicted_arrival(0)
  expect procession.release() and animal.species_of(6).quickness == 100

  run_ticks(edit procession, predicted - 1)
  expect not procession.animals[5].is_in_paddock
  procession.tick()
  expect procession.animals[5].is_in_paddock
}

test "each track starts its animals when the gate said that it would" {
  wanted: TrackId = each(0..most_tracks)
  var procession = Procession(3)
  for id in 0..most_tracks { _ = procession.open_track(id, :trot, usual_length) }
  procession.set_pace(wanted, :gallop)
  run_ticks(edit procession, 7)
  release_all(edit procession)

  expect procession.animals.all(runner => runner.track == wanted)
  expect procession.animals.map(runner => runner.starts_at) == [97, 99, 101]
  expect procession.tracks[wanted].predicted_arrival(7) == 103 + 70
}

test "the gate queues animals for a quick track until a slower one is as good" {
  var procession = with_one_track(8)
  _ = procession.open_track(1, :trot, usual_length + 6 * 140)
  release_all(edit procession)
  expect procession.animals.map(runner => Int(runner.track)) == [0, 0, 0, 0, 1, 0, 1, 0]
}

test "one sleeper holds up the paddock and then the gate, until it wakes" {
  var procession = with_one_track(5)
  release_all(edit procession)
  run_ticks(edit procession, 100)
  procession.set_nap(2, 10_000)
  run_ticks(edit procession, 200)
  expect procession.ready() == 1 and let_all_out(edit procession) == [1]

  release_all(edit procession)
  run_ticks(edit procession, 300)
  expect procession.released == 6 and procession.waiting() == 4
  expect let_all_out(edit procession) == []

  procession.set_nap(2, 0)
  run_ticks(edit procession, 100)
  expect let_all_out(edit procession) == [2, 3, 4, 5, 6]
}

test "the gate waits for a full queue, and doesn't use a track that would be later" {
  var procession = with_one_track(largest_paddock)
  _ = procession.open_track(1, :walk, 100 * usual_length)
  release_all(edit procession)
  expect procession.released == 256 and procession.animals.all(runner => runner.track == 0)
}

test "a closed track takes nobody new, and isn't replaced until its animals are home" {
  var procession = with_one_track(5)
  expect procession.release()
  procession.close_track(0)
  expect not procession.release()
  expect not procession.open_track(0, :walk, 1) and procession.open_track(1, :walk, 1)

  run_ticks(edit procession, 300)
  expect procession.open_track(0, :walk, 1)
  expect let_all_out(edit procession) == [1]
}

test "a closed track stays closed, whatever else is changed about it" {
  var procession = with_one_track(5)
  expect procession.release()
  procession.close_track(0)
  procession.set_length(0, 2 * usual_length)
  procession.set_pace(0, :gallop)
  expect procession.tracks[0] == Track { pace: :gallop, length: 28_000, free_at: 92 }
  expect not procession.release()
}

test "a reopened track's next animal queues behind those that it already had" {
  var procession = with_one_track(5)
  expect procession.release() and procession.release()
  procession.close_track(0)
  procession.reopen_track(0)
  expect procession.release()
  expect procession.animals.map(runner => runner.starts_at) == [90, 92, 94]
}

// No. 1 is a rabbit, which covers 162 steps of a trot in a tick.
fn with_sleeper_at_64_800() -> Procession {
  var procession = Procession(1)
  _ = procession.open_track(0, :trot, 100_000)
  expect procession.release()
  run_ticks(edit procession, 490)
  expect procession.animals[0].distance == 64_800
  procession.set_nap(1, 1200)
  procession
}

test "a sleeper at or past the end of a shortened track is in the paddock at the next tick, awake" {
  var procession = with_sleeper_at_64_800()
  procession.set_length(0, each(64_800, 1))
  procession.tick()
  expect procession.now == 491 and procession.animals[0].is_in_paddock
  expect not procession.animals[0].is_asleep(491)
  expect let_all_out(edit procession) == [1]
}

test "a sleeper that's one step short of the end sleeps on where it is" {
  var procession = with_sleeper_at_64_800()
  procession.set_length(0, 64_801)
  run_ticks(edit procession, 1199)
  expect procession.animals[0].distance == 64_800 and procession.animals[0].is_asleep(1689)
  expect let_all_out(edit procession) == []

  procession.tick()
  expect procession.now == 1690 and let_all_out(edit procession) == [1]
}

type Few = Int where 1 <= it <= 40

type Meddling =
  | deal(Few)
  | wait(Few)
  | open(TrackId, Pace, Few)
  | close(TrackId)
  | reopen(TrackId)
  | stretch(TrackId, Few)
  | hurry(TrackId, Pace)
  | lull(Few, Few)
  | resize(Few)

fn meddle(edit procession: Procession, meddling: Meddling) {
  match meddling {
    :deal(count) => for _ in 0..count { _ = procession.release() }
    :wait(time) => run_ticks(edit procession, time * 5)
    :open(id, pace, length) => _ = procession.open_track(id, pace, length * 1000)
    :close(id) => procession.close_track(id)
    :reopen(id) => procession.reopen_track(id)
    :stretch(id, length) => procession.set_length(id, length * 1000)
    :hurry(id, pace) => procession.set_pace(id, pace)
    :lull(place, time) => procession.set_nap(procession.rejoined + place, time * 5)
    :resize(capacity) => procession.resize_paddock(capacity)
  }
}

test "whatever is done to them, all the animals get out in the end, in order" (
  meddlings: List<Meddling>,
) {
  var procession = with_one_track(30), parade = List<Int>()
  for meddling in meddlings {
    meddle(edit procession, meddling)
    parade += let_all_out(edit procession)
  }

  run_ticks(edit procession, 1000)
  parade += let_all_out(edit procession)
  expect parade == List.filled_by(procession.released, i => i + 1)
}
