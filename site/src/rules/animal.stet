// One animal, on its way from the gate to the paddock.
import ./gate { Speed, Track, TrackId }

pub type Percent = Int where 50 <= it <= 200

// An animal's own speed is this percentage of its track's, which is why the gate's predictions are
// never quite right.
pub table Species | quickness: Percent {
  horse           | 106
  elephant        | 88
  rabbit          | 116
  swan            | 96
  lion            | 110
  camel           | 92
  giraffe         | 100
}

// The procession repeats this troupe. Its size is a prime that's greater than the number of tracks,
// so every track gets all of it, however many are taking turns.
pub const troupe: [Species; 11] = [
  :horse, :rabbit, :swan, :horse, :lion, :elephant, :giraffe, :horse, :camel, :rabbit, :elephant,
]

pub fn species_of(number: Int) -> Species { troupe[number.floor_mod(troupe.size)] }

// It queues from `dealt_at` until `starts_at`, and has then covered `distance` of its track.
pub data Animal {
  number: Int,
  track: TrackId,
  dealt_at: Int,
  starts_at: Int,
  distance: Int = 0,
  wakes_at: Int = 0,
  is_in_paddock: Bool = false,
}

pub fn Animal.is_asleep(self, now: Int) -> Bool { now < @wakes_at }

pub fn Animal.is_on_track(self, now: Int) -> Bool { now > @starts_at and not @is_in_paddock }

fn stride(number: Int, speed: Speed) -> Int { speed * species_of(number).quickness / 100 }

// How many ticks this animal takes to cover a track, if it stays awake.
pub fn running_ticks(number: Int, track: Track) -> Int {
  (track.length - 1) / stride(number, track.pace.speed) + 1
}

// A track that changes length leaves each animal as far from the gate as it was. So a longer track
// opens a gap ahead of its first runner, who becomes the straggler, and a shorter one brings home
// any that are past its end, even from a nap.
pub fn Animal.run(edit self, track: Track, now: Int) {
  claim has_run(old self, self, track, now)

  if not @is_on_track(now) { return }
  if not @is_asleep(now) { @distance += stride(@number, track.pace.speed) }
  @is_in_paddock = @distance >= track.length
  if @is_in_paddock and @is_asleep(now) { @wakes_at = now }
}

// An animal that has started and is awake gains ground, at its own share of the track's pace. Awake
// or not, it's in the paddock just when it has covered the whole track, which ends a nap. Nothing
// else about any animal changes. This uses none of the methods above, so that a slip in one of them
// can't hide here.
pub spec fn has_run(before: Animal, after: Animal, track: Track, now: Int) -> Bool {
  if before.is_in_paddock or now <= before.starts_at { return after == before }
  if now < before.wakes_at {
    if before.distance < track.length { return after == before }
    return after == Animal { ..before, is_in_paddock: true, wakes_at: now }
  }

  after.distance > before.distance
    and after.distance - before.distance
      == track.pace.speed * species_of(before.number).quickness / 100
    and after == Animal {
      ..before,
      distance: after.distance,
      is_in_paddock: after.distance >= track.length,
    }
}

// `journey` is one animal at each tick since the gate dealt it to a track. If it keeps the track's
// pace and stays awake, and the track is left alone, it arrives at the very tick that was
// predicted.
pub proof fn prediction_comes_true(journey: [Animal], track: Track, dealt_at: Size) {
  require journey.size > 0 and species_of(journey[0].number).quickness == 100
  require track.predicted_arrival(dealt_at) returns _
  require is_just_dealt(journey[0], track, dealt_at)
  require every t in 1..journey.size { has_run(journey[t - 1], journey[t], track, dealt_at + t) }
  claim every t in 0..journey.size {
    journey[t].is_in_paddock == (dealt_at + t >= track.predicted_arrival(dealt_at))
  }

  // At the track's own pace, the gate's running time is the animal's.
  arrives_as_rehearsed(journey, track, dealt_at)
}

// Whatever its species, an animal that stays awake on a track that's left alone arrives just
// `running_ticks` after its start. That's why a rehearsal needn't move it.
pub proof fn arrives_as_rehearsed(journey: [Animal], track: Track, dealt_at: Size) {
  require journey.size > 0 and track.next_start(dealt_at) returns _
  require is_just_dealt(journey[0], track, dealt_at)
  require every t in 1..journey.size { has_run(journey[t - 1], journey[t], track, dealt_at + t) }
  claim every t in 0..journey.size {
    journey[t].is_in_paddock
      == (dealt_at + t >= journey[0].starts_at + running_ticks(journey[0].number, track))
  }

  prove every t in 0..journey.size {
    is_in_stride(journey[t], journey[0], track, dealt_at + t)
  } by {
    keeps_in_stride(journey, track, dealt_at, t)
  }
}

proof fn keeps_in_stride(journey: [Animal], track: Track, dealt_at: Size, ticks: Size) {
  require ticks < journey.size and is_in_stride(journey[0], journey[0], track, dealt_at)
  require every t in 1..journey.size { has_run(journey[t - 1], journey[t], track, dealt_at + t) }
  claim is_in_stride(journey[ticks], journey[0], track, dealt_at + ticks)

  if ticks > 0 { keeps_in_stride(journey, track, dealt_at, ticks - 1) }
}

spec fn is_in_stride(animal: Animal, dealt: Animal, track: Track, now: Int) -> Bool {
  covered = max(now - dealt.starts_at, 0) * stride(dealt.number, track.pace.speed)
  animal.number == dealt.number
    and animal.wakes_at == 0
    and animal.starts_at == dealt.starts_at
    and animal.is_in_paddock == (covered >= track.length)
    and (animal.is_in_paddock or animal.distance == covered)
}

pub spec fn is_just_dealt(animal: Animal, track: Track, now: Int) -> Bool {
  starts_at = track.next_start(now)
  animal == Animal { number: animal.number, track: animal.track, dealt_at: now, starts_at }
}
