// One animal, on its way from the gate to the paddock.
import ./gate { Speed, Track, TrackId }

pub type Percent = Int where 50 <= it <= 200

// An animal's own speed is this percentage of its track's, which is why the gate's predictions are
// never quite right.
pub table Species | quickness: Percent {
  horse           | 106
  elephant        | 88
  rabbit          | 116
  swan            | 96
  lion            | 110
  camel           | 92
  giraffe         | 100
}

// The procession repeats this troupe. Its size is a prime that's greater than the number of tracks,
// so every track gets all of it, however many are taking turns.
pub const troupe: [Species; 11] = [
  :horse, :rabbit, :swan, :horse, :lion, :elephant, :giraffe, :horse, :camel, :rabbit, :elephant,
]

pub fn species_of(number: Int) -> Species { troupe[number.floor_mod(troupe.size)] }

// It queues from `dealt_at` until `starts_at`, and has then covered `distance` of its track.
pub data Animal {
  number: Int,
  track: TrackId,
  dealt_at: Int,
  starts_at: Int,
  distance: Int = 0,
  wakes_at: Int = 0,
  is_in_paddock: Bool = false,
}

pub fn Animal.is_asleep(self, now: Int) -> Bool { now < @wakes_at }

pub fn Animal.is_on_track(self, now: Int) -> Bool { now > @starts_at and not @is_in_paddock }

fn Animal.stride(self, speed: Speed) -> Int { speed * species_of(@number).quickness / 100 }

// A track that changes length leaves each animal as far from the gate as it was. So a longer track
// opens a gap ahead of its first runner, who becomes the straggler.
pub fn Animal.run(edit self, track: Track, now: Int) {
  claim has_run(old self, self, track, now)

  if not @is_on_track(now) or @is_asleep(now) { return }
  @distance += @stride(track.pace.speed)
  @is_in_paddock = @distance >= track.length
}

// An animal that's awake on its track gains ground, and is in the paddock just when it has covered
// the whole track. Nothing else about any animal changes.
pub spec fn has_run(before: Animal, after: Animal, track: Track, now: Int) -> Bool {
  if not before.is_on_track(now) or before.is_asleep(now) { return after == before }

  after.distance > before.distance
    and after == Animal {
      ..before,
      distance: after.distance,
      is_in_paddock: after.distance >= track.length,
    }
}
