// The fairground: the procession, and everything that gives it a place on the ground. Adding,
// changing, closing and reopening its tracks are in trackwork.stet.
import shading { Vec2 }
import ./camera { Camera }
import ./layout { Layout }
import ./naps { Sandman }
import ./paddock { Paddock }
import ./parade { Parade }
import ./poses
import ./routes
import ./rules/animal { Animal }
import ./rules/gate { Length, Pace, Track, TrackId, most_tracks, ticks_per_second }
import ./rules/procession { Capacity, Procession }
import ./rules/record { Record }
import ./rules/scores { Lineup }
import ./spotlight { Spotlight }
import ./trail { Trail }

part trackwork

const usual_capacity = 3200

// The fair has been going for this many seconds when it's first seen.
const head_start = 32

// The rules count distance in whole steps, and this many of them make a unit of ground.
pub const steps_per_unit: F32 = 100

// After its route, a track goes on for this far across the green, to each animal's own place.
pub const home_stretch: F32 = 220

// The gate is a little quicker than all the tracks together, so it's never what holds them back.
const most_per_tick = most_tracks / gate.headway_ticks + 1

pub type World {
  pub readonly procession: Procession,
  pub readonly layout: Layout = Layout(),
  pub readonly paddock: Paddock = Paddock(),
  pub readonly parade: Parade = Parade(),
  pub readonly spotlight: Spotlight = Spotlight(),
  pub readonly record: Record = Record(),
  pub readonly wanted_capacity: Capacity = usual_capacity,
  pub camera: Camera = Camera(),
  sandman: Sandman = Sandman((head_start + 10) * ticks_per_second),
  last_release: Int = 0,
}
  // The tracks that are drawn are just those in use.
  claim every id in 0..most_tracks { @layout.on_ground.has(id) == @procession.is_in_use(id) }
  // The gate knows the length of each route, even one that's waiting to be reopened.
  claim every id, route in @layout.shapes { @procession.tracks[id].length == length_of(route) }
  // A closed track is remembered, and no open one is, so reopening never replaces a track.
  claim every id in @layout.closed { not @procession.tracks[id].is_open }
  claim every id in @layout.on_ground { @procession.tracks[id].is_open or @layout.closed.has(id) }
  // No animal is left with nothing to run on.
  claim every animal in @procession.animals {
    animal.is_in_paddock or @layout.on_ground.has(animal.track)
  }
  // The paddock is the size that was asked for, unless more than that are already out.
  claim @procession.capacity == max(@wanted_capacity, @procession.animals.size)
  claim @paddock.encloses(@procession)
  claim @parade.leads_up_to(@procession.rejoined)
  // The record has each of the last 120 whole seconds, and counts nobody who hasn't left.
  claim @procession.now >= 0 and @record.seconds.size == min(@procession.now / 60, 120)
  claim @record.counted <= @procession.rejoined
  claim if @procession.now % 60 == 0 { @record.counted == @procession.rejoined }

pub fn World.new() -> World {
  var world = World { procession: Procession(usual_capacity) }
  world.add_track(:trot, routes.bowed(-285, 26))
  world.add_track(:gallop, routes.bowed(-140, 30))
  world.add_track(:walk, routes.bowed(0, 32))
  world.add_track(:trot, routes.bowed(140, 30))
  world.add_track(:gallop, routes.bowed(285, 26))

  for _ in 0..head_start * ticks_per_second { world.step() }
  world
}

// This is the shaders' clock. An F32 gets coarse as it grows, so it starts again after 200 pi
// seconds, when the carousel has made a whole number of turns.
pub fn World.seconds(self) -> F32 { F32(@procession.now % 37_699) / ticks_per_second }

// The gate often pauses for a tick or two, and that doesn't count.
pub fn World.is_gate_holding(self) -> Bool {
  @procession.now - @last_release > ticks_per_second / 2
}

// The animal that the paddock has halted for.
pub fn World.straggler(self) -> Animal? {
  claim if result is some(animal) {
    @procession.animals.has(animal)
      and animal.number == @procession.rejoined + 1
      and not animal.is_in_paddock
  }

  oldest = try @procession.animals.first()
  if @paddock.is_halted() and not oldest.is_in_paddock { oldest } else { none }
}

fn World.straggler_place(self) -> Vec2? { poses.of_animal(try @straggler(), self).place }

// ## Tracks

fn length_of(route: Trail) -> Length {
  ((route.length + home_stretch) * steps_per_unit).to_int_clamped(low: 1)
}

pub fn World.route_of(self, id: TrackId) -> read Trail {
  proved require @layout.on_ground.has(id)

  @layout.route_of(id)
}

// What the scoreboard rehearses. The paddock is the size that was asked for, however many are out.
pub fn World.lineup(self) -> Lineup {
  claim result.capacity == @wanted_capacity
  claim every id, track in @procession.tracks {
    result.tracks[id] == if track.is_open { Track { ..track, free_at: 0 } } else { Track {} }
  }

  Lineup(@procession.tracks, @wanted_capacity)
}

// ## The paddock

pub fn World.resize_paddock(edit self, wanted: Capacity) {
  claim @wanted_capacity == wanted
  claim @procession.animals == old @procession.animals
  claim @procession.tracks == old @procession.tracks and identical(@layout, old @layout)

  @wanted_capacity = wanted
  @procession.resize_paddock(wanted)
}

// ## Animals

// Sends the animal at a place to sleep, or wakes it.
pub fn World.tap(edit self, place: Vec2) {
  claim @procession.tracks == old @procession.tracks and identical(@layout, old @layout)
  claim @procession.now == old @procession.now and @procession.capacity == old @procession.capacity
  claim @procession.animals.size == old @procession.animals.size
  claim every i, before in old @procession.animals {
    @procession.animals[i] == Animal { ..before, wakes_at: @procession.animals[i].wakes_at }
  }

  // A tap inside the straggler's ring never changes another animal. It always sends the straggler
  // to sleep or wakes it, once that has left the carousel.
  claim if old @straggler() is some(straggler) and old @spotlight.rings(place, @camera) {
    every i, before in old @procession.animals {
      (after, now) = (@procession.animals[i], @procession.now)
      if before.number == straggler.number and before.starts_at < now {
        after.is_asleep(now) != before.is_asleep(now)
      } else {
        after == before
      }
    }
  }

  animal = naps.tapped(self, place, spotlight.pool_radius(@camera)) else return
  @sandman.put_off()
  @procession.set_nap(
    animal.number,
    if animal.is_asleep(@procession.now) { 0 } else { naps.longest_nap },
  )
}

// ## Time

pub fn World.step(edit self) {
  claim @procession.now == old @procession.now + 1 and @procession.has_tracks_of(old @procession)
  claim @parade.follows(
    old @parade,
    numbers_up_to(@procession.rejoined, old @procession),
    @procession.now,
  )

  // Nobody is left on a track that they've covered.
  claim every animal in @procession.animals {
    animal.is_in_paddock or animal.distance < @procession.tracks[animal.track].length
  }

  // The gate deals as many as all the tracks could take in a tick, unless it has a reason to
  // refuse.
  claim (@procession.released - old @procession.released) * gate.headway_ticks >= most_tracks
    or not @procession.can_release()

  // It deals none beyond the size that was asked for, so a paddock that's too large only shrinks.
  claim @wanted_capacity == old @wanted_capacity
  claim @procession.released == old @procession.released or @procession.capacity == @wanted_capacity

  claim @record.follows(old @record, @procession)
  claim identical(@layout.shapes, old @layout.shapes)
    and identical(@layout.closed, old @layout.closed)

  @procession.tick()
  @layout.clear_away(@procession)
  leavers = @paddock.usher(edit @procession)
  prove leavers == numbers_up_to(@procession.rejoined, old @procession)
  @parade.step(leavers, @procession.now)
  prove every i, marcher in @parade.marchers.items() {
    marcher.number == @procession.rejoined - @parade.marchers.size + 1 + i
  } by {
    cases i < @parade.marchers.size - leavers.size
  }

  @procession.resize_paddock(@wanted_capacity)
  spec before_deals = @procession
  for tries in 0..most_per_tick {
    invariant @procession.released == before_deals.released + tries or not @procession.can_release()
    invariant @procession.has_tracks_of(before_deals)
    invariant every id in 0..most_tracks { @procession.is_in_use(id) == before_deals.is_in_use(id) }

    if @procession.release() { @last_release = @procession.now }
  }

  @record.step(@procession)
  target = @straggler_place()
  @spotlight.step(target, @procession.now)
  if target is none { @sandman.step(edit @procession) } else { @sandman.put_off() }
}

// The numbers of the animals that are out, as far as this one.
spec fn numbers_up_to(last: Int, out: Procession) -> [Int] {
  out.animals[..(last - out.rejoined).clamp(0, out.animals.size)].map(animal => animal.number)
}
