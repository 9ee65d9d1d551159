// Animals fall asleep on the way, when they're tapped or when things have gone smoothly for too
// long. One sleeper is enough to stop the whole procession.
import shading { Vec2, random }
import ./poses
import ./rules/animal { Animal }
import ./rules/gate { ticks_per_second }
import ./rules/procession { Procession }
import ./world { World }

pub const longest_nap = 20 * ticks_per_second
const calm_between_naps = 35 * ticks_per_second

// `ticks_left` counts down to the next nap that nobody asked for.
pub type Sandman { ticks_left: Int }

pub fn Sandman.new(first_nap_at: Int) -> Sandman { Sandman { ticks_left: first_nap_at } }

// Someone is playing, or there's a holdup already, so the next nap can wait.
pub fn Sandman.put_off(edit self) { @ticks_left = max(@ticks_left, calm_between_naps) }

pub fn Sandman.step(edit self, edit procession: Procession) {
  @ticks_left -= 1
  if @ticks_left > 0 { return }
  @put_off()

  tired = procession.animals.filter(animal => is_tired(animal, procession))
  luck = random(procession.now)
  sleeper = tired.get((luck * F32(tired.size)).to_int_clamped()) else return
  procession.set_nap(sleeper.number, (longest_nap * (0.6 + luck * 0.4)).to_int_clamped())
}

fn is_tired(animal: Animal, procession: Procession) -> Bool {
  percent_done = animal.distance * 100 / procession.tracks[animal.track].length
  animal.is_on_track(procession.now) and 45 <= percent_done <= 65
}

pub fn sleepers(procession: Procession) -> List<Animal> {
  procession.animals.filter(animal => animal.is_asleep(procession.now))
}

// The animal that a tap is meant for. In the straggler's ring, no other can be seen. Elsewhere a
// sleeper comes first, however many are running past it.
pub fn tapped(world: World, place: Vec2, reach: F32) -> Animal? {
  if world.straggler() is some(straggler) and world.spotlight.rings(place, world.camera) {
    return straggler
  }

  within_reach = world.procession.animals.filter(
    animal => animal.is_on_track(world.procession.now) and distance(animal, place, world) < reach
  )
  within_reach.min_by(
    animal => distance(animal, place, world)
      - (if animal.is_asleep(world.procession.now) { reach } else { 0 })
  )
}

fn distance(animal: Animal, place: Vec2, world: World) -> F32 {
  proved require world.procession.animals.has(animal)

  (poses.of_animal(animal, world).place - place).length()
}
