// The searchlight that picks out the straggler, and the cheer that goes up when it gets home.
import shading { Vec2, mix }
import ./camera { Camera }
import ./paddock
import ./rules/gate { ticks_per_second }

const wait_worth_cheering = 3 * ticks_per_second

// `strength` goes from 0 to 1.
pub type Spotlight {
  pub readonly place: Vec2 = paddock.exit,
  pub readonly strength: F32 = 0,
  pub readonly cheered_at: Int? = none,
  ticks_lit: Int = 0,
}

pub fn Spotlight.new() -> Spotlight { Spotlight {} }

// The pool of light keeps its size in the window, unless an animal would then outgrow it.
pub fn pool_radius(camera: Camera) -> F32 { (38 / camera.scale()).clamp(16, 100) }

// Whether a place is inside the ring that's drawn around the pool.
pub fn Spotlight.rings(self, place: Vec2, camera: Camera) -> Bool {
  (place - @place).length() <= pool_radius(camera)
}

// The straggler has been carried off, perhaps during a pause, when no step would follow it.
pub fn Spotlight.jump_to(edit self, straggler: Vec2) { @place = straggler }

pub fn Spotlight.step(edit self, straggler: Vec2?, now: Int) {
  if straggler is some(place) {
    @place = @place.mix(place, 0.25)
    @strength = mix(@strength, 1, 0.06)
    @ticks_lit += 1
  } else {
    if @ticks_lit >= wait_worth_cheering { @cheered_at = now }
    @strength = max(@strength - 0.03, 0)
    @ticks_lit = 0
  }
}
