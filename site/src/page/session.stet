// The world that the page shows, and all that the page can do to it.
import shading { Vec2, vec2 }
import ../hand { Hand }
import ../rules/gate { ticks_per_second }
import ../world { World }

pub var world = World()
pub var hand = Hand()

// Starting between two ticks keeps a frame's jitter from making some frames take two and some none.
var unspent_ticks = 0.5

// Moves everything on by the time that one frame took.
pub fn advance(seconds: F64, window: Vec2) {
  @world.camera.resize(window)
  @world.camera.take_in(@world.extent(), F32(seconds))
  @hand.work(edit @world)

  @unspent_ticks += seconds * F64(ticks_per_second)
  while @unspent_ticks >= 1.0 {
    @world.step()
    @unspent_ticks -= 1.0
  }
}

// ## The pointer

fn pixel_of(event: PointerEvent) -> Vec2 { vec2(F32(event.x), F32(event.y)) }

pub fn press(event: PointerEvent) {
  if event.button == 0 { @hand.press(pixel_of(event), @world) }
}

pub fn move(event: PointerEvent) { @hand.move_to(pixel_of(event)) }

pub fn leave() { @hand.move_to(none) }

pub fn lift() { @hand.lift(edit @world, :gallop) }

pub fn cancel() { @hand.drop() }
