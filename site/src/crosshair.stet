// The keys stand in for a pointer. While they have the hand, a crosshair shows where it is.
import shading { Vec2 }
import ./visit { Visit }

pub type Crosshair { pub readonly pixel: Vec2? = none }

pub fn Crosshair.new() -> Crosshair { Crosshair {} }

// It first appears in the middle of the window.
fn Crosshair.aim(self, visit: Visit) -> Vec2 { @pixel else visit.world.camera.window / 2 }

fn Crosshair.point_at(edit self, edit visit: Visit, pixel: Vec2) {
  @pixel = pixel.max(Vec2.zero()).min(visit.world.camera.window)
  visit.drag_to(@aim(visit))
}

pub fn Crosshair.show(edit self, edit visit: Visit) { @point_at(edit visit, @aim(visit)) }

// A stroke that's under way is finished, so that it isn't lost.
pub fn Crosshair.hide(edit self, edit visit: Visit) {
  if @pixel is none { return }
  @pixel = none
  visit.lift()
  visit.hand.move_to(none)
}

// Moves it by so many pixels, and zooms about it by a factor.
pub fn Crosshair.nudge(edit self, edit visit: Visit, step: Vec2, factor: F32) {
  from = @aim(visit)
  @point_at(edit visit, from + step)
  if factor != 1 or visit.hand.is_moving_view() { visit.pan_and_zoom(from, @aim(visit), factor) }
}

// Taps or grips. Either just lets go, if the hand already has something.
pub fn Crosshair.press(edit self, edit visit: Visit, is_tap: Bool = false) {
  @show(edit visit)
  if visit.hand.is_pressing() {
    visit.lift()
  } else if is_tap {
    visit.tap(@aim(visit))
  } else {
    visit.press(@aim(visit))
  }
}
