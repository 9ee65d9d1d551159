// The mouse, the fingers and the wheel.
part of session

var pointers = gestures.Pointers.new()

fn pixel_of(event: PointerEvent) -> Vec2 { vec2(F32(event.x), F32(event.y)) }

pub fn press_pointer(event: PointerEvent) {
  if event.button != 0 { return }
  put_down(event)
  if @pointers.count() == 1 { @visit.press(pixel_of(event)) }
}

// A finger on a sign's button or a tooltip grips nothing, but it may be half of a pinch.
pub fn touch_over_fair(event: PointerEvent) {
  if event.touch {
    put_down(PointerEvent { ..event, x: event.client_x, y: event.client_y })
  }
}

// A second finger makes it a pinch, so the first lets go of whatever it had.
fn put_down(event: PointerEvent) {
  hide_crosshair()
  @pointers.press(event)
  @visit.hand.drop()
}

pub fn hover(event: PointerEvent) {
  if @crosshair.pixel is none and @pointers.count() == 0 { @visit.hand.move_to(pixel_of(event)) }
}

pub fn leave() {
  if @crosshair.pixel is none { @visit.hand.move_to(none) }
}

pub fn drag_pointer(event: PointerEvent) {
  // The page may never hear a release, as when the browser's menu opens.
  if is_main_button_up(event) { cancel_pointer(event) }

  motion = @pointers.move(event) else return
  if motion.pointer_count > 1 or @hand.is_moving_view() {
    pan_and_zoom(motion)
  } else if @hand.is_pressing() {
    @visit.drag_to(pixel_of(event))
  }
}

// `buttons` has a bit for each button that's down, and the lowest is the main one's.
fn is_main_button_up(event: PointerEvent) -> Bool {
  not event.touch
    and browser.event_of(event.handle)?.as<MouseEvent>() is some(mouse)
    and mouse.buttons % 2 == 0
}

// Another finger may be lifted from a control while one is still down on the fair.
pub fn lift_pointer(event: PointerEvent) {
  is_tap = @pointers.lift(event)
  if is_tap and @hand.is_pressing() { @visit.tap(pixel_of(event)) }
  if @pointers.count() == 0 { @visit.lift() }
}

// This does nothing for a pointer that wasn't down on the fair.
pub fn cancel_pointer(event: PointerEvent) {
  were_down = @pointers.count()
  @pointers.cancel(event)
  if @pointers.count() < were_down { @visit.hand.drop() }
}

pub fn turn_wheel(event: PointerEvent) { pan_and_zoom(gestures.wheel(event, always_zooms: true)) }

fn pan_and_zoom(motion: Motion) {
  to = vec2(F32(motion.x), F32(motion.y))
  @visit.pan_and_zoom(to - vec2(F32(motion.dx), F32(motion.dy)), to, F32(motion.scale))
}
