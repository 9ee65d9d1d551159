// The world that the page shows, and all that the page can do to it.
import browser
import shading { Vec2, vec2 }
import extra/gestures { Motion }
import ../rules/gate { TrackId }
import ../rules/procession { Capacity }
import ../visit { Visit }

var visit = Visit()

// Views read these, so that a move of the hand doesn't redraw those that only show the world.
pub live world = @visit.world
pub live hand = @visit.hand
pub live ride = @visit.ride
pub live is_paused = @visit.is_paused

var pointers = gestures.Pointers.new()

// The pixel that the keys point at, while they have the hand.
pub var crosshair: Vec2? = none

pub fn advance(ticks: Int, window: Vec2, page_width: F32) { @visit.advance(ticks, window, page_width) }

// ## Controls

pub fn toggle_pause() { @visit.is_paused = not @is_paused }

pub fn toggle_ride() { @visit.toggle_ride() }

pub fn start_over() { @visit = Visit() }

pub fn resize_paddock(capacity: Capacity) { @visit.world.resize_paddock(capacity) }

pub fn change_pace(id: TrackId) { @visit.world.change_pace(id) }

pub fn close_track(id: TrackId) { @visit.world.close_track(id) }

pub fn reopen_track() { @visit.reopen_track() }

// ## The pointer

fn pixel_of(event: PointerEvent) -> Vec2 { vec2(F32(event.x), F32(event.y)) }

pub fn press(event: PointerEvent) {
  if event.button != 0 { return }
  put_down(event)
  if @pointers.count() == 1 { @visit.press(pixel_of(event)) }
}

// A finger on a sign's button or a tooltip grips nothing, but it may be half of a pinch.
pub fn touch_over_fair(event: PointerEvent) {
  if event.touch {
    put_down(PointerEvent { ..event, x: event.client_x, y: event.client_y })
  }
}

// A second finger makes it a pinch, so the first lets go of whatever it had.
fn put_down(event: PointerEvent) {
  hide_crosshair()
  @pointers.press(event)
  @visit.hand.drop()
}

pub fn hover(event: PointerEvent) {
  if @crosshair is none and @pointers.count() == 0 { @visit.hand.move_to(pixel_of(event)) }
}

pub fn move(event: PointerEvent) {
  // The page may never hear a release, as when the browser's menu opens.
  if is_main_button_up(event) { cancel(event) }

  motion = @pointers.move(event) else return
  if motion.pointer_count > 1 or @hand.is_moving_view() {
    move_view(motion)
  } else if @hand.is_pressing() {
    @visit.drag_to(pixel_of(event))
  }
}

// `buttons` has a bit for each button that's down, and the lowest is the main one's.
fn is_main_button_up(event: PointerEvent) -> Bool {
  not event.touch
    and browser.event_of(event.handle)?.as<MouseEvent>() is some(mouse)
    and mouse.buttons % 2 == 0
}

pub fn leave() {
  if @crosshair is none { @visit.hand.move_to(none) }
}

// Another finger may be lifted from a control while one is still down on the fair.
pub fn lift(event: PointerEvent) {
  is_tap = @pointers.lift(event)
  if is_tap and @hand.is_pressing() { @visit.tap(pixel_of(event)) }
  if @pointers.count() == 0 { @visit.lift() }
}

// This does nothing for a pointer that wasn't down on the fair.
pub fn cancel(event: PointerEvent) {
  were_down = @pointers.count()
  @pointers.cancel(event)
  if @pointers.count() < were_down { @visit.hand.drop() }
}

pub fn turn_wheel(event: PointerEvent) { move_view(gestures.wheel(event, always_zooms: true)) }

fn move_view(motion: Motion) {
  to = vec2(F32(motion.x), F32(motion.y))
  @visit.pan_and_zoom(to - vec2(F32(motion.dx), F32(motion.dy)), to, F32(motion.scale))
}

// ## The keys

// An arrow moves by a tenth of this many pixels, which is less than a track's width.
const key_frame = 200.0

pub fn press_key(event: KeyEvent) {
  if @pointers.count() > 0 or event.ctrl or event.alt or event.meta { return }
  if gestures.key(event, key_frame, key_frame) is some(motion) {
    move_crosshair(motion)
  } else if event.key is " " | "Enter" {
    if not event.repeat { press_at_crosshair(is_tap: event.key == "Enter") }
  } else {
    return
  }

  event.prevent_default()
}

// A click gives the canvas the focus too, so this waits for the key that brought it.
pub fn lift_key(event: KeyEvent) {
  if event.key == "Tab" and @pointers.count() == 0 { point_keys_at(aim()) }
}

// A stroke that's under way is finished, so that it isn't lost.
pub fn hide_crosshair() {
  if @crosshair is none { return }
  @crosshair = none
  @visit.lift()
  @visit.hand.move_to(none)
}

fn aim() -> Vec2 { @crosshair else @world.camera.window / 2 }

fn point_keys_at(pixel: Vec2) {
  @crosshair = pixel.max(Vec2.zero()).min(@world.camera.window)
  @visit.drag_to(aim())
}

// The motion is that of a picture, so the crosshair goes the other way.
fn move_crosshair(motion: Motion) {
  from = aim()
  point_keys_at(from - vec2(F32(motion.dx), F32(motion.dy)))
  if motion.scale != 1.0 or @hand.is_moving_view() { @visit.pan_and_zoom(from, aim(), F32(motion.scale)) }
}

fn press_at_crosshair(is_tap: Bool) {
  point_keys_at(aim())
  if @hand.is_pressing() {
    @visit.lift()
  } else if is_tap {
    @visit.tap(aim())
  } else {
    @visit.press(aim())
  }
}
