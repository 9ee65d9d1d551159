// The world that the page shows, and all that the page can do to it.
import browser
import shading { Vec2, vec2 }
import extra/gestures { Motion }
import ../hand { Hand }
import ../ride { Ride }
import ../rules/gate { Pace, TrackId, ticks_per_second }
import ../rules/procession { Capacity }
import ../world { World }

// A track that's drawn starts at this pace.
const new_pace = Pace.gallop

pub var world = World()
pub var hand = Hand()
pub var ride = Ride.off
pub var is_paused = false
var pointers = gestures.Pointers.new()

// The pixel that the keys point at, while they have the hand.
pub var crosshair: Vec2? = none

// The camera moves by the same ticks as the animals, so that one that it follows doesn't judder.
pub fn advance(ticks: Int, window: Vec2, page_width: F32) {
  seconds = F32(ticks) / ticks_per_second
  @world.camera.resize(window, page_width: page_width)
  @hand.take_in(edit @world, seconds)
  @ride.steer(edit @world, seconds)
  @hand.work(edit @world)

  if @is_paused { return }
  for _ in 0..ticks { @world.step() }
}

// ## Controls

pub fn toggle_pause() { @is_paused = not @is_paused }

pub fn toggle_ride() {
  if @ride is :following(_) {
    @ride = :pulling_back
  } else {
    @hand.drop_track()
    @ride = Ride.begin(@world)
  }
}

pub fn start_over() {
  (@world, @hand, @ride, @is_paused) = (World(), Hand(), :off, false)
}

pub fn resize_paddock(capacity: Capacity) { @world.resize_paddock(capacity) }

pub fn change_pace(id: TrackId) { @world.change_pace(id) }

pub fn close_track(id: TrackId) { @world.close_track(id) }

pub fn reopen_track() { @hand.reopen_track(edit @world) }

// ## The pointer

fn pixel_of(event: PointerEvent) -> Vec2 { vec2(F32(event.x), F32(event.y)) }

pub fn press(event: PointerEvent) {
  if event.button != 0 { return }
  put_down(event)
  if @pointers.count() == 1 { @hand.press(pixel_of(event), @world) }
}

// A finger on a sign's button or a tooltip grips nothing, but it may be half of a pinch.
pub fn touch_over_fair(event: PointerEvent) {
  if event.touch {
    put_down(PointerEvent { ..event, x: event.client_x, y: event.client_y })
  }
}

// A second finger makes it a pinch, so the first lets go of whatever it had.
fn put_down(event: PointerEvent) {
  hide_crosshair()
  @pointers.press(event)
  @hand.drop()
}

pub fn hover(event: PointerEvent) {
  if @crosshair is none and @pointers.count() == 0 { @hand.move_to(pixel_of(event)) }
}

pub fn move(event: PointerEvent) {
  // The page may never hear a release, as when the browser's menu opens.
  if is_main_button_up(event) { cancel(event) }

  motion = @pointers.move(event) else return
  if motion.pointer_count > 1 or @hand.is_moving_view() {
    move_view(motion)
  } else if @hand.is_pressing() {
    move_hand(pixel_of(event))
  }
}

// `buttons` has a bit for each button that's down, and the lowest is the main one's.
fn is_main_button_up(event: PointerEvent) -> Bool {
  not event.touch
    and browser.event_of(event.handle)?.as<MouseEvent>() is some(mouse)
    and mouse.buttons % 2 == 0
}

// Dragging a track ends a ride or its pulling back, and leaves the view as close as it is.
fn move_hand(pixel: Vec2) {
  @hand.move_to(pixel)
  if @hand.is_dragging_track() { @ride = :off }
}

pub fn leave() {
  if @crosshair is none { @hand.move_to(none) }
}

// Another finger may be lifted from a control while one is still down on the fair.
pub fn lift(event: PointerEvent) {
  is_tap = @pointers.lift(event)
  if is_tap and @hand.is_pressing() { @world.tap(@world.camera.to_ground(pixel_of(event))) }
  if @pointers.count() == 0 { @hand.lift(edit @world, new_pace) }
}

// This does nothing for a pointer that wasn't down on the fair.
pub fn cancel(event: PointerEvent) {
  were_down = @pointers.count()
  @pointers.cancel(event)
  if @pointers.count() < were_down { @hand.drop() }
}

pub fn turn_wheel(event: PointerEvent) { move_view(gestures.wheel(event, always_zooms: true)) }

fn move_view(motion: Motion) {
  to = vec2(F32(motion.x), F32(motion.y))
  move_camera(to - vec2(F32(motion.dx), F32(motion.dy)), to, F32(motion.scale))
}

fn move_camera(from: Vec2, to: Vec2, factor: F32) {
  @ride = :off
  @world.camera.move(from, to, factor)
}

// ## The keys

// An arrow moves by a tenth of this many pixels, which is less than a track's width.
const key_frame = 200.0

pub fn press_key(event: KeyEvent) {
  if @pointers.count() > 0 or event.ctrl or event.alt or event.meta { return }
  if gestures.key(event, key_frame, key_frame) is some(motion) {
    move_crosshair(motion)
  } else if event.key is " " | "Enter" {
    if not event.repeat { press_at_crosshair(is_tap: event.key == "Enter") }
  } else {
    return
  }

  event.prevent_default()
}

// A click gives the canvas the focus too, so this waits for the key that brought it.
pub fn lift_key(event: KeyEvent) {
  if event.key == "Tab" and @pointers.count() == 0 { point_keys_at(aim()) }
}

// A stroke that's under way is finished, so that it isn't lost.
pub fn hide_crosshair() {
  if @crosshair is none { return }
  @crosshair = none
  @hand.lift(edit @world, new_pace)
  @hand.move_to(none)
}

fn aim() -> Vec2 { @crosshair else @world.camera.window / 2 }

fn point_keys_at(pixel: Vec2) {
  @crosshair = pixel.max(Vec2.zero()).min(@world.camera.window)
  move_hand(aim())
}

// The motion is that of a picture, so the crosshair goes the other way.
fn move_crosshair(motion: Motion) {
  from = aim()
  point_keys_at(from - vec2(F32(motion.dx), F32(motion.dy)))
  if motion.scale != 1.0 or @hand.is_moving_view() { move_camera(from, aim(), F32(motion.scale)) }
}

fn press_at_crosshair(is_tap: Bool) {
  point_keys_at(aim())
  if @hand.is_pressing() {
    @hand.lift(edit @world, new_pace)
  } else if is_tap {
    @world.tap(@world.camera.to_ground(aim()))
  } else {
    @hand.press(aim(), @world)
  }
}
