// The world that the page shows, and all that the page can do to it.
import shading { Vec2, vec2 }
import extra/gestures { Motion }
import ../hand { Hand }
import ../ride { Ride }
import ../rules/gate { TrackId, ticks_per_second }
import ../rules/procession { Capacity }
import ../world { World }

pub var world = World()
pub var hand = Hand()
pub var ride = Ride.off
pub var is_paused = false
var pointers = gestures.Pointers.new()

// The camera moves by the same ticks as the animals, so that one that it follows doesn't judder.
pub fn advance(ticks: Int, window: Vec2) {
  seconds = F32(ticks) / ticks_per_second
  @world.camera.resize(window)
  @world.camera.take_in(@world.extent(), seconds)
  @ride.steer(edit @world, seconds)
  @hand.work(edit @world)

  if @is_paused { return }
  for _ in 0..ticks { @world.step() }
}

// ## Controls

pub fn toggle_pause() { @is_paused = not @is_paused }

pub fn toggle_ride() {
  @ride = if @ride is :following(_) { :pulling_back } else { Ride.begin(@world) }
}

pub fn start_over() {
  (@world, @hand, @ride, @is_paused) = (World(), Hand(), :off, false)
}

pub fn resize_paddock(capacity: Capacity) { @world.resize_paddock(capacity) }

pub fn change_pace(id: TrackId) { @world.change_pace(id) }

pub fn close_track(id: TrackId) { @world.close_track(id) }

// ## The pointer

fn pixel_of(event: PointerEvent) -> Vec2 { vec2(F32(event.x), F32(event.y)) }

// A second finger makes it a pinch, so the first lets go of whatever it had.
pub fn press(event: PointerEvent) {
  if event.button != 0 { return }
  @pointers.press(event)
  if @pointers.count() == 1 { @hand.press(pixel_of(event), @world) } else { @hand.drop() }
}

pub fn move(event: PointerEvent) {
  if @pointers.count() == 0 { @hand.move_to(pixel_of(event)) }
  motion = @pointers.move(event) else return
  if motion.pointer_count > 1 or @hand.is_moving_view() {
    move_view(motion)
  } else {
    @hand.move_to(pixel_of(event))
  }
}

pub fn leave() { @hand.move_to(none) }

pub fn lift(event: PointerEvent) {
  if @pointers.lift(event) { @world.tap(@world.camera.to_ground(pixel_of(event))) }
  @hand.lift(edit @world, :gallop)
}

pub fn cancel(event: PointerEvent) {
  @pointers.cancel(event)
  @hand.drop()
}

pub fn turn_wheel(event: PointerEvent) { move_view(gestures.wheel(event, always_zooms: true)) }

fn move_view(motion: Motion) {
  @ride = :off
  to = vec2(F32(motion.x), F32(motion.y))
  @world.camera.move(to - vec2(F32(motion.dx), F32(motion.dy)), to, F32(motion.scale))
}
