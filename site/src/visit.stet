// Someone's visit to the fair: the world, and what they're doing to it. It needs no browser, so
// tests can run the very frames that the page does.
import shading { Vec2 }
import ./hand { Hand }
import ./ride { Ride }
import ./rules/gate { Pace, ticks_per_second }
import ./world { World }

// A track that's drawn starts at this pace.
const new_pace = Pace.gallop

pub data Visit { world: World, hand: Hand = Hand(), ride: Ride = :off, is_paused: Bool = false }

pub fn Visit.new() -> Visit { Visit { world: World() } }

// One frame. The view moves first, so that the hand works on the ground that's then under it. It
// moves by the same ticks as the animals, so that one that it follows doesn't judder.
pub fn Visit.advance(edit self, ticks: Int, window: Vec2, page_width: F32) {
  seconds = F32(ticks) / ticks_per_second
  @world.camera.resize(window, page_width: page_width)
  @hand.take_in(edit @world, seconds)
  @ride.steer(edit @world, seconds)
  @hand.work(edit @world)

  if @is_paused { return }
  for _ in 0..ticks { @world.step() }
}

// ## Pressing

pub fn Visit.press(edit self, pixel: Vec2) { @hand.press(pixel, @world) }

pub fn Visit.lift(edit self) { @hand.lift(edit @world, new_pace) }

pub fn Visit.tap(edit self, pixel: Vec2) { @world.tap(@world.camera.to_ground(pixel)) }

pub fn Visit.reopen_track(edit self) { @hand.reopen_track(edit @world) }

// ## Who has the view
//
// A ride steers the view, so it can't go on beside a drag, a pan or a zoom. Whichever comes later
// wins. One that ends a ride ends its pulling back too, and leaves the view as close as it is.

pub fn Visit.toggle_ride(edit self) {
  if @ride is :following(_) {
    @ride = :pulling_back
  } else {
    @hand.drop_track()
    @ride = Ride.begin(@world)
  }
}

// Takes the hand to a pixel, along with anything that it holds.
pub fn Visit.drag_to(edit self, pixel: Vec2) {
  @hand.move_to(pixel)
  if @hand.is_dragging_track() { @ride = :off }
}

pub fn Visit.pan_and_zoom(edit self, from: Vec2, to: Vec2, factor: F32) {
  @ride = :off
  @world.camera.move(from, to, factor)
}
