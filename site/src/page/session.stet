// The visit that the page shows, and what the controls do to it. Its parts turn the pointer's and
// the keys' events into the visit's own terms.
import browser
import shading { Vec2, vec2 }
import extra/gestures { Motion }
import ../crosshair { Crosshair }
import ../rules/gate { TrackId }
import ../rules/procession { Capacity }
import ../visit { Visit }

part pointer, keys

var visit = Visit()
pub var crosshair = Crosshair()

// Views read these, so that a move of the hand doesn't redraw those that only show the world.
pub live world = @visit.world
pub live hand = @visit.hand
pub live ride = @visit.ride
pub live is_paused = @visit.is_paused

pub fn advance(ticks: Int, window: Vec2, page_width: F32) {
  @visit.advance(ticks, window, page_width)
}

pub fn toggle_pause() { @visit.is_paused = not @is_paused }

pub fn toggle_ride() { @visit.toggle_ride() }

pub fn start_over() { @visit = Visit() }

pub fn resize_paddock(capacity: Capacity) { @visit.world.resize_paddock(capacity) }

pub fn change_pace(id: TrackId) { @visit.world.change_pace(id) }

pub fn close_track(id: TrackId) { @visit.world.close_track(id) }

pub fn reopen_track() { @visit.reopen_track() }
