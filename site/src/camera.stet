// Which part of the ground the window shows.
import shading { Camera2d, Vec2, exp, vec2 }
import ./bars
import ./grounds { Area }

const greatest_zoom: F32 = 14
const close_scale: F32 = 4

// `window` is in CSS pixels. At a `zoom` of 1 it shows all of `framed`. Closer in, its middle is
// `offset` from the middle of that. The page is wider than the window while the scoreboard is open.
pub type Camera {
  pub readonly window: Vec2 = vec2(1280, 800),
  pub readonly page_width: F32 = 1280,
  pub readonly framed: Area = grounds.fairground,
  zoom: F32 = 1,
  offset: Vec2 = Vec2.zero(),
}

pub fn Camera.new() -> Camera { Camera {} }

pub fn Camera.resize(edit self, window: Vec2, page_width: F32 = 0) {
  @window = window.max(vec2(1, 1))
  @page_width = max(page_width, @window.x)
}

// Eases toward showing all of an area.
pub fn Camera.take_in(edit self, area: Area, seconds: F32) {
  ease = easing(3, seconds)
  @framed = Area { low: @framed.low.mix(area.low, ease), high: @framed.high.mix(area.high, ease) }
  @settle_on(Camera { ..self, framed: area })
}

// Zooms by a factor, and brings the ground that was under one pixel to another.
pub fn Camera.move(edit self, from: Vec2, to: Vec2, factor: F32) {
  held = @to_ground(from)

  // However small the fair is drawn, it can be brought as close as a ride brings it.
  limit = max(greatest_zoom, @zoom * close_scale / @scale())
  @zoom = (@zoom * factor).clamp(1, limit)
  slack = @framed.size() / 2 * min(@zoom - 1, 1)
  @offset = (@offset + held - @to_ground(to)).max(-slack).min(slack)
}

pub fn Camera.close_in(edit self, place: Vec2, seconds: F32) {
  @zoom *= (close_scale / @scale()).pow(easing(2, seconds))
  @offset = @offset.mix(place - @framed.center(), easing(7, seconds))
}

pub fn Camera.pull_back(edit self, seconds: F32) {
  @zoom = @zoom.pow(1 - easing(3, seconds))
  @offset *= 1 - easing(2, seconds)
  @settle_on(Camera { ..self, zoom: 1, offset: Vec2.zero() })
}

// Easing never quite arrives, and a crowded sign can jump for a movement that's too small to see.
// So the last half pixel is taken at once.
fn Camera.settle_on(edit self, goal: Camera) {
  corners = [@framed.low, @framed.high]
  if corners.all(corner => (@to_window(corner) - goal.to_window(corner)).length() < 0.5) {
    self = goal
  }
}

// How much of the way to go in this time.
fn easing(rate: F32, seconds: F32) -> F32 { 1 - exp(-rate * seconds) }

pub fn Camera.is_close(self) -> Bool { @zoom > 1.5 }

// On a tall page the procession runs down instead of across, so x and y trade places. This takes
// a place or a direction from the ground to the picture, and also back again.
pub fn Camera.turn(self, v: Vec2) -> Vec2 {
  if @window.y > @page_width { vec2(v.y, v.x) } else { v }
}

// How many pixels a unit of ground takes.
pub fn Camera.scale(self) -> F32 {
  room = @window - vec2(0, bars.taken_from_fair(@window))
  fit = room / @turn(@framed.size())
  min(fit.x, fit.y) * @zoom
}

pub fn Camera.picture(self) -> Camera2d {
  size = @window / @scale()
  Camera2d { top_left: @turn(@framed.center() + @offset) - size / 2, size }
}

pub fn Camera.to_window(self, place: Vec2) -> Vec2 {
  (@turn(place) - @picture().top_left) * @scale()
}

pub fn Camera.to_ground(self, pixel: Vec2) -> Vec2 { @turn(@picture().top_left + pixel / @scale()) }
