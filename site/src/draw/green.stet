// The round green, and on it the paddock: its sawdust, its fence of lamps, and a chalk line that
// shows how far it's allowed to swell.
import graphics { RenderPass }
import math { tau }
import shading { Rgb, Rgba, Vec2, black, exp, noise, sin, smoothstep, srgb, vec2 }
import ../grounds { Circle, green }
import ./stage { Stage, cream, gold, lamplight, repeated }

const turf = srgb(0x123c3c)
const stone = srgb(0x5c5878)
const sawdust = srgb(0x4e3330)

pub fn draw(edit pass: RenderPass, stage: Stage, fence: Circle, limit: Circle) {
  pass.draw_quads(
    stage.around(green, 40),
    :premultiplied,
    quad => quad,
    (fragment, _) => {
      place = stage.place_of(fragment)
      with_paddock(ground(place, limit, stage), place, fence, stage)
    },
  )
}

// Angles start from the side that's far from the exit, so that a pattern is the same on both sides.
fn angle_on(circle: Circle, place: Vec2) -> F32 {
  (place.x - circle.center.x).atan2(circle.center.y - place.y)
}

fn ground(place: Vec2, limit: Circle, stage: Stage) -> Rgba {
  past_edge = green.distance_to(place) - 10
  mown_rings = 0.8 + smoothstep(-0.2, 0.2, sin(past_edge / 9)) * 0.16 + noise(place / 40) * 0.15
  dashes = stage.cover(sin(angle_on(limit, place) * 60) * limit.radius / 60)
  joints = stage.line(repeated(angle_on(green, place), tau / 90) * green.radius, 1.2)
  surface = (turf * mown_rings)
    .mix(cream * 0.45, stage.line(limit.distance_to(place), 2) * dashes)
    .mix(stone * (1 - joints * 0.7), stage.cover(-past_edge - 8))
  black.with_alpha(smoothstep(14, -4, past_edge) * 0.6)
    .mix(surface.opaque(), stage.cover(past_edge))
}

fn with_paddock(under: Rgba, place: Vec2, fence: Circle, stage: Stage) -> Rgba {
  past_fence = fence.distance_to(place) - 3
  floor = sawdust * (0.8 + noise(place / 3) * 0.35)
  glow = lamplight * (exp(-past_fence.abs() / 12) * 0.14 * under.a)
  fenced = (under.mix(floor.opaque(), stage.cover(past_fence)) + glow.with_alpha(0)).mix(
    gold.opaque(),
    stage.line(past_fence, 3),
  )

  angle = angle_on(fence, place)
  to_lamp = vec2(repeated(angle, tau / 56) * fence.radius, past_fence).length()
  stage.with_bulb(fenced, to_lamp * 0.7, lamplight, 0.85 + 0.15 * sin(angle * 14 + stage.time * 4))
}
