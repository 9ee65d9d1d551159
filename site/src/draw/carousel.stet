// The carousel that the queues ride, and the starting gate at its hub.
import graphics { RenderPass }
import math { tau }
import shading { Rgb, Rgba, Vec2, black, cos, exp, sin, smoothstep, srgb, vec2 }
import ../grounds { carousel, gatehouse }
import ../poses { carousel_spin }
import ./stage { Stage, crimson, gold, lamplight, repeated }
import ./tents

const pale_boards = srgb(0x4a2a4c)
const dark_boards = srgb(0x301d3e)
const go_light = srgb(0x10c878)
const stop_light = srgb(0xff2a36)

// The gate's roof and the light that spills from under it are red while it's holding animals back.
fn signal(is_holding: Bool) -> Rgb {
  if is_holding { stop_light } else { go_light }
}

pub fn draw_gate(edit pass: RenderPass, stage: Stage, is_holding: Bool) {
  tents.draw(edit pass, stage, gatehouse, signal(is_holding), stage.time * carousel_spin)
}

pub fn draw_deck(edit pass: RenderPass, stage: Stage, is_holding: Bool) {
  pass.draw_quads(
    stage.around(carousel, 40),
    :premultiplied,
    quad => quad,
    (fragment, _) => deck(stage.place_of(fragment) - carousel.center, signal(is_holding), stage),
  )
}

fn deck(offset: Vec2, signal_color: Rgb, stage: Stage) -> Rgba {
  radius = offset.length()
  angle = offset.y.atan2(offset.x) - stage.time * carousel_spin
  (past_rim, past_gate) = (radius - carousel.radius - 4, radius - gatehouse.radius)

  wedges = pale_boards.mix(dark_boards, stage.cover(sin(angle * 12) * radius / 12))
  rings = stage.line(repeated(radius, 38), 1) * 0.12
  lit = wedges.mix(gold, rings)
    + lamplight * (exp(min(past_rim, 0) / 16) * 0.14)
    + signal_color * (exp(-max(past_gate, 0) / 14) * 0.55)
  surface = lit
    .mix(crimson * 0.45, stage.cover(-past_rim - 11))
    .mix(gold * 0.8, stage.line(past_rim + 11, 1.4) + stage.line(past_rim + 0.7, 1.4))
  platform = black.with_alpha(smoothstep(16, -4, past_rim) * 0.6)
    .mix(surface.opaque(), stage.cover(past_rim))

  to_bulb = vec2(repeated(angle, tau / 72) * radius, past_rim + 5.8).length()
  stage.with_bulb(platform, to_bulb, lamplight, 0.75 + 0.25 * cos(angle * 24 + stage.time * 5))
}
