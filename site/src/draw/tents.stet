// Striped roofs, seen from above: the gate's, and the big top where the parade ends.
import graphics { RenderPass }
import math { tau }
import shading { Rgb, Rgba, Vec2, black, direction, saturate, sin, smoothstep, vec2 }
import ../grounds { Circle }
import ./stage { Stage, cream, gold, lamplight, repeated }

const panels: F32 = 20

// `turn` is how far the roof has turned, in radians.
pub fn draw(edit pass: RenderPass, stage: Stage, tent: Circle, stripe: Rgb, turn: F32) {
  pass.draw_quads(
    stage.around(tent, 30),
    :premultiplied,
    quad => quad,
    (fragment, quad) => roof(
      fragment.position_2d() - quad.center,
      tent.radius,
      stripe,
      turn,
      stage,
    ),
  )
}

fn roof(offset: Vec2, radius: F32, stripe: Rgb, turn: F32, stage: Stage) -> Rgba {
  // The roof is seen a little from the front, so its peak is above its middle.
  height = saturate(1 - offset.length() / radius)
  from_peak = offset + vec2(0, height * radius * 0.42)
  angle = from_peak.y.atan2(from_peak.x)
  wave = sin((angle - turn) * panels / 2)
  past_hem = offset.length() - radius * (0.93 + wave.abs() * 0.07)

  light = 0.5 + direction(angle).dot(vec2(0.2, -0.14)) + wave.abs() * 0.12 + height * 0.2
  stripes = stripe.mix(cream, stage.cover(wave * from_peak.length() / panels * 2))
  past_eaves = offset.length() - radius * 0.84
  cloth = (stripes * light * (1 - stage.cover(-past_eaves) * 0.45))
    .mix(gold * 0.6, stage.line(past_eaves, 2))
    .mix(gold * (light + 0.3), stage.cover(from_peak.length() - 4 - radius * 0.07))
  shadow = black.with_alpha(smoothstep(radius * 0.14, -4, past_hem) * 0.6)

  to_bulb = vec2(repeated(angle - turn, tau / panels) * radius * 0.84, past_eaves).length()
  stage.with_bulb(shadow.mix(cloth.opaque(), stage.cover(past_hem)), to_bulb, lamplight, 1)
}
