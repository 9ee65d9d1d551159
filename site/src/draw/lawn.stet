// The meadow at dusk, lit by the fair that stands on it.
import graphics { RenderPass }
import shading { Rgb, Vec2, exp, noise, sin, smoothstep, srgb, vec2 }
import ../grounds
import ./stage { Stage }

const far_grass = srgb(0x111a33)
const near_grass = srgb(0x17404a)
const lit_grass = srgb(0x4a5a28)

pub fn draw(edit pass: RenderPass, stage: Stage) {
  pass.fill(fragment => grass(stage.place_of(fragment), fragment.position_2d(), stage))
}

fn grass(place: Vec2, in_picture: Vec2, stage: Stage) -> Rgb {
  nearness = smoothstep(1.35, 0.25, (place / vec2(1150, 720)).length())
  mown_stripes = smoothstep(-0.15, 0.15, sin((place.x + place.y * 0.6) / 26)) * nearness
  blades = (noise(in_picture * vec2(0.9, 0.25)) - 0.5) * smoothstep(1.8, 0.3, stage.pixel)
  texture = 0.74 + noise(place / 130) * 0.3 + mown_stripes * 0.1 + blades * 0.35

  from_lamps = min(grounds.carousel.distance_to(place), grounds.green.distance_to(place) + 50)
  (far_grass.mix(near_grass, nearness) + lit_grass * exp(-max(from_lamps, 0) / 60)) * texture
}
