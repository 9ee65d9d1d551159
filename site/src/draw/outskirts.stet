// The woods around the fair, with lanterns in the trees and fireflies over the grass.
import gpu
import graphics { RenderPass }
import math { tau }
import shading { Quad, Rgba, Vec2, black, direction, noise, random, sin, smoothstep, srgb, vec2 }
import ../grounds
import ./stage { Stage, lamplight, repeated }

const shaded_leaves = srgb(0x0c1c30)
const near_leaves = srgb(0x23645c)
const far_leaves = srgb(0x252f5c)
const firefly_light = srgb(0xd8ff7a)

// `remoteness` goes from 0 at the edge of the clearing to 1 deep in the woods.
data Tree { place: Vec2, radius: F32, luck: F32, remoteness: F32 }

pub type Outskirts { trees: gpu.Buffer<Tree>, fireflies: gpu.Buffer<Vec2> }

pub fn Outskirts.new() -> Outskirts {
  Outskirts {
    trees: gpu.Buffer.of(
      List.filled_by(64 * 40, i => i).filter_map(tree_in).sorted_by(tree => tree.radius)
    ),
    fireflies: gpu.Buffer.of(
      List.filled_by(420, i => (random_vec2(i) - 0.5) * grounds.meadow.size())
    ),
  }
}

fn random_vec2(seed: Int) -> Vec2 { vec2(random(seed * 2), random(seed * 2 + 1)) }

// The woods are a grid of plots, 64 across. Trees grow in clumps, and more thickly farther out.
fn tree_in(plot: Int) -> Tree? {
  place = (vec2(F32(plot % 64 - 32), F32(plot / 64 - 20)) + random_vec2(plot)) * 76
  from_fair = ((place - vec2(0, 60)) / vec2(1010, 530)).map(x => x * x).length().sqrt()
  if from_fair < 1 or noise(place / 260) > from_fair * 0.22 + 0.36 { return none }

  luck = random(-plot)
  Tree { place, radius: 30 + luck * 30, luck, remoteness: smoothstep(1, 1.7, from_fair) }
}

pub fn Outskirts.draw(self, edit pass: RenderPass, stage: Stage) {
  pass.draw_quads(
    @trees,
    :premultiplied,
    tree => Quad.square(stage.camera.turn(tree.place), tree.radius * 1.3),
    (fragment, tree) => tree.color_at(stage.place_of(fragment) - tree.place, stage),
  )
  pass.draw_quads(
    @fireflies,
    :add,
    home => Quad.square(
      stage.camera.turn(home) + (home + vec2(0.31, 0.23) * stage.time).map(sin) * 45,
      8,
    ),
    (fragment, home) => {
      blink = smoothstep(0, 1, sin(stage.time * 1.1 + home.x))
      firefly_light.with_alpha(
        smoothstep(0.5, 0, (fragment.uv - 0.5).length()).powi(8) * blink * 0.7
      )
    },
  )
}

// A crown is three tiers of leaves, each smaller and paler than the last, that lean toward the
// fair's light.
fn Tree.color_at(self, offset: Vec2, stage: Stage) -> Rgba {
  lean = direction(stage.time * 0.8 + @luck * 40) * 0.015 - @place.normalize_or_zero() * 0.12
  leaves = near_leaves.mix(far_leaves, @remoteness) * (0.6 + @luck * 0.5)
  var color = black.with_alpha(smoothstep(1.3, 0.8, offset.length() / @radius) * 0.5)
  for tier in 0..3 {
    height = F32(tier)
    from_middle = offset - lean * (@radius * height)
    lobes = sin(from_middle.y.atan2(from_middle.x) * (5.5 - height) + @luck * 90).abs()
    past_edge = from_middle.length() - @radius * (0.9 - height * 0.27 + lobes * 0.1)
    color =
      color.mix(shaded_leaves.mix(leaves, 0.2 + height * 0.28).opaque(), stage.cover(past_edge))
  }

  if @remoteness > 0.3 or @luck < 0.6 { return color }
  angle = offset.y.atan2(offset.x) + @luck * 50
  to_lantern =
    vec2(repeated(angle, tau / 7) * @radius * 0.66, offset.length() - @radius * 0.66).length()
  stage.with_bulb(
    color,
    to_lantern * 1.2,
    lamplight,
    0.55 + 0.25 * sin(stage.time * 1.5 + angle * 2),
  )
}
