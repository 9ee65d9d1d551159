// While everyone waits for one animal, the rest of the fair dims and a beam finds that one.
import gpu
import graphics { RenderPass }
import shading { Quad, Rgba, Vec2, exp, fract, mix, saturate, smoothstep }
import ../grounds { Circle }
import ../paddock
import ../spotlight { Spotlight }
import ./stage { Stage, cream, ink, lamplight }

pub fn draw(edit pass: RenderPass, stage: Stage, lamp: Spotlight, fence: Circle) {
  (target, strength) = (lamp.place, lamp.strength)
  if strength == 0 { return }
  pass.fill_with_alpha(
    :premultiplied,
    fragment => light(stage.place_of(fragment), target, fence, stage) * strength,
  )
}

fn light(place: Vec2, target: Vec2, fence: Circle, stage: Stage) -> Rgba {
  pool_radius = spotlight.pool_radius(stage.camera)
  ray = target - paddock.exit
  reach = saturate((place - paddock.exit).dot(ray) / max(ray.length_squared(), 1))
  off_axis = (place - paddock.exit - ray * reach).length() / mix(4, pool_radius, reach)
  beam = smoothstep(1, 0.3, off_axis)
  gloom = 0.42 * smoothstep(0, 60, fence.distance_to(place))

  past_pool = (place - target).length() - pool_radius
  ripple = fract(stage.time * 0.7)
  rings =
    stage.line(past_pool - ripple * 45, 2) * (1 - ripple).powi(2) + exp(-past_pool.abs() / 7) * 0.5

  // The pool hides the straggler's neighbors, so that it stands out even in a crowd.
  pool = stage.cover(past_pool)
  glow = lamplight * (beam * mix(0.45, 0.1, reach) * (1 - pool * 0.8) + rings)
    + cream * stage.line(past_pool, 2.5)
  glow.with_alpha(max(gloom, pool * 0.9))
}

// These are smaller pools, with no light in them.
pub fn draw_rings(edit pass: RenderPass, stage: Stage, places: List<Vec2>) {
  radius = max(spotlight.pool_radius(stage.camera) * 0.62, 14)
  pass.draw_quads(
    gpu.Buffer.of(places),
    :alpha,
    place => Quad.square(stage.camera.turn(place), radius + 4),
    (fragment, place) => {
      past_edge = (stage.place_of(fragment) - place).length() - radius
      ink.mix(cream, stage.cover(-past_edge - 2)).with_alpha(stage.cover(past_edge))
    },
  )
}
