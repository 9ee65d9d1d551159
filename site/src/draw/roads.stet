// A road is a ribbon of boards along a trail, with a string of bulbs down each side.
import gpu
import graphics { RenderPass }
import math { tau }
import shading { Rgb, Rgba, Vec2, black, cos, exp, floor, noise, smoothstep, srgb, vec2 }
import ../paddock
import ../parade
import ../routes
import ../rules/gate { Pace, Track, ticks_per_second }
import ../trail { Trail }
import ../world { steps_per_unit }
import ./stage { Stage, cream, repeated }

// A road's shadow reaches this far past its edge.
const verge: F32 = 13

// Light runs along the bulbs at `speed`, in units a second, and `power` dims them.
data Look { half_width: F32, boards: Rgb, trim: Rgb, speed: F32, power: F32 }

data Corner { place: Vec2, along: F32, aside: F32 }

table trim_of(pace: Pace) -> Rgb {
  :walk   => srgb(0x7cc4ff)
  :trot   => srgb(0xffc45e)
  :gallop => srgb(0xff7396)
}

pub fn draw_track(
  edit pass: RenderPass,
  stage: Stage,
  route: Trail,
  track: Track,
  is_touched: Bool,
) {
  look = Look {
    half_width: routes.half_width,
    boards: srgb(if is_touched { 0x463868 } else { 0x2a2142 }),
    trim: trim_of(track.pace),
    speed: F32(track.pace.speed * ticks_per_second) / steps_per_unit,
    power: if track.is_open { 1 } else { 0.08 },
  }

  draw(edit pass, stage, route, look)
}

pub fn draw_avenue(edit pass: RenderPass, stage: Stage) {
  look = Look {
    half_width: paddock.exit_half_width + 4,
    boards: srgb(0x3d1a33),
    trim: cream,
    speed: parade.speed,
    power: 1,
  }

  draw(edit pass, stage, parade.avenue, look)
}

pub fn draw_sketch(edit pass: RenderPass, stage: Stage, sketch: Trail) {
  draw(edit pass, stage, sketch, Look {
    half_width: 7,
    boards: cream * 0.7,
    trim: cream,
    speed: 200,
    power: 1,
  })
}

fn draw(edit pass: RenderPass, stage: Stage, trail: Trail, look: Look) {
  corners = gpu.Buffer.of(ribbon(trail, look.half_width + verge))
  picture = pass.camera
  pass.draw(
    :triangle_strip,
    corners.size,
    1,
    :premultiplied,
    (index, _) => {
      corner = corners.items()[index]
      (picture.project(stage.camera.turn(corner.place)), vec2(corner.along, corner.aside))
    },
    (_, on_road, _) => look.color_at(on_road.x, on_road.y.abs(), stage),
  )
}

fn ribbon(trail: Trail, reach: F32) -> List<Corner> {
  List.filled_by(trail.points.size * 2, i => {
    (along, aside) = (trail.distance_of(i / 2), if i % 2 == 0 { -reach } else { reach })
    Corner { place: trail.beside(along, aside), along, aside }
  })
}

fn Look.color_at(self, along: F32, aside: F32, stage: Stage) -> Rgba {
  past_edge = aside - @half_width

  // The boards are laid in chevrons, which point the way.
  chevron = along + aside * 0.6
  grain = 0.8
    + noise(vec2(floor(chevron / 14) * 3, 0)) * 0.4
    - stage.line(repeated(chevron, 14), 0.7) * 0.5
  deck = (@boards * grain + @trim * (exp(min(past_edge, 0) / 5) * 0.1 * @power)).mix(
    @trim * (0.08 + @power * 0.25),
    stage.cover(-past_edge - 2),
  )
  shadow = black.with_alpha(smoothstep(verge, -4, past_edge) * 0.7)
  road = shadow.mix(deck.opaque(), stage.cover(past_edge))

  to_bulb = vec2(repeated(along, 21), past_edge + 1).length()
  shine = @power * (0.3 + 0.7 * smoothstep(0.2, 1, cos((along - stage.time * @speed) / 126 * tau)))
  stage.with_bulb(road, to_bulb, @trim, shine)
}
