// Draws the animals, as upright figures that rise and fall on their poles.
import gpu
import graphics { RenderPass, Texture }
import shading { Quad, Rgb, Vec2, sin, vec2 }
import ../coats
import ../poses { Pose }
import ../rules/animal { species_of }
import ../rules/gate { most_tracks }
import ../world { World }
import ./atlas
import ./stage { Stage }

pub const animal_size: F32 = 21

// One cell of the atlas, at a place in the picture. A negative width mirrors it.
pub data Figure { center: Vec2, size: Vec2, cell: Vec2, coat: Rgb }

// The animals in the groups that are drawn together. Each route has its own, so that one route can
// be a bridge over another.
pub data Herd { on_avenue: List<Pose>, on_routes: List<List<Pose>>, at_either_end: List<Pose> = [] }

pub fn Herd.of(world: World) -> Herd {
  var herd = Herd {
    on_avenue: world.parade.marchers.map(
      marcher => poses.of_marcher(marcher, world.procession.now)
    ),
    on_routes: List.filled(most_tracks, []),
  }

  for animal in world.procession.animals {
    pose = poses.of_animal(animal, world)
    if pose.footing == :route {
      herd.on_routes[animal.track].push(pose)
    } else {
      herd.at_either_end.push(pose)
    }
  }

  herd
}

pub fn draw(
  edit pass: RenderPass,
  stage: Stage,
  carved: Texture,
  group: [Pose],
  size: F32 = animal_size,
) {
  far_to_near = group.sorted_by(pose => stage.camera.turn(pose.place).y)
  figures = far_to_near.map(pose => figure_of(pose, size, stage))
  pass.draw_quads(
    gpu.Buffer.of(figures),
    :premultiplied,
    figure => Quad.rectangle(figure.center, figure.size, 0),
    (fragment, figure) => {
      texel = fragment.sample_with_bias(carved, atlas.uv_in(figure.cell, fragment.uv), -0.5)
      atlas.painted(texel, figure.coat)
    },
  )
}

fn figure_of(pose: Pose, size: F32, stage: Stage) -> Figure {
  // Neighbors in the order are nearly in step, so a wave runs through a crowd that's waiting.
  own_beat = F32(pose.number % 377)
  leap = own_beat * 0.37 + (if pose.is_running { stage.time * 1.8 } else { 0 })
  rise = if pose.is_running { sin(leap * 6.283) } else { sin(stage.time * 3 - own_beat / 60) }
  facing: F32 = if stage.camera.turn(pose.heading).x < 0 { -1 } else { 1 }
  Figure {
    center: stage.camera.turn(pose.place) - vec2(0, 3 + size * rise * 0.04),
    size: vec2(facing, 1) * size,
    cell: atlas.cell_of(
      species_of(pose.number),
      (leap * atlas.strides).to_int_clamped() % atlas.strides,
    ),
    coat: coats.color_of(pose.number),
  }
}
