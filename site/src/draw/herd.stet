// Draws the animals, as upright figures that rise and fall on their poles.
import gpu
import graphics { RenderPass, Texture }
import shading { Camera2d, Quad, Rgb, Vec2, sin, vec2 }
import ../coats
import ../poses { Pose }
import ../rules/animal { species_of }
import ../rules/gate { most_tracks }
import ../world { World }
import ./atlas
import ./numerals
import ./stage { Stage }

pub const animal_size: F32 = 21

// The animals' numbers can be read once a unit of ground takes this many pixels.
const legible_scale: F32 = 3

// One cell of the atlas, at a place in the picture. A negative width mirrors it.
pub data Figure { center: Vec2, size: Vec2, cell: Vec2, coat: Rgb }

// The animals in the groups that are drawn together. Each route has its own, so that one route can
// be a bridge over another.
pub data Herd { on_avenue: List<Pose>, on_routes: List<List<Pose>>, at_either_end: List<Pose> = [] }

pub fn Herd.of(world: World) -> Herd {
  var herd = Herd {
    on_avenue: world.parade.marchers.map(
      marcher => poses.of_marcher(marcher, world.procession.now)
    ),
    on_routes: List.filled(most_tracks, []),
  }

  for animal in world.procession.animals {
    pose = poses.of_animal(animal, world)
    if pose.footing == :route {
      herd.on_routes[animal.track].push(pose)
    } else {
      herd.at_either_end.push(pose)
    }
  }

  herd
}

pub fn draw(
  edit pass: RenderPass,
  stage: Stage,
  carved: Texture,
  group: [Pose],
  size: F32 = animal_size,
) {
  var seen = group.filter(pose => is_in_sight(stage.camera.turn(pose.place), size, pass.camera))
  seen.sort_by(pose => stage.camera.turn(pose.place).y)

  shows_numbers = stage.camera.scale() > legible_scale
  var figures = List<Figure>()
  for pose in seen {
    figure = figure_of(pose, size, stage)
    figures.push(figure)
    if shows_numbers { figures += number_on(figure, pose.number) }
  }

  pass.draw_quads(
    gpu.Buffer.of(figures),
    :premultiplied,
    figure => Quad.rectangle(figure.center, figure.size, 0),
    (fragment, figure) => {
      texel = fragment.sample_with_bias(carved, atlas.uv_in(figure.cell, fragment.uv), -0.5)
      atlas.painted(texel, figure.coat)
    },
  )
}

fn is_in_sight(point: Vec2, margin: F32, picture: Camera2d) -> Bool {
  inside = point - picture.top_left
  -margin < inside.x < picture.size.x + margin and -margin < inside.y < picture.size.y + margin
}

fn figure_of(pose: Pose, size: F32, stage: Stage) -> Figure {
  // Neighbors in the order are nearly in step, so a wave runs through a crowd that's waiting.
  own_beat = F32(pose.number % 377)
  leap = own_beat * 0.37 + (if pose.is_running { stage.time * 1.8 } else { 0 })
  rise = if pose.is_running { sin(leap * 6.283) } else { sin(stage.time * 3 - own_beat / 60) }
  facing: F32 = if stage.camera.turn(pose.heading).x < 0 { -1 } else { 1 }
  Figure {
    center: stage.camera.turn(pose.place) - vec2(0, 3 + size * rise * 0.04),
    size: vec2(facing, 1) * size,
    cell: atlas.cell_of(
      species_of(pose.number),
      (leap * atlas.strides).to_int_clamped() % atlas.strides,
    ),
    coat: coats.color_of(pose.number),
  }
}

// An animal wears its number on its flank.
fn number_on(wearer: Figure, number: Int) -> List<Figure> {
  (digits, height) = (numerals.digits_of(number), wearer.size.y * 0.13)
  List.filled_by(digits.size, i => Figure {
    center: wearer.center + vec2((F32(i) - F32(digits.size - 1) / 2) * 0.52, 1) * height,
    size: vec2(height, height),
    cell: atlas.cell_of_digit(digits[i]),
    coat: wearer.coat,
  })
}
