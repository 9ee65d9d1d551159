// One texture that has every carving at every point of its stride. It's painted once, so that an
// animal costs one sample for each pixel, however intricate it is. Its red, green and blue aren't
// colors. They say how much of the coat, of gold and of cream to use.
import gpu
import graphics { Sampler, Texture }
import shading { Camera2d, Quad, Rgb, Rgba, Vec2, mix, rgb, saturate, transparent, vec2 }
import ../rules/animal { Species }
import ./carvings { Paint, Stroke }
import ./numerals { Digit }
import ./stage { cream, gold, ink }

pub const strides = 12

// There's a column for each stride, and a row for each species. The digits have a row below those.
const digits_row = 7
const rows = digits_row + 1
const cells = vec2(strides, rows)
const cell_units: F32 = 100
const cell_pixels = 192

data Dab { cell: Vec2, stroke: Stroke }

table amounts_of(paint: Paint) -> Rgb {
  :coat  => rgb(1, 0, 0)
  :dark  => rgb(0.4, 0, 0)
  :pale  => rgb(0.72, 0, 0.28)
  :gold  => rgb(0.1, 0.8, 0)
  :ivory => rgb(0.1, 0, 0.9)
  :ink   => rgb(0, 0, 0)
}

pub fn cell_of(species: Species, stride: Int) -> Vec2 { vec2(F32(stride), F32(Int(species))) }

pub fn cell_of_digit(digit: Digit) -> Vec2 { vec2(F32(digit), digits_row) }

pub fn uv_in(cell: Vec2, uv: Vec2) -> Vec2 { (cell + uv) / cells }

// Both the texel and the result are premultiplied.
pub fn painted(texel: Rgba, coat: Rgb) -> Rgba {
  (coat * texel.r + gold * texel.g + cream * texel.b + ink * texel.a).with_alpha(texel.a)
}

pub fn paint() -> Texture {
  graphics.create_texture_by_drawing(
    strides * cell_pixels,
    rows * cell_pixels,
    transparent,
    (edit pass) => {
      pass.camera = Camera2d { top_left: vec2(-0.5, -0.5) * cell_units, size: cells * cell_units }
      pass.draw_quads(
        gpu.Buffer.of(all_dabs()),
        :alpha,
        dab => dab.quad(),
        (fragment, dab) => dab.color_at(fragment.position_2d()),
      )
    },
    format: :rgba8,
    sampler: Sampler { repeats: false, srgb: false, most_mipmaps: 6 },
  )
}

fn all_dabs() -> List<Dab> {
  var dabs = List<Dab>()
  for species in Species.all {
    for stride in 0..strides {
      strokes = carvings.pole() + outlined(carvings.carve(species, F32(stride) / strides), 1.5)
      dabs += strokes.map(stroke => Dab { cell: cell_of(species, stride), stroke })
    }
  }

  for digit in 0..=9 {
    dabs += outlined(numerals.strokes_of(digit), 9)
      .map(stroke => Dab { cell: cell_of_digit(digit), stroke })
  }

  dabs
}

fn outlined(strokes: List<Stroke>, outline: F32) -> List<Stroke> {
  strokes.map(stroke => Stroke {
    ..stroke,
    paint: :ink,
    from_radius: stroke.from_radius + outline,
    to_radius: stroke.to_radius + outline,
  }) + strokes
}

fn Dab.quad(self) -> Quad {
  origin = @cell * cell_units
  Quad.stroke(
    origin + @stroke.from,
    origin + @stroke.to,
    max(@stroke.from_radius, @stroke.to_radius) + 1,
  )
}

fn Dab.color_at(self, in_atlas: Vec2) -> Rgba {
  point = in_atlas - @cell * cell_units
  span = @stroke.to - @stroke.from
  t = saturate((point - @stroke.from).dot(span) / max(span.length_squared(), 0.001))
  distance =
    (point - @stroke.from - span * t).length() - mix(@stroke.from_radius, @stroke.to_radius, t)
  light_from_above = 1 - saturate((point.y - 2) / 30) * 0.4
  (amounts_of(@stroke.paint) * light_from_above).with_alpha(
    saturate(0.5 - distance * cell_pixels / cell_units)
  )
}
