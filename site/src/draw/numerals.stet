// The digits that animals wear, drawn with the same strokes as the carvings.
import shading { Vec2, direction, vec2 }
import ./carvings { Stroke, limb }

pub type Digit = Int where 0 <= it <= 9

pub fn strokes_of(digit: Digit) -> List<Stroke> {
  limb(:ivory, line_of(digit).map(point => (point.x, point.y, F32(6))))
}

fn line_of(digit: Digit) -> List<Vec2> {
  match digit {
    0 => arc(-14, 180, 360) + arc(14, 0, 180) + [vec2(-15, -14)]
    1 => [vec2(-9, -20), vec2(3, -29), vec2(3, 29)]
    2 => arc(-14, 190, 395) + [vec2(-15, 29), vec2(15, 29)]
    3 => arc(-15, 205, 450) + arc(15, 270, 515)
    4 => [vec2(8, 29), vec2(8, -29), vec2(-17, 13), vec2(17, 13)]
    5 => arc(14, 510, 225) + [vec2(-9, -29), vec2(13, -29)]
    6 => arc(14, 560, 200) + [vec2(5, -29)]
    7 => [vec2(-15, -29), vec2(15, -29), vec2(-5, 29)]
    8 => arc(-15, 90, 450) + arc(15, 270, 630)
    9 => arc(-14, 380, 20) + [vec2(-5, 29)]
  }
}

// The angles are in degrees, clockwise from the right.
fn arc(center_y: F32, from: F32, to: F32) -> List<Vec2> {
  List.filled_by(
    13,
    i => vec2(0, center_y) + direction((from + (to - from) * F32(i) / 12).to_radians()) * 15,
  )
}

pub fn digits_of(number: Int) -> List<Digit> { "{number}".bytes.map(c => Digit(c - '0')) }

expect digits_of(20_479) == [2, 0, 4, 7, 9]
