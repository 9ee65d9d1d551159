// Confetti bursts from the paddock's exit when a long wait ends. It has no state, since its age
// alone says where each piece is.
import gpu
import graphics { RenderPass }
import math { tau }
import shading { Quad, Rgb, direction, exp, random, sin, smoothstep, sqrt, vec2 }
import ../coats
import ../paddock
import ./stage { Stage, cream }

const lifetime: F32 = 4
const piece_count = 500

data Piece { quad: Quad, color: Rgb }

// `age` is in seconds.
pub fn draw(edit pass: RenderPass, stage: Stage, age: F32) {
  if age > lifetime { return }
  pieces = gpu.Buffer.of(List.filled_by(piece_count, i => piece_at(i * 3, age, stage)))
  pass.draw_quads(pieces, :alpha, piece => piece.quad, (_, piece) => piece.color.opaque())
}

fn piece_at(seed: Int, age: F32, stage: Stage) -> Piece {
  throw = direction(random(seed) * tau) * (sqrt(random(seed + 1)) * 400) - vec2(0, 90)
  flutter = age * (5 + random(seed + 2) * 6) + F32(seed)
  center = stage.camera.turn(paddock.exit)
    + throw * (1 - exp(-age * 3))
    + vec2(sin(flutter / 2) * 6, age * 38)
  size = vec2(9, 6 * sin(flutter)) * smoothstep(lifetime, lifetime * random(seed + 2) * 0.9, age)
  Piece {
    quad: Quad.rectangle(center, size, flutter / 3),
    color: coats.color_of(seed * 97).mix(cream, 0.4),
  }
}
