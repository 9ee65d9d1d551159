// The animals' colors, which form one long gradient that comes round again and again.
import shading { Rgb, srgb }

// The gradient takes this many animals to get from one hue to the next.
const animals_per_hue = 320

data Hue { name: Text, color: Rgb }

const hues: List<Hue> = [
  Hue { name: "scarlet", color: srgb(0xff4053) },
  Hue { name: "tangerine", color: srgb(0xff8a2b) },
  Hue { name: "yellow", color: srgb(0xffdc3a) },
  Hue { name: "lime", color: srgb(0x94e83c) },
  Hue { name: "jade", color: srgb(0x1fdf94) },
  Hue { name: "turquoise", color: srgb(0x1ed2f0) },
  Hue { name: "blue", color: srgb(0x4088ff) },
  Hue { name: "violet", color: srgb(0x9466ff) },
  Hue { name: "mauve", color: srgb(0xdc58f5) },
  Hue { name: "pink", color: srgb(0xff4fa6) },
]

pub fn color_of(number: Int) -> Rgb {
  hue = number / animals_per_hue
  (from, to) = (hues[hue % hues.size], hues[(hue + 1) % hues.size])
  from.color.mix(to.color, F32(number % animals_per_hue) / animals_per_hue)
}

pub fn name_of(number: Int) -> Text {
  hues[(number + animals_per_hue / 2) / animals_per_hue % hues.size].name
}

expect name_of(159) == "scarlet" and name_of(160) == "tangerine" and name_of(3100) == "scarlet"

test "the gradient has no seam, even where it comes round" {
  for number in 1..7000 {
    change = color_of(number + 1) - color_of(number)
    expect 0 < change.r.abs() + change.g.abs() + change.b.abs() < 0.005
  }
}
