// What every shader knows about the frame that it's drawing, and the paints that they share.
import gpu
import graphics { Fragment }
import shading { Quad, Rgb, Rgba, Vec2, fract, saturate, smoothstep, srgb }
import ../camera { Camera }
import ../grounds { Circle }

pub const ink = srgb(0x120d24)
pub const cream = srgb(0xfff1d6)
pub const gold = srgb(0xf0b852)
pub const crimson = srgb(0xd2354f)
pub const lamplight = srgb(0xffc880)

// `pixel` is how much ground one of the screen's pixels covers, and `time` is in seconds.
pub data Stage { camera: Camera, pixel: F32, time: F32 }

pub fn Stage.place_of(self, fragment: Fragment) -> Vec2 { @camera.turn(fragment.position_2d()) }

// How much of a pixel a shape covers, given how far outside the shape the pixel is.
pub fn Stage.cover(self, distance: F32) -> F32 { saturate(0.5 - distance / @pixel) }

// The same for a line, given the distance from its middle.
pub fn Stage.line(self, distance: F32, width: F32) -> F32 {
  @cover(distance.abs() - max(width, @pixel) / 2) * min(width / @pixel, 1)
}

// Puts a light bulb and its halo over a premultiplied color, given the distance from its middle.
pub fn Stage.with_bulb(self, under: Rgba, distance: F32, tint: Rgb, shine: F32) -> Rgba {
  halo = tint * (smoothstep(10, 0, distance).powi(3) * shine * 0.5)
  under.mix((tint.mix(cream, 0.6) * shine).opaque(), @cover(distance - 1.9)) + halo.with_alpha(0)
}

// The one quad to draw for a round thing.
pub fn Stage.around(self, circle: Circle, margin: F32) -> gpu.Buffer<Quad> {
  gpu.Buffer.of([Quad.square(@camera.turn(circle.center), circle.radius + margin)])
}

// How far x is from the nearest multiple of `spacing`, which makes one shape into a row of them.
pub fn repeated(x: F32, spacing: F32) -> F32 { (fract(x / spacing + 0.5) - 0.5) * spacing }
