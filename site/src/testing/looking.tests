// Helpers for the tests that look at the picture.
import shading { Rgb, Vec2, direction, rgb, sqrt }
import test_tabs { BrowserTab, TestColor, css, wait }
import ../grounds { Circle }
import ./browsing { pixel_of }

// Draws the scene, so that its colors can be read.
pub fn look(tab: BrowserTab) {
  tab.set_gpu_drawing(true)
  wait(200ms)
  tab.set_gpu_drawing(false)
}

pub fn color_of(tab: BrowserTab, place: Vec2) -> TestColor {
  pixel = pixel_of(place)
  tab.color_at(css("canvas"), F64(pixel.x), F64(pixel.y))
}

// The colors along an arc on the left of a circle, at this fraction of its radius.
pub fn colors_round(tab: BrowserTab, circle: Circle, fraction: F32) -> List<TestColor> {
  List.filled_by(
    12,
    i => color_of(tab, circle.center - direction(F32(i) * -0.1) * (circle.radius * fraction)),
  )
}

pub fn is_red(color: TestColor) -> Bool { color.r > color.g + 70 and color.r > color.b + 50 }

pub fn is_green(color: TestColor) -> Bool { color.g > color.r + 70 and color.g > color.b }

pub fn is_gold(color: TestColor) -> Bool { color.r > 200 and color.g > 160 }

pub fn is_boards(color: TestColor) -> Bool { color.b > color.r > color.g }

pub fn is_pale(color: TestColor) -> Bool { min(color.r, min(color.g, color.b)) > 130 }

pub fn brightness(color: TestColor) -> Int { max(color.r, max(color.g, color.b)) }

// Whether any of a few dozen pixels within `reach` of a place has the hue of this coat.
pub fn shows_coat(tab: BrowserTab, place: Vec2, coat: Rgb, reach: F32 = 16) -> Bool {
  wanted = hue_of(coat.to_srgb())
  for i in 0..24 {
    seen = color_of(tab, place + direction(F32(i) * 2.4) * (reach * sqrt(F32(i) / 24)))
    off = (hue_of(rgb(F32(seen.r), F32(seen.g), F32(seen.b))) - wanted).map(F32.abs)
    if brightness(seen) > 140 and off.r + off.g + off.b < 0.3 { return true }
  }

  false
}

fn hue_of(color: Rgb) -> Rgb { color / max(max(color.r, color.g), max(color.b, 0.001)) }
