// Helpers for the tests that look at the picture.
import shading { Vec2, vec2 }
import test_tabs { BrowserTab, TestColor, css, open_blank_tab, wait }
import ./camera { Camera }

const window_width = 1100
const window_height = 700

// Drawing in software is slow, so this tab only draws when it's told to `look`.
pub fn open_fair() -> BrowserTab {
  tab = open_blank_tab()
  tab.add_gpu()
  tab.resize(window_width, window_height)
  tab.visit("/")
  tab.set_frame_rate(10)
  tab.set_gpu_drawing(false)
  wait(300ms)
  tab
}

pub fn look(tab: BrowserTab) {
  tab.set_gpu_drawing(true)
  wait(200ms)
  tab.set_gpu_drawing(false)
}

// Where a place on the ground is in the window, as long as the camera hasn't moved.
pub fn pixel_of(place: Vec2) -> (F64, F64) {
  var camera = Camera()
  camera.resize(vec2(window_width, window_height))
  pixel = camera.to_window(place)
  (F64(pixel.x), F64(pixel.y))
}

pub fn color_of(tab: BrowserTab, place: Vec2) -> TestColor {
  (x, y) = pixel_of(place)
  tab.color_at(css("canvas"), x, y)
}

pub fn brightness(color: TestColor) -> Int { max(color.r, max(color.g, color.b)) }
