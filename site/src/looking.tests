// Helpers for the tests that look at the picture.
import shading { Rgb, Vec2, direction, rgb, sqrt, vec2 }
import test_tabs { BoundingBox, BrowserTab, TestColor, css, open_blank_tab, role, wait }
import ./camera { Camera }
import ./grounds { Circle }

const window_width = 1100
const window_height = 700

// Drawing in software is slow, so this tab only draws when it's told to `look`.
pub fn open_fair(
  width: Int = window_width,
  height: Int = window_height,
  is_touch: Bool = false,
) -> BrowserTab {
  tab = open_blank_tab()
  tab.add_gpu()
  if is_touch { tab.add_touch_screen() }
  tab.resize(width, height)
  tab.visit("/")
  tab.set_frame_rate(10)
  tab.set_gpu_drawing(false)
  wait(300ms)
  tab
}

pub fn look(tab: BrowserTab) {
  tab.set_gpu_drawing(true)
  wait(200ms)
  tab.set_gpu_drawing(false)
}

// Where a place on the ground is in the window, as long as the camera hasn't moved.
pub fn pixel_of(place: Vec2) -> (F64, F64) {
  var camera = Camera()
  camera.resize(vec2(window_width, window_height))
  pixel = camera.to_window(place)
  (F64(pixel.x), F64(pixel.y))
}

pub fn point_at(tab: BrowserTab, place: Vec2) {
  (x, y) = pixel_of(place)
  tab.point_at(css("canvas"), x, y)
}

pub fn drag(tab: BrowserTab, from: Vec2, to: Vec2) {
  point_at(tab, from)
  tab.pointer_down()
  point_at(tab, to)
  tab.pointer_up()
}

// Presses at one pixel, and holds the pointer at another for a while before letting go.
pub fn hold(tab: BrowserTab, from: (F64, F64), to: (F64, F64), time: Duration) {
  tab.point_at(css("canvas"), from.0, from.1)
  tab.pointer_down()
  tab.point_at(css("canvas"), to.0, to.1)
  wait(time)
  tab.pointer_up()
}

// Each open track's pace and running time on the scoreboard, by number, such as "4 Trot 12.8s".
pub fn courses(tab: BrowserTab) -> List<Text> {
  tab.click(role(:button, "Scoreboard"))
  wait(300ms)
  (numbers, paces) = (tab.texts(css(".course .numeral")), tab.texts(css(".course b")))
  times = tab.texts(css(".course > :last-child"))
  tab.click(role(:button, "Scoreboard"))
  wait(100ms)
  List.filled_by(numbers.size, i => "{numbers[i]} {paces[i]} {times[i]}").sorted()
}

pub const opening_courses: List<Text> = [
  "1 Trot 14.2s", "2 Gallop 8.9s", "3 Walk 15.7s", "4 Trot 12.8s", "5 Gallop 10.0s",
]

// A sign stands on its track, so it moves with the least change to the route or the view.
pub fn signs(tab: BrowserTab) -> (List<Text>, List<BoundingBox>) {
  (tab.texts(css(".track")), tab.bounding_boxes(css(".track")))
}

// The hint about the grass says whether the view is zoomed in.
pub fn is_close(tab: BrowserTab) -> Bool {
  tab.texts(css("footer span"))[1] == "Pull the grass to look around."
}

// The first number in some words, such as "No. 2,370, the violet elephant".
pub fn number_in(words: Str) -> Int {
  for word in words.words() {
    if word.replace(",", "").to_int() is some(number) { return number }
  }

  panic("the words should have a number")
}

pub fn color_of(tab: BrowserTab, place: Vec2) -> TestColor {
  (x, y) = pixel_of(place)
  tab.color_at(css("canvas"), x, y)
}

// The colors along an arc on the left of a circle, at this fraction of its radius.
pub fn colors_round(tab: BrowserTab, circle: Circle, fraction: F32) -> List<TestColor> {
  List.filled_by(
    12,
    i => color_of(tab, circle.center - direction(F32(i) * -0.1) * (circle.radius * fraction)),
  )
}

pub fn is_red(color: TestColor) -> Bool { color.r > color.g + 70 and color.r > color.b + 50 }

pub fn is_green(color: TestColor) -> Bool { color.g > color.r + 70 and color.g > color.b }

pub fn is_pale(color: TestColor) -> Bool { min(color.r, min(color.g, color.b)) > 130 }

pub fn brightness(color: TestColor) -> Int { max(color.r, max(color.g, color.b)) }

// Whether any of a few dozen pixels within `reach` of a place has the hue of this coat.
pub fn shows_coat(tab: BrowserTab, place: Vec2, coat: Rgb, reach: F32 = 16) -> Bool {
  wanted = hue_of(coat.to_srgb())
  for i in 0..24 {
    seen = color_of(tab, place + direction(F32(i) * 2.4) * (reach * sqrt(F32(i) / 24)))
    off = (hue_of(rgb(F32(seen.r), F32(seen.g), F32(seen.b))) - wanted).map(F32.abs)
    if brightness(seen) > 140 and off.r + off.g + off.b < 0.3 { return true }
  }

  false
}

fn hue_of(color: Rgb) -> Rgb { color / max(max(color.r, color.g), max(color.b, 0.001)) }
