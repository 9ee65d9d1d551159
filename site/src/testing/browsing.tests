// Helpers for the tests that open the page. They work its pointer and read its words.
import shading { Vec2, vec2 }
import test_tabs { BoundingBox, BrowserTab, css, open_blank_tab, role, wait }
import ../camera { Camera }

const window_width = 1100
const window_height = 700

// Drawing in software is slow, so this tab only draws when it's told to `look`.
pub fn open_fair(
  width: Int = window_width,
  height: Int = window_height,
  is_touch: Bool = false,
) -> BrowserTab {
  tab = open_blank_tab()
  tab.add_gpu()
  if is_touch { tab.add_touch_screen() }
  tab.resize(width, height)
  tab.visit("/")
  tab.set_frame_rate(10)
  tab.set_gpu_drawing(false)
  wait(300ms)
  tab
}

pub fn open_wide() -> BrowserTab { open_fair(width: 1280, height: 720) }

// Where a place on the ground is in `open_fair`'s usual window, as long as the camera hasn't moved.
pub fn pixel_of(place: Vec2) -> Vec2 {
  var camera = Camera()
  camera.resize(vec2(window_width, window_height))
  camera.to_window(place)
}

// ## The pointer

// A label alone may not do as a target, since a tooltip can have the same words.
pub fn button(label: Str) -> Text { role(:button, label) }

pub fn point_at(tab: BrowserTab, pixel: Vec2) {
  tab.point_at(css("canvas"), F64(pixel.x), F64(pixel.y))
}

// Presses at the first pixel and moves through the rest, stopping at each. The button stays down.
pub fn press_through(tab: BrowserTab, pixels: [Vec2], stopping: Duration = 0s) {
  for i, pixel in pixels {
    point_at(tab, pixel)
    if i == 0 { tab.pointer_down() }
    if stopping > 0s { wait(stopping) }
  }
}

// The same, but it lets go once it has held the last pixel for a while. With one pixel, it's a
// click.
pub fn drag(tab: BrowserTab, pixels: [Vec2], holding: Duration = 0s) {
  press_through(tab, pixels)
  if holding > 0s { wait(holding) }
  tab.pointer_up()
}

// ## The words

// The first number in some words, such as "No. 2,370, the violet elephant".
pub fn number_in(words: Str) -> Int {
  for word in words.words() {
    if word.replace(",", "").to_int() is some(number) { return number }
  }

  panic("the words should have a number")
}

pub fn back_in_order(tab: BrowserTab) -> Int {
  [figure] = tab.texts(css("#rejoined .amount")) else panic("there should be one such figure")
  expect figure == number_in(figure).with_commas()
  number_in(figure)
}

pub fn grass_hint(tab: BrowserTab) -> Text { tab.texts(css("footer span"))[1] }

// Whether the view is zoomed in.
pub fn is_close(tab: BrowserTab) -> Bool { grass_hint(tab) == "Pull the grass to look around." }

pub fn is_riding(tab: BrowserTab) -> Bool {
  tab.attribute(button("Ride along"), "aria-pressed") == "true"
}

// What each sign says, and where it is. It moves with the least change to its route or the view.
pub fn signs(tab: BrowserTab) -> (List<Text>, List<BoundingBox>) {
  (tab.texts(css(".track")), tab.bounding_boxes(css(".track")))
}

// One part of each row of the open scoreboard, from the top down.
pub fn column(tab: BrowserTab, selector: Str) -> Text { tab.texts(css("li {selector}")).join(" ") }

// Opens the scoreboard for a moment, to read each open track's number, pace and running time.
pub fn courses(tab: BrowserTab) -> List<Text> {
  tab.click(button("Scoreboard"))
  wait(300ms)
  (numbers, paces) = (tab.texts(css(".course .numeral")), tab.texts(css(".course b")))
  times = tab.texts(css(".course > :last-child"))
  tab.click(button("Scoreboard"))
  wait(100ms)
  List.filled_by(numbers.size, i => "{numbers[i]} {paces[i]} {times[i]}").sorted()
}

pub const opening_courses: List<Text> = [
  "1 Trot 14.2s", "2 Gallop 8.9s", "3 Walk 15.7s", "4 Trot 12.8s", "5 Gallop 10.0s",
]
