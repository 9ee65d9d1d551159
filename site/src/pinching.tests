// The page, for someone who puts two fingers on a phone.
import random
import shading { Vec2, vec2 }
import test_tabs { BoundingBox, BrowserTab, css, wait }
import ./testing/browsing { courses, is_close, open_fair, opening_courses, signs }

with test_tabs

// These are on track 3's buttons.
const walk = vec2(146, 341)
const cross = vec2(203, 341)

data Finger { from: Vec2, to: Vec2 }

fn paused_phone() -> BrowserTab {
  tab = open_fair(width: 390, height: 800, is_touch: true)
  tab.click("Pause")
  tab
}

fn land(tab: BrowserTab, pixel: Vec2, finger: Int = 1) {
  tab.finger_down(css("main"), F64(pixel.x), F64(pixel.y), finger: finger)
}

fn slide(tab: BrowserTab, pixel: Vec2, finger: Int = 1) {
  tab.finger_move(css("main"), F64(pixel.x), F64(pixel.y), finger: finger)
}

// The fingers land, move and lift in this order.
fn touch(tab: BrowserTab, fingers: [Finger]) {
  for i, finger in fingers { land(tab, finger.from, finger: i + 1) }
  for i, finger in fingers { slide(tab, finger.to, finger: i + 1) }
  wait(100ms)
  for i in 0..fingers.size { tab.finger_up(i + 1) }
  wait(100ms)
}

test "a pinch with one finger on a sign's button zooms, and drags nothing, whichever lands first" {
  set_time_limit(400s)
  tab = paused_phone()
  fingers = [
    Finger { from: walk, to: vec2(74, 245) },
    Finger { from: vec2(186, 401), to: vec2(258, 497) },
  ]
  touch(tab, if each(true, false) { fingers } else { fingers.reversed() })
  expect is_close(tab) and courses(tab) == opening_courses
}

// A browser that zooms the page takes the fingers away from it, so the fair wouldn't zoom too.
test "a pinch on two buttons zooms the fair and presses neither, and then a tap presses one" {
  set_time_limit(400s)
  tab = paused_phone()
  touch(tab, [Finger { from: walk, to: vec2(50, 341) }, Finger { from: cross, to: vec2(299, 341) }])
  expect is_close(tab) and courses(tab) == opening_courses

  tab.click("Start over")
  wait(200ms)
  pace = css("[aria-label='Track 3'] .pace")
  tab.tap(pace)
  expect tab.texts(pace) == ["Gallop"] and tab.count(css(".snore")) == 0
}

// Each finger lands on a button, on the rest of a sign, on other words, or anywhere at all.
test "two fingers zoom the fair wherever they land, and change nothing in it" {
  set_time_limit(720s)
  tab = paused_phone()
  before = signs(tab)
  kinds = [".track button", ".numeral, .prediction", ".name, h1, dl, footer p"].map(
    selector => tab.bounding_boxes(css(selector))
  ) + [[BoundingBox { x: 0.0, y: 0.0, width: 390.0, height: 700.0 }]]

  var dice = random.new(1)
  for first in kinds {
    for second in kinds {
      touch(tab, pinch(first, second, edit dice))
      expect is_close(tab)
      tab.press_in(css("canvas"), "0")
      wait(100ms)
      expect signs(tab) == before and tab.count(css(".snore")) == 0
    }
  }
}

// The fingers spread to twice as far apart, and stay on the screen and above the controls.
fn pinch(first: [BoundingBox], second: [BoundingBox], edit dice: random.Rng) -> [Finger; 2] {
  loop {
    (a, b) = (somewhere_in(first, edit dice), somewhere_in(second, edit dice))
    fingers = [Finger { from: a, to: a.mix(b, -0.5) }, Finger { from: b, to: b.mix(a, -0.5) }]
    if (a - b).length() > 40
        and fingers.all(finger => 0 < finger.to.x < 389 and 0 < finger.to.y < 740) {
      return fingers
    }
  }
}

fn somewhere_in(boxes: [BoundingBox], edit dice: random.Rng) -> Vec2 {
  box = boxes[dice.below(boxes.size)]
  vec2(F32(box.x + box.width * dice.float()), F32(box.y + box.height * dice.float()))
}

test "one finger that slides off a button does nothing, and one on a control doesn't end a drag" {
  set_time_limit(400s)
  tab = paused_phone()
  before = signs(tab)
  touch(tab, [Finger { from: walk, to: vec2(74, 245) }])
  expect signs(tab) == before and tab.count(css(".snore")) == 0

  land(tab, vec2(186, 401))
  organ = tab.bounding_box("Barrel organ")
  tab.finger_down(css("main"), organ.x + 20.0, organ.y + 20.0, finger: 2)
  tab.finger_up(2)
  slide(tab, vec2(258, 497))
  tab.finger_up()
  expect tab.texts(css(".prediction")) == ["19s", "19s", "19s", "23s", "19s"]
}

test "a trackpad's pinch over a button zooms the fair too" {
  set_time_limit(400s)
  tab = open_fair()
  tab.key_down("ctrl")

  // One turn of the wheel zooms by only about a third.
  for _ in 0..2 { tab.scroll_by("Close track 3", 0.0, -400.0) }
  expect is_close(tab)
}

test "a finger on a sign's tooltip is half of a pinch too" {
  set_time_limit(400s)
  tab = open_fair()
  tab.click("Pause")
  tab.hover("Close track 3")
  wait(1s)
  box = tab.bounding_box(css("[popover]", text: "Close it"))
  tip = vec2(F32(box.x + box.width / 2.0), F32(box.y + box.height / 2.0))
  (below, apart) = (tip + vec2(0, 100), vec2(0, 80))
  touch(tab, [Finger { from: tip, to: tip - apart }, Finger { from: below, to: below + apart }])
  expect is_close(tab) and courses(tab) == opening_courses
}

test "a second finger ends a drag where it was, and the first doesn't take it up again" {
  set_time_limit(400s)
  is_cut_short = each(true, false)
  tab = paused_phone()
  land(tab, vec2(186, 401))
  slide(tab, vec2(258, 497))
  wait(100ms)
  if is_cut_short {
    land(tab, vec2(258, 560), finger: 2)
    slide(tab, vec2(258, 660), finger: 2)
    tab.finger_up(2)
    slide(tab, vec2(100, 300))
    wait(100ms)
  }

  tab.finger_up()
  expect is_close(tab) == is_cut_short
  expect courses(tab) == opening_courses[..3] + ["4 Trot 16.4s"] + opening_courses[4..]
}

test "a stroke makes a track, unless a second finger lands before it's lifted" {
  set_time_limit(400s)
  is_cut_short = each(true, false)
  tab = paused_phone()
  land(tab, vec2(79, 400))
  slide(tab, vec2(79, 480))
  wait(100ms)
  if is_cut_short { land(tab, vec2(200, 600), finger: 2) }
  tab.finger_up()
  if is_cut_short { tab.finger_up(2) }
  expect tab.count(css(".track")) == if is_cut_short { 5 } else { 6 }
  expect tab.is_visible("Close track 6") != is_cut_short
}
