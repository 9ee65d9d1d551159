// The page, for someone who has only a keyboard.
import shading { Vec2, vec2 }
import test_tabs { BrowserTab, css, wait }
import ./testing/browsing {
  courses, drag, open_fair, open_wide, opening_courses, point_at, press_through,
}

with test_tabs

// The crosshair starts in the middle of the window, and each arrow moves it by 20 pixels.
fn arrows(tab: BrowserTab, across: Int, down: Int) {
  for _ in 0..across.abs() {
    tab.press(if across < 0 { "left" } else { "right" })
  }

  for _ in 0..down.abs() {
    tab.press(if down < 0 { "up" } else { "down" })
  }
}

test "the keys alone can draw a track, and put an animal to sleep" {
  set_time_limit(180s)
  tab = open_fair()
  tab.press("tab")
  expect tab.is_focused(css("canvas")) and tab.count(css(".crosshair")) == 1
  expect tab.has_text(css("footer p"), "Space")

  arrows(tab, 0, 2)
  tab.press("enter")
  expect tab.count(css(".snore")) == 1

  arrows(tab, 0, 6)
  tab.press("space")
  arrows(tab, 8, 0)
  tab.press("space")
  expect tab.count(css(".pace")) == 6

  tab.press("tab")
  expect tab.count(css(".crosshair")) == 0 and tab.has_text(css("footer p"), "Scroll")
}

// A place is so many arrows across and down from the middle of the window.
type Gesture = tap(Int, Int) | drag(Int, Int, Int, Int)

fn pixel_at(across: Int, down: Int) -> Vec2 { vec2(550, 350) + vec2(F32(across), F32(down)) * 20 }

fn Gesture.pixels(self) -> List<Vec2> {
  match self {
    :tap(x, y) => [pixel_at(x, y)]
    :drag(x, y, to_x, to_y) => [pixel_at(x, y), pixel_at(to_x, to_y)]
  }
}

fn by_keys(tab: BrowserTab, gesture: Gesture) {
  match gesture {
    :tap(x, y) => {
      arrows(tab, x, y)
      tab.press("enter")
    }
    :drag(x, y, to_x, to_y) => {
      arrows(tab, x, y)
      tab.press("space")
      arrows(tab, to_x - x, to_y - y)
      tab.press("space")
    }
  }
}

fn start_paused(tab: BrowserTab, is_zoomed: Bool) {
  tab.click("Start over")
  tab.click("Pause")
  wait(200ms)
  tab.focus(css("canvas"))
  if is_zoomed {
    for _ in 0..3 { tab.press("+") }
  }
}

// What the signs say, and where they and the sleepers are.
fn outcome(tab: BrowserTab) -> (List<Text>, List<Text?>) {
  wait(200ms)
  pinned = ["[aria-label='Track 4']", ".snore"].filter(what => tab.count(css(what)) == 1)
  (tab.texts(css(".prediction")), pinned.map(what => tab.attribute(css(what), "style")))
}

test "each gesture does the same by keys as by mouse, far off or zoomed in" {
  set_time_limit(720s)
  is_zoomed = each(false, true)
  tab = open_fair()
  (pull, on_grass) = (Gesture.drag(0, 1, 1, 9), Gesture.drag(0, 8, 8, 8))
  for gesture in [Gesture.tap(0, 1), pull, on_grass] {
    start_paused(tab, is_zoomed)
    before = outcome(tab)
    by_keys(tab, gesture)
    after = outcome(tab)
    expect after != before and (after.0.size == 6) == (gesture == on_grass and not is_zoomed)

    start_paused(tab, is_zoomed)
    drag(tab, gesture.pixels())
    expect outcome(tab) == after
  }
}

test "a stroke by keys outlasts a nudge of the mouse, and is kept if a click or a Tab ends it" {
  set_time_limit(180s)
  tab = open_fair()
  tab.press("tab")
  arrows(tab, 0, 8)
  tab.press("space")
  arrows(tab, 8, 0)
  point_at(tab, pixel_at(-20, -12))
  wait(200ms)
  expect tab.count(css(".crosshair.pressing")) == 1

  if each(true, false) { drag(tab, [pixel_at(-20, -12)]) } else { tab.press("tab") }
  expect tab.count(css(".crosshair")) == 0 and tab.count(css(".pace")) == 6
  expect tab.texts(css(".prediction"))[5].ends_with("queue + 11s")
}

fn crosshair_pixel(tab: BrowserTab) -> (F64, F64) {
  box = tab.bounding_box(css(".crosshair"))
  (box.x + box.width / 2.0, box.y + box.height / 2.0)
}

test "the crosshair starts in the middle, stops at the window's edge, and ignores a shortcut" {
  set_time_limit(400s)
  tab = open_wide()
  tab.press("tab")
  expect crosshair_pixel(tab) == (640.0, 360.0)
  arrows(tab, -40, 0)
  expect crosshair_pixel(tab) == (0.0, 360.0)
  arrows(tab, 1, 0)
  expect crosshair_pixel(tab) == (20.0, 360.0)
  tab.press("ctrl+right")
  expect crosshair_pixel(tab) == (20.0, 360.0)
}

test "the keys do nothing while the mouse's button is down" {
  set_time_limit(400s)
  tab = open_wide()
  tab.click("Pause")
  press_through(tab, [vec2(660, 120), vec2(660, 110)], stopping: 100ms)
  expect tab.is_focused(css("canvas"))
  for key in ["enter", "space", "up"] { tab.press(key) }
  expect tab.count(css(".crosshair, .snore")) == 0

  tab.pointer_up()
  expect courses(tab) == ["1 Trot 14.3s"] + opening_courses[1..]
}

test "a drag by keys can be taken back" {
  set_time_limit(400s)
  tab = open_wide()
  tab.click("Pause")
  tab.focus(css("canvas"))
  tab.press("space")
  arrows(tab, 0, 4)
  wait(200ms)
  expect tab.texts(css("[aria-label='Track 4'] .prediction"))[0].ends_with("14s")

  arrows(tab, 0, -4)
  tab.press("space")
  expect courses(tab) == opening_courses
}
