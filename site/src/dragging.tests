// The page, for someone who drags a track with a mouse, in a window of 1280 by 720.
import test_tabs { BrowserTab, css, role, wait }
import ./looking { courses, hold, is_close, number_in, open_fair, opening_courses, signs }

with test_tabs

fn open_wide() -> BrowserTab { open_fair(width: 1280, height: 720) }

// The page sees the pointer at each of these pixels, and it's pressed from the first on.
fn press_through(tab: BrowserTab, pixels: [(F64, F64)]) {
  for i, (x, y) in pixels {
    tab.point_at(css("canvas"), x, y)
    if i == 0 { tab.pointer_down() }
    wait(100ms)
  }
}

test "a zigzag is as it was after a nudge that's taken back, and longer after a pull outward" {
  set_time_limit(400s)
  tab = open_wide()
  tab.click("Pause")
  press_through(
    tab,
    List.filled_by(11, i => (420.0 + F64(i) * 40.0, if i % 2 == 0 { 470.0 } else { 590.0 })),
  )
  tab.pointer_up()
  press_through(tab, [(620.0, 545.0), (620.0, 557.0), (620.0, 545.0)])
  tab.pointer_up()
  expect courses(tab) == opening_courses + ["6 Gallop 13.9s"]

  hold(tab, (620.0, 545.0), (620.0, 605.0), 100ms)
  expect courses(tab) == opening_courses + ["6 Gallop 14.6s"]
}

// A tooltip may have the same words.
fn ride_button() -> Text { role(:button, "Ride along") }

// The ride is with an animal on track 4, in the middle of the window.
fn riding() -> BrowserTab {
  tab = open_wide()
  tab.click("Start over")
  tab.click(ride_button())
  wait(13s)
  expect number_in(tab.texts(css(".mount"))[0]) == 5427
  tab
}

fn is_riding(tab: BrowserTab) -> Bool { tab.attribute(ride_button(), "aria-pressed") == "true" }

fn expect_track_4_nudged(tab: BrowserTab) {
  wait(2s)
  expect is_close(tab) and not is_riding(tab)
  seconds = courses(tab)[3].strip_prefix("4 Trot ")?.strip_suffix("s")?.to_float()
  expect seconds is some(time) and 12.3 < time < 13.3
}

test "a drag ends a ride, paused or not, and its track goes no farther than the pointer" {
  set_time_limit(720s)
  is_paused = each(true, false)
  tab = riding()
  if is_paused {
    tab.click("Pause")
    wait(2s)
  }

  hold(tab, (640.0, 360.0), (640.0, 510.0), if is_paused { 2s } else { 6s })
  expect_track_4_nudged(tab)
}

test "a drag stops the view from pulling back after a ride" {
  set_time_limit(400s)
  tab = riding()
  tab.click(ride_button())
  wait(100ms)
  hold(tab, (640.0, 360.0), (640.0, 510.0), 4s)
  expect_track_4_nudged(tab)
}

test "a tap doesn't end a ride, nor does a grip by the keys until they drag" {
  set_time_limit(400s)
  tab = riding()
  tab.click(css("canvas"))
  expect tab.count(css(".snore")) == 1 and is_riding(tab)

  tab.press("space")
  wait(1s)
  tab.press("space")
  expect is_riding(tab) and courses(tab) == opening_courses

  tab.press_in(css("canvas"), "space")
  wait(1s)
  for _ in 0..7 { tab.press("down") }
  wait(2s)
  tab.press("space")
  expect_track_4_nudged(tab)
}

test "starting a ride lets go of a held track" {
  set_time_limit(400s)
  tab = open_wide()
  press_through(tab, [(660.0, 120.0), (660.0, 110.0)])
  tab.press_in(ride_button(), "enter")
  wait(1s)
  tab.point_at(css("canvas"), 660.0, 400.0)
  wait(1s)
  tab.pointer_up()
  expect is_riding(tab) and courses(tab) == ["1 Trot 14.3s"] + opening_courses[1..]
}

// The mouse moves to the middle of this with no button down, though the page has heard no release.
fn move_with_button_up(tab: BrowserTab, target: Str) { tab.fire_event(target, "pointermove") }

test "a track stays where it was pulled once the mouse moves with its button up" {
  set_time_limit(400s)
  tab = open_wide()
  tab.click("Pause")
  press_through(tab, [(660.0, 120.0), (660.0, 110.0)])
  move_with_button_up(tab, css("canvas"))
  tab.point_at(css("canvas"), 660.0, 5.0)
  wait(3s)
  tab.pointer_up()
  expect courses(tab) == ["1 Trot 14.3s"] + opening_courses[1..] and tab.count(css(".snore")) == 0

  hold(tab, (660.0, 280.0), (660.0, 200.0), 100ms)
  changed = courses(tab).filter(course => not opening_courses.has(course))
  expect changed.size == 2 and changed[0] == "1 Trot 14.3s" and changed[1].starts_with("3 Walk")
}

// A tap on an animal, a pull and a stroke. Once the view is close, the last pulls the grass.
const presses: List<List<(F64, F64)>> = [
  [(640.0, 360.0)],
  [(640.0, 360.0), (640.0, 330.0)],
  [(400.0, 620.0), (700.0, 620.0)],
]

test "any press is over once the mouse moves with its button up, wherever on the page that is" {
  set_time_limit(720s)
  tab = open_wide()
  for is_zoomed in [false, true] {
    for pixels in presses {
      for target in [css("canvas"), css("[aria-label='Track 3'] .pace"), css("footer input")] {
        tab.click(role(:button, "Start over"))
        tab.click(role(:button, "Pause"))
        wait(100ms)
        if is_zoomed {
          for _ in 0..2 { tab.scroll_by(css("canvas"), 0.0, -400.0) }
        }

        press_through(tab, pixels)
        before = signs(tab)
        move_with_button_up(tab, target)

        // The tab's own button is still down, like one that was pressed again outside the fair.
        if pixels.size > 1 { tab.point_at(css("canvas"), 900.0, 500.0) }
        tab.pointer_up()
        wait(100ms)
        expect signs(tab) == before and tab.count(css(".snore")) == 0
      }
    }
  }
}
