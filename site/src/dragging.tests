// The page, for someone who drags a track with a mouse, in a window of 1280 by 720.
import shading { Vec2, vec2 }
import test_tabs { BrowserTab, css, wait }
import ./testing/browsing {
  button, courses, drag, is_close, is_riding, number_in, open_wide, opening_courses, point_at,
  press_through, signs,
}

with test_tabs

test "a zigzag is as it was after a nudge that's taken back, and longer after a pull outward" {
  set_time_limit(400s)
  tab = open_wide()
  tab.click("Pause")
  zigzag = List.filled_by(11, i => vec2(420 + F32(i) * 40, if i % 2 == 0 { 470 } else { 590 }))
  press_through(tab, zigzag, stopping: 100ms)
  tab.pointer_up()
  press_through(tab, [vec2(620, 545), vec2(620, 557), vec2(620, 545)], stopping: 100ms)
  tab.pointer_up()
  expect courses(tab) == opening_courses + ["6 Gallop 13.9s"]

  drag(tab, [vec2(620, 545), vec2(620, 605)], holding: 100ms)
  expect courses(tab) == opening_courses + ["6 Gallop 14.6s"]
}

// The ride is with an animal on track 4, in the middle of the window.
fn riding() -> BrowserTab {
  tab = open_wide()
  tab.click("Start over")
  tab.click(button("Ride along"))
  wait(13s)
  expect number_in(tab.texts(css(".mount"))[0]) == 5427
  tab
}

fn expect_track_4_nudged(tab: BrowserTab) {
  wait(2s)
  expect is_close(tab) and not is_riding(tab)
  seconds = courses(tab)[3].strip_prefix("4 Trot ")?.strip_suffix("s")?.to_float()
  expect seconds is some(time) and 12.3 < time < 13.3
}

test "a drag ends a ride, paused or not, and its track goes no farther than the pointer" {
  set_time_limit(720s)
  is_paused = each(true, false)
  tab = riding()
  if is_paused {
    tab.click("Pause")
    wait(2s)
  }

  drag(tab, [vec2(640, 360), vec2(640, 510)], holding: if is_paused { 2s } else { 6s })
  expect_track_4_nudged(tab)
}

test "a drag stops the view from pulling back after a ride" {
  set_time_limit(400s)
  tab = riding()
  tab.click(button("Ride along"))
  wait(100ms)
  drag(tab, [vec2(640, 360), vec2(640, 510)], holding: 4s)
  expect_track_4_nudged(tab)
}

test "a tap doesn't end a ride, nor does a grip by the keys until they drag" {
  set_time_limit(400s)
  tab = riding()
  tab.click(css("canvas"))
  expect tab.count(css(".snore")) == 1 and is_riding(tab)

  tab.press("space")
  wait(1s)
  tab.press("space")
  expect is_riding(tab) and courses(tab) == opening_courses

  tab.press_in(css("canvas"), "space")
  wait(1s)
  for _ in 0..7 { tab.press("down") }
  wait(2s)
  tab.press("space")
  expect_track_4_nudged(tab)
}

test "starting a ride lets go of a held track" {
  set_time_limit(400s)
  tab = open_wide()
  press_through(tab, [vec2(660, 120), vec2(660, 110)], stopping: 100ms)
  tab.press_in(button("Ride along"), "enter")
  wait(1s)
  point_at(tab, vec2(660, 400))
  wait(1s)
  tab.pointer_up()
  expect is_riding(tab) and courses(tab) == ["1 Trot 14.3s"] + opening_courses[1..]
}

// The mouse moves to the middle of this with no button down, though the page has heard no release.
fn move_with_button_up(tab: BrowserTab, target: Str) { tab.fire_event(target, "pointermove") }

test "a track stays where it was pulled once the mouse moves with its button up" {
  set_time_limit(400s)
  tab = open_wide()
  tab.click("Pause")
  press_through(tab, [vec2(660, 120), vec2(660, 110)], stopping: 100ms)
  move_with_button_up(tab, css("canvas"))
  point_at(tab, vec2(660, 5))
  wait(3s)
  tab.pointer_up()
  expect courses(tab) == ["1 Trot 14.3s"] + opening_courses[1..] and tab.count(css(".snore")) == 0

  drag(tab, [vec2(660, 280), vec2(660, 200)], holding: 100ms)
  changed = courses(tab).filter(course => not opening_courses.has(course))
  expect changed.size == 2 and changed[0] == "1 Trot 14.3s" and changed[1].starts_with("3 Walk")
}

// A tap on an animal, a pull and a stroke. Once the view is close, the last pulls the grass.
const presses: List<List<Vec2>> = [
  [vec2(640, 360)],
  [vec2(640, 360), vec2(640, 330)],
  [vec2(400, 620), vec2(700, 620)],
]

test "any press is over once the mouse moves with its button up, wherever on the page that is" {
  set_time_limit(720s)
  tab = open_wide()
  for is_zoomed in [false, true] {
    for pixels in presses {
      for target in [css("canvas"), css("[aria-label='Track 3'] .pace"), css("footer input")] {
        tab.click(button("Start over"))
        tab.click(button("Pause"))
        wait(100ms)
        if is_zoomed {
          for _ in 0..2 { tab.scroll_by(css("canvas"), 0.0, -400.0) }
        }

        press_through(tab, pixels, stopping: 100ms)
        before = signs(tab)
        move_with_button_up(tab, target)

        // The tab's own button is still down, like one that was pressed again outside the fair.
        if pixels.size > 1 { point_at(tab, vec2(900, 500)) }
        tab.pointer_up()
        wait(100ms)
        expect signs(tab) == before and tab.count(css(".snore")) == 0
      }
    }
  }
}
