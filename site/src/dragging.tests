// The page, for someone who drags a track with a mouse, in a window of 1280 by 720.
import test_tabs { BrowserTab, css, wait }
import ./looking { courses, hold, open_fair, opening_courses }

with test_tabs

fn open_wide() -> BrowserTab { open_fair(width: 1280, height: 720) }

// The page sees the pointer at each of these pixels, and it's pressed from the first on.
fn press_through(tab: BrowserTab, pixels: [(F64, F64)]) {
  for i, (x, y) in pixels {
    tab.point_at(css("canvas"), x, y)
    if i == 0 { tab.pointer_down() }
    wait(100ms)
  }
}

test "a zigzag is as it was after a nudge that's taken back, and longer after a pull outward" {
  set_time_limit(400s)
  tab = open_wide()
  tab.click("Pause")
  press_through(
    tab,
    List.filled_by(11, i => (420.0 + F64(i) * 40.0, if i % 2 == 0 { 470.0 } else { 590.0 })),
  )
  tab.pointer_up()
  press_through(tab, [(620.0, 545.0), (620.0, 557.0), (620.0, 545.0)])
  tab.pointer_up()
  expect courses(tab) == opening_courses + ["6 Gallop 13.9s"]

  hold(tab, (620.0, 545.0), (620.0, 605.0), 100ms)
  expect courses(tab) == opening_courses + ["6 Gallop 14.6s"]
}
