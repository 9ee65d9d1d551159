// The page, for someone who has only a keyboard.
import test_tabs { BrowserTab, css, wait }
import ./looking { open_fair }

with test_tabs

// The crosshair starts in the middle of the window, and each arrow moves it by 20 pixels.
fn arrows(tab: BrowserTab, across: Int, down: Int) {
  for _ in 0..across.abs() {
    tab.press(if across < 0 { "left" } else { "right" })
  }

  for _ in 0..down.abs() {
    tab.press(if down < 0 { "up" } else { "down" })
  }
}

test "the keys alone can draw a track, and put an animal to sleep" {
  set_time_limit(180s)
  tab = open_fair()
  tab.press("tab")
  expect tab.is_focused(css("canvas")) and tab.count(css(".crosshair")) == 1
  expect tab.has_text(css("footer p"), "Space")

  arrows(tab, 0, 2)
  tab.press("enter")
  expect tab.count(css(".snore")) == 1

  arrows(tab, 0, 6)
  tab.press("space")
  arrows(tab, 8, 0)
  tab.press("space")
  expect tab.count(css(".pace")) == 6

  tab.press("tab")
  expect tab.count(css(".crosshair")) == 0 and tab.has_text(css("footer p"), "Scroll")
}
