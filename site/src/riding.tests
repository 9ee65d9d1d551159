// The page, for someone who rides along. What a drag does to a ride is in dragging.tests.
import test_tabs { css, wait }
import ./testing/browsing { button, grass_hint, is_close, is_riding, open_wide }

with test_tabs

test "the wheel ends a ride where it is, and a second press pulls the view back" {
  set_time_limit(400s)
  is_by_wheel = each(true, false)
  tab = open_wide()
  tab.click("Start over")
  tab.click(button("Ride along"))
  wait(5s)
  expect is_riding(tab) and tab.count(css(".mount")) == 1

  if is_by_wheel {
    tab.scroll_by(css("canvas"), 0.0, 100.0)
  } else {
    tab.click(button("Ride along"))
  }

  wait(5s)
  expect not is_riding(tab) and tab.count(css(".mount")) == 0
  expect if is_by_wheel { is_close(tab) } else { grass_hint(tab) == "Draw another on the grass." }
}

test "Start over ends a ride and a pause, and leaves the scoreboard and the organ as they were" {
  set_time_limit(400s)
  tab = open_wide()
  for label in ["Scoreboard", "Barrel organ", "Ride along"] { tab.click(button(label)) }
  wait(3s)
  tab.click(button("Pause"))
  expect is_riding(tab) and is_close(tab)

  tab.click(button("Start over"))
  wait(1s)
  expect tab.is_visible(button("Pause")) and not is_riding(tab) and not is_close(tab)
  expect tab.count(css("aside")) == 1
  expect tab.attribute(button("Barrel organ"), "aria-pressed") == "true"
}
