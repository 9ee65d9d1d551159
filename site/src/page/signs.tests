// The signs, as a browser lays them out.
import test_tabs { BoundingBox, BrowserTab, css, wait }
import ../looking { hold, open_fair }

with test_tabs

fn expect_signs_clear(tab: BrowserTab, count: Int) {
  (signs, window) = (tab.bounding_boxes(css(".track")), tab.bounding_box(css("canvas")))
  others = tab.bounding_boxes(css(".name, .controls"))
  expect signs.size == count and others.size == 3
  for sign in signs {
    expect (signs + others).filter(other => other.overlaps(sign)) == [sign]
    expect 0.0 <= sign.x <= window.width - sign.width
    expect 0.0 <= sign.y <= window.height - sign.height
  }
}

// Unlike `click`, this presses whatever is on top there.
fn press_middle_of(tab: BrowserTab, box: BoundingBox) {
  tab.point_at(css("canvas"), box.x + box.width / 2.0, box.y + box.height / 2.0)
  tab.pointer_down()
  tab.pointer_up()
}

test "on a phone on its side, a long pull leaves the signs apart, and each closes its own track" {
  set_time_limit(180s)
  tab = open_fair(width: 800, height: 360)
  hold(tab, (410.0, 68.0), (410.0, 2.0), 6s)
  wait(3s)
  expect_signs_clear(tab, 5)

  tab.click("Pause")
  for i, number in [3, 2, 4, 5, 1] {
    press_middle_of(tab, tab.bounding_box("Close track {number}"))
    expect tab.count(css("[aria-label='Track {number}']")) == 0
    expect_signs_clear(tab, 4 - i)
  }
}

fn phone_with_eight_tracks() -> BrowserTab {
  tab = open_fair(width: 390, height: 800)
  for x in [79.0, 129.0, 224.0] { hold(tab, (x, 400.0), (x, 480.0), 100ms) }
  hold(tab, (55.0, 400.0), (2.0, 400.0), 8s)
  wait(3s)
  tab
}

test "on a phone, eight signs are apart after a long pull, and stay where they are" {
  set_time_limit(180s)
  tab = phone_with_eight_tracks()
  expect_signs_clear(tab, 8)

  before = tab.bounding_boxes(css(".track"))
  wait(5s)
  expect tab.bounding_boxes(css(".track")) == before
}
