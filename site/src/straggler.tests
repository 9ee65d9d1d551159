// The page, for someone who taps the straggler, or makes one by a tap.
import shading { vec2 }
import test_tabs { BrowserTab, css, wait }
import ./testing/browsing { back_in_order, button, drag, is_close, is_riding, open_wide }

with test_tabs

const asleep = "Fast asleep. Tap to wake it."

fn paused_with_straggler() -> BrowserTab {
  tab = open_wide()
  drag(tab, [vec2(660, 120), vec2(660, 2)], holding: 6s)
  wait(3s)
  tab.click("Pause")
  expect tab.texts(css(".straggler span")) == ["No. 2,370, the violet elephant"]
  tab
}

// The card is 10 pixels above the ring, whose radius is 33, so this is 10 above the ring's middle.
fn click_in_ring(tab: BrowserTab) {
  card = tab.bounding_box(css(".straggler"))
  drag(tab, [vec2(F32(card.x + card.width / 2.0), F32(card.y + card.height) + 33)])
}

test "a tap in the ring sends the straggler alone to sleep, and another wakes it" {
  set_time_limit(180s)
  tab = paused_with_straggler()
  click_in_ring(tab)
  expect tab.is_visible(asleep) and tab.count(css(".snore")) == 1

  click_in_ring(tab)
  expect not tab.is_visible(asleep) and tab.count(css(".snore")) == 0
}

test "so does a tap by keys" {
  set_time_limit(180s)
  tab = paused_with_straggler()
  tab.focus(css("canvas"))

  // These take the crosshair to (740, 260), and the ring's middle is near (733, 281).
  for _ in 0..5 {
    tab.press("right")
    tab.press("up")
  }

  tab.press("enter")
  expect tab.is_visible(asleep) and tab.count(css(".snore")) == 1

  tab.press("enter")
  expect not tab.is_visible(asleep) and tab.count(css(".snore")) == 0
}

test "a sleeping straggler whose track is pushed back leaves the paddock within a second" {
  set_time_limit(180s)
  tab = paused_with_straggler()
  click_in_ring(tab)
  drag(tab, [vec2(660, 90), vec2(660, 380)], holding: 200ms)
  expect tab.is_visible(asleep) and back_in_order(tab) == 2369

  tab.click("Play")
  wait(1s)
  expect back_in_order(tab) >= 2370 and tab.count(css(".snore")) == 0
}

const horse = "No. 3,622, the tangerine horse"

fn paused_with_horse_asleep() -> BrowserTab {
  tab = open_wide()
  tab.click("Start over")
  tab.click(button("Pause"))

  // A new fair learns the window's size at its first frame.
  wait(100ms)
  drag(tab, [vec2(640, 360)])
  expect tab.count(css(".snore")) == 1
  tab
}

test "a nap doesn't wear off in a pause, but ends by itself after twenty seconds of play" {
  set_time_limit(720s)
  tab = paused_with_horse_asleep()
  wait(30s)
  expect tab.count(css(".snore")) == 1

  tab.click(button("Play"))
  wait(19s)
  expect back_in_order(tab) == 3621
  expect tab.texts(css(".straggler span")) == [horse] and tab.is_visible(asleep)

  wait(2s)
  expect tab.count(css(".snore")) == 0 and not tab.is_visible(asleep)
  expect tab.texts(css(".straggler span")) == [horse]

  wait(7s)
  expect tab.count(css(".caption")) == 0
}

test "a ride is with the straggler if there is one, which keeps its own card and gets no other" {
  set_time_limit(400s)
  tab = paused_with_horse_asleep()
  tab.click(button("Play"))
  wait(15s)
  tab.click(button("Pause"))
  tab.click(button("Ride along"))
  wait(4s)
  expect is_riding(tab) and is_close(tab)
  expect tab.texts(css(".straggler span")) == [horse] and tab.count(css(".caption")) == 1
  card = tab.bounding_box(css(".straggler"))
  expect (card.x + card.width / 2.0 - 640.0).abs() < 1.0
}
