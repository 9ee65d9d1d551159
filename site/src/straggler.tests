// The page, for someone who taps the straggler.
import shading { vec2 }
import test_tabs { BrowserTab, css, wait }
import ./testing/browsing { back_in_order, drag, open_wide }

with test_tabs

const asleep = "Fast asleep. Tap to wake it."

fn paused_with_straggler() -> BrowserTab {
  tab = open_wide()
  drag(tab, [vec2(660, 120), vec2(660, 2)], holding: 6s)
  wait(3s)
  tab.click("Pause")
  expect tab.texts(css(".straggler span")) == ["No. 2,370, the violet elephant"]
  tab
}

// The card is 10 pixels above the ring, whose radius is 33, so this is 10 above the ring's middle.
fn click_in_ring(tab: BrowserTab) {
  card = tab.bounding_box(css(".straggler"))
  drag(tab, [vec2(F32(card.x + card.width / 2.0), F32(card.y + card.height) + 33)])
}

test "a tap in the ring sends the straggler alone to sleep, and another wakes it" {
  set_time_limit(180s)
  tab = paused_with_straggler()
  click_in_ring(tab)
  expect tab.is_visible(asleep) and tab.count(css(".snore")) == 1

  click_in_ring(tab)
  expect not tab.is_visible(asleep) and tab.count(css(".snore")) == 0
}

test "so does a tap by keys" {
  set_time_limit(180s)
  tab = paused_with_straggler()
  tab.focus(css("canvas"))

  // These take the crosshair to (740, 260), and the ring's middle is near (733, 281).
  for _ in 0..5 {
    tab.press("right")
    tab.press("up")
  }

  tab.press("enter")
  expect tab.is_visible(asleep) and tab.count(css(".snore")) == 1

  tab.press("enter")
  expect not tab.is_visible(asleep) and tab.count(css(".snore")) == 0
}

test "a sleeping straggler whose track is pushed back leaves the paddock within a second" {
  set_time_limit(180s)
  tab = paused_with_straggler()
  click_in_ring(tab)
  drag(tab, [vec2(660, 90), vec2(660, 380)], holding: 200ms)
  expect tab.is_visible(asleep) and back_in_order(tab) == 2369

  tab.click("Play")
  wait(1s)
  expect back_in_order(tab) >= 2370 and tab.count(css(".snore")) == 0
}
