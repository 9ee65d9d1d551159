// The button that reopens a track, and the room that all the controls have.
import shading { vec2 }
import test_tabs { BrowserTab, css, wait }
import ../testing/browsing {
  back_in_order, button, column, courses, drag, open_fair, open_wide, pixel_of, press_through,
}
import ../testing/looking { color_of, look }
import ../routes
import ../world { World, run_for }

with test_tabs

fn sign_numbers(tab: BrowserTab) -> Text { tab.texts(css(".track .numeral")).sorted().join(" ") }

test "the button names each closed track in turn, and the fair goes on as if none had been closed" {
  set_time_limit(400s)
  tab = open_fair()
  expect tab.is_disabled("Reopen a track")
  tab.click("Start over")
  tab.click("Pause")
  tab.click("Close track 2")
  tab.click("Close track 5")
  expect sign_numbers(tab) == "1 3 4" and tab.is_enabled("Reopen track 5")
  expect tab.attribute("Reopen track 5", "data-tip") == "Reopen track 5"

  tab.click(button("Reopen track 5"))
  expect sign_numbers(tab) == "1 3 4 5"
  tab.click(button("Reopen track 2"))
  expect sign_numbers(tab) == "1 2 3 4 5" and tab.is_disabled(button("Reopen a track"))

  // Time is slow in a browser, so it's reopening.tests that goes on to tick 9,120.
  var twin = World()
  run_for(edit twin, 4)
  tab.click("Play")
  wait(4s)
  expect back_in_order(tab) == twin.procession.rejoined
  expect tab.texts(css("#waiting .amount")) == ["{twin.procession.waiting()}"]
}

// Track 2 is a gallop, which has a pink edge. This is halfway between two of its bulbs.
fn is_track_2_drawn(tab: BrowserTab) -> Bool {
  look(tab)
  edge = color_of(tab, World().route_of(1).beside(409.5, routes.half_width - 1))
  edge.r > edge.g + 30
}

test "a track that has gone is back on the ground and the scoreboard during a pause" {
  set_time_limit(400s)
  tab = open_fair()
  tab.type("Paddock size", "1200")
  tab.click("Close track 2")
  wait(25s)
  tab.click("Pause")
  expect not is_track_2_drawn(tab)

  tab.click("Scoreboard")
  expect column(tab, ".numeral") == "5 4 1 3" and column(tab, ".delivered .amount") == "30 60 69 69"
  tab.click("Reopen track 2")
  expect tab.texts(css("#flow dd"))[1] == "the tracks could carry 150"
  wait(2s)
  expect column(tab, ".numeral") == "2 5 4 1 3"
  expect column(tab, ".delivered .amount") == "30 60 76 76 76"

  tab.click(button("Scoreboard"))
  expect is_track_2_drawn(tab)
}

test "a drawn track is reopened by its number, until Start over forgets it" {
  set_time_limit(400s)
  tab = open_fair()
  tab.click("Pause")
  tab.click("Close track 1")
  drag(tab, [vec2(-300, 300), vec2(300, 290)].map(pixel_of))
  tab.click("Close track 6")
  tab.click("Reopen track 6")
  expect sign_numbers(tab) == "2 3 4 5 6"
    and tab.texts(css("[aria-label='Track 6'] .pace")) == ["Gallop"]

  tab.click("Close track 6")
  expect tab.is_enabled("Reopen track 6")
  tab.click("Start over")
  expect tab.is_disabled("Reopen a track") and sign_numbers(tab) == "1 2 3 4 5"
}

test "a track that has gone can still be reopened after another is drawn" {
  set_time_limit(400s)
  tab = open_wide()
  tab.click("Close track 2")
  wait(25s)
  drag(tab, [vec2(250, 620), vec2(560, 620)], holding: 100ms)
  expect sign_numbers(tab) == "1 3 4 5 6"

  tab.click("Reopen track 2")
  expect sign_numbers(tab) == "1 2 3 4 5 6" and courses(tab)[1] == "2 Gallop 8.9s"
}

test "Tab reaches the button and Enter reopens, and then it keeps the focus and does nothing" {
  set_time_limit(400s)
  tab = open_fair()
  tab.press_in("Close track 3", "enter")
  for _ in 0..12 {
    if not tab.is_focused(button("Reopen track 3")) { tab.press("tab") }
  }

  for _ in 0..2 {
    tab.press("enter")
    expect sign_numbers(tab) == "1 2 3 4 5" and tab.is_focused(button("Reopen a track"))
  }
}

test "a key on the button doesn't take the last room from a stroke that the mouse is drawing" {
  set_time_limit(400s)
  tab = open_fair()
  tab.click("Pause")
  for y in [F32(295), 480, -420] { drag(tab, [vec2(-300, y), vec2(300, y)].map(pixel_of)) }
  tab.click(css("[aria-label='Track 6'] .pace"))
  tab.click("Close track 6")

  press_through(tab, [vec2(-300, 295), vec2(300, 295)].map(pixel_of))
  tab.press_in("Reopen track 6", "enter")
  expect sign_numbers(tab) == "1 2 3 4 5 7 8"

  // The closed track was a trot, and the drawn one takes its number.
  tab.pointer_up()
  expect tab.texts(css("[aria-label='Track 6'] .pace")) == ["Gallop"]
  expect tab.is_disabled(button("Reopen a track"))
}

fn expect_controls_fit(tab: BrowserTab, width: Int, height: Int) {
  controls = tab.bounding_boxes(css(".controls input, .controls button"))
  panels = if tab.count(css("aside")) == 0 { [] } else { tab.bounding_boxes(css("aside")) }
  expect controls.size == 7 and not tab.overflows_horizontally(css(".controls, .controls > *"))
  for box in controls {
    expect 0.0 <= box.x <= F64(width) - box.width and 0.0 <= box.y <= F64(height) - box.height
    expect (controls + panels).filter(other => other.overlaps(box)) == [box]
  }

  // A finger needs this much.
  expect controls[1..].all(box => box.width >= 36.0 and box.height >= 44.0)
}

test "on a touch screen, every control is in the window, clear of the others, and can be pressed" {
  set_time_limit(400s)
  tab = open_fair(is_touch: true)
  for number in [1, 2, 3, 4] { tab.click("Close track {number}") }
  var next = 4
  for _ in 0..2 {
    for (width, height) in [(379, 700), (380, 700), (640, 320), (767, 320), (768, 320)] {
      tab.resize(width, height)
      wait(200ms)
      expect_controls_fit(tab, width, height)
    }

    for height in [320, 568] {
      tab.resize(320, height)
      wait(200ms)
      expect_controls_fit(tab, 320, height)

      // A tap fails if something else is on top.
      for label in ["Barrel organ", "Ride along", "Pause", "Play", "Reopen track {next}"] {
        tab.tap(button(label))
      }

      tab.tap("Paddock size")
      next -= 1
    }

    tab.tap(button("Scoreboard"))
  }

  expect sign_numbers(tab) == "1 2 3 4 5"
}
