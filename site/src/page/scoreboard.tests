// The scoreboard, as a browser shows it.
import shading { vec2 }
import test_tabs { BoundingBox, BrowserTab, css, wait }
import ../testing/browsing {
  back_in_order, button, column, drag, open_fair, pixel_of, point_at, press_through,
}

with test_tabs

fn open_scoreboard() -> BrowserTab {
  tab = open_fair()
  expect tab.count(css("aside")) == 0 and tab.attribute("Scoreboard", "aria-pressed") == "false"
  tab.click("Scoreboard")
  tab
}

fn headline(tab: BrowserTab) -> Text { tab.texts(css(".headline")).join("") }

fn is_dimmed(tab: BrowserTab) -> Bool {
  expect (tab.attribute(css("ol"), "aria-busy") == "true") == (headline(tab) == "Rehearsing…")
  headline(tab) == "Rehearsing…"
}

test "the rows follow the paddock's size and the open tracks, even during a pause" {
  set_time_limit(400s)
  tab = open_scoreboard()
  expect column(tab, ".numeral") == "2 5 4 1 3" and not is_dimmed(tab)
  expect column(tab, ".course b") == "Gallop Gallop Trot Trot Walk"
  expect column(tab, ".course > :last-child") == "8.9s 10.0s 12.8s 14.2s 15.7s"
  for figure in ["promised", "delivered", "turns"] {
    expect column(tab, ".{figure} .amount") == "30 60 90 120 150"
  }

  tab.click("Pause")
  tab.type("Paddock size", "1200")
  expect is_dimmed(tab)
  wait(2s)
  expect not is_dimmed(tab) and headline(tab) == "5 tracks promise 150 a second, and deliver 76."
  expect column(tab, ".delivered .amount") == "30 60 76 76 76"
  expect column(tab, ".gain") == "+30 +30 +16 +0 +0" and column(tab, "em") == ""
  expect column(tab, ".turns .amount") == "30 60 75 69 63"

  // All the bars are on one scale.
  bars = tab.bounding_boxes(css(".bars i")).map(bar => bar.width)
  for i, amount in [30, 30, 30, 60, 60, 60, 90, 76, 75, 120, 76, 69, 150, 76, 63] {
    expect (bars[i] - F64(amount) * bars[12] / 150.0).abs() < 0.1
  }

  tab.click("Close track 2")
  expect is_dimmed(tab)
  wait(2s)
  expect column(tab, ".numeral") == "5 4 1 3" and not is_dimmed(tab)
  expect column(tab, ".delivered .amount") == "30 60 69 69"
  expect column(tab, ".turns .amount") == "30 60 68 63"

  for number in [1, 3, 4, 5] { tab.click("Close track {number}") }
  tab.click("Play")
  wait(2s)
  expect headline(tab) == "No track is open." and tab.count(css("li")) == 0
  expect tab.is_visible("Gate waits: no open track")

  tab.click("Start over")
  expect headline(tab) == "Rehearsing…"
  wait(2s)
  expect headline(tab) == "5 tracks promise 150 a second, and deliver 150."
}

test "with a paddock of 400, track 3 is never chosen, and the gate says that the paddock is booked" {
  set_time_limit(400s)
  tab = open_scoreboard()
  tab.type("Paddock size", "400")
  wait(2s)
  expect column(tab, ".delivered .amount") == "30 32 32 32 32"
  expect column(tab, ".turns .amount") == "30 31 26 24 21"
  expect column(tab, "em") == "never chosen" and column(tab, ".course:has(~ * em) .numeral") == "3"
  expect tab.is_visible("Gate waits: paddock booked")
}

test "a change that overtakes a rehearsal never leaves its rows undimmed" {
  set_time_limit(400s)
  tab = open_scoreboard()
  for gap in [100ms, 150ms, 155ms, 160ms] {
    tab.type("Paddock size", "400")
    wait(gap)
    tab.type("Paddock size", "1200")
    always(
      () => headline(tab) is "Rehearsing…" | "5 tracks promise 150 a second, and deliver 76.",
      () => wait(400ms),
    )
    expect not is_dimmed(tab)
  }
}

test "a new pace reorders the rows, and they stay dimmed for as long as a track is moving" {
  set_time_limit(400s)
  tab = open_scoreboard()
  tab.click(css("[aria-label='Track 2'] .pace"))
  wait(2s)
  expect column(tab, ".numeral") == "5 2 4 1 3"

  // This is on track 4, now that the fair has made room for the panel.
  press_through(tab, [vec2(370, 360)])
  for i in 1..=8 {
    point_at(tab, vec2(370, 360 + F32(i) * 20))
    wait(100ms)
    expect is_dimmed(tab)
  }

  tab.pointer_up()
  wait(2s)
  expect column(tab, ".numeral") == "5 2 1 3 4" and not is_dimmed(tab)
}

fn caption(tab: BrowserTab) -> Text { tab.texts(css(".total")).join("") }

// The amounts that a line of the record's chart stands for, on a scale that goes up to `top`.
fn charted(tab: BrowserTab, series: Str, top: Int) -> List<F64> {
  path = tab.attribute(css("path.line.{series}"), "d") else panic("a line has a path")
  levels = (path.cut(' ').1 else "").replace("h1", "").split('V').list()
  levels.map(level => (100.0 - (level.to_float() else panic("it's a number"))) * F64(top) / 100.0)
}

test "the record goes on while the panel is shut, stands still in a pause, and starts over" {
  set_time_limit(1600s)
  tab = open_fair()
  tab.click("Start over")
  wait(45s)
  tab.click("Pause")
  tab.click("Scoreboard")
  wait(3s)

  // Seconds 59 to 73 are a stall, and the rush begins in 74.
  expect tab.texts(css(".axis span")) == ["300/s", "0", "3,000", "0"]
  (left, waiting) = (charted(tab, "left", 300), charted(tab, "waiting", 3000))
  expect left.size == 77 and caption(tab).ends_with(" left in the last 77 seconds.")
  expect left[57..74].map(amount => amount.round()) == [25.0] + List.filled(15, 0.0) + [220.0]
  expect (waiting[72] - 2763.0).abs() <= 1.5
  expect charted(tab, "promised", 300) == List.filled(77, 150.0)

  tab.click("Start over")
  expect caption(tab) == "2,227 left in the last 32 seconds."
  tab.click("Scoreboard")
  tab.click("Start over")
  expect tab.count(css("aside")) == 0
}

test "the fair goes just the same with the panel open, or opened and shut again and again" {
  set_time_limit(1200s)
  is_toggled = each(false, true)
  tab = open_scoreboard()
  tab.click("Start over")
  for _ in 0..12 {
    wait(10s)
    if is_toggled { tab.click(button("Scoreboard")) }
  }

  expect back_in_order(tab) == 17_476
  expect caption(tab) == "15,249 left in the last 120 seconds."
}

test "the keys open the panel, go into it, and shut it" {
  set_time_limit(400s)
  tab = open_fair()
  tab.press_in(button("Scoreboard"), "enter")
  expect tab.attribute(button("Scoreboard"), "aria-pressed") == "true"
  tab.press("tab")
  expect tab.is_focused(css("aside"))

  for key in ["enter", "space", "left", "+"] { tab.press(key) }
  expect tab.count(css(".crosshair, .snore")) == 0
  tab.press("escape")
  expect tab.count(css("aside")) == 0 and tab.is_focused(button("Scoreboard"))
}

fn with_eight_rows(is_touch: Bool) -> BrowserTab {
  tab = open_fair(is_touch: is_touch)
  for y in [F32(295), 480, -420] { drag(tab, [vec2(-300, y), vec2(300, y)].map(pixel_of)) }
  tab.click("Scoreboard")
  wait(3s)
  expect tab.count(css("li")) == 8
  tab
}

fn holds(outer: BoundingBox, inner: BoundingBox) -> Bool {
  outer.x <= inner.x <= outer.x + outer.width - inner.width
    and outer.y <= inner.y <= outer.y + outer.height - inner.height
}

test "in a wide window, the fair is beside the panel, and nothing that's done on that reaches it" {
  set_time_limit(400s)
  tab = with_eight_rows(each(false, true))
  for (width, height) in [
    (2000, 1400), (1280, 720), (1024, 768), (1600, 560), (940, 640), (700, 320), (939, 559),
    (940, 560),
  ] {
    tab.resize(width, height)
    wait(200ms)
    panel = tab.bounding_box(css("aside"))
    expect holds(tab.bounding_box(css("main")), panel)
    others = tab.bounding_boxes(css("canvas, .track, .name, .controls, header dl"))
    expect not others.any(other => other.overlaps(panel))
    signs = tab.bounding_boxes(css(".track, .name"))
    expect signs.size == 10 and signs.all(sign => signs.count(other => other.overlaps(sign)) == 1)
    expect signs.all(sign => holds(tab.bounding_box(css("canvas")), sign))
    expect signs[1].x > signs[0].x + 100.0
    if width >= 940 {
      expect tab.bounding_boxes(css("aside section")).all(part => holds(panel, part))
    }
  }

  // This leaves room for a stroke to make a track.
  tab.click("Start over")
  tab.click("Pause")
  wait(2s)
  before = tab.bounding_boxes(css(".track"))
  tab.click(css("aside"))
  tab.scroll_by(css("aside"), 0.0, -400.0)
  tab.point_at(css("aside"), 100.0, 250.0)
  tab.pointer_down()
  for x in [F32(500), 300, 200] { point_at(tab, vec2(x, 340)) }
  tab.pointer_up()
  wait(500ms)
  expect tab.bounding_boxes(css(".track")) == before and tab.count(css(".snore")) == 0
}

test "on a touch screen of 320 by 320, all of the panel can be scrolled to, and it covers no control" {
  set_time_limit(400s)
  tab = with_eight_rows(true)
  for (width, height) in [(699, 500), (390, 800), (320, 320)] {
    tab.resize(width, height)
    wait(200ms)
    expect not tab.overflows_horizontally(css("aside"))
    for control in tab.bounding_boxes(css("button, label")) {
      expect holds(tab.bounding_box(css("main")), control)
      expect not control.overlaps(tab.bounding_box(css("aside")))
    }
  }

  panel = tab.bounding_box(css("aside"))
  parts = css("aside li, .total, .plot")
  var seen = tab.bounding_boxes(parts).map(part => holds(panel, part))
  expect seen.has(false)
  for _ in 0..5 {
    tab.finger_down(css("aside"), 150.0, 200.0)
    tab.finger_move(css("aside"), 150.0, 120.0)
    tab.finger_up()
    for i, part in tab.bounding_boxes(parts) { seen[i] = seen[i] or holds(panel, part) }
  }

  expect not seen.has(false)
  tab.press_in(css("aside"), "home")
  wait(1s)
  expect holds(panel, tab.bounding_box(css(".headline")))

  for label in ["Barrel organ", "Ride along", "Pause", "Start over", "Paddock size", "Scoreboard"] {
    tab.tap(label)
  }

  expect tab.count(css("aside")) == 0 and tab.is_visible("Close track 1")
}
