// The signs, as a browser lays them out.
import shading { vec2 }
import test_tabs { BrowserTab, css, wait }
import ../testing/browsing { drag, open_fair }

with test_tabs

fn expect_signs_clear(tab: BrowserTab, count: Int) {
  (signs, window) = (tab.bounding_boxes(css(".track")), tab.bounding_box(css("canvas")))
  others = tab.bounding_boxes(css(".name, .controls"))
  expect signs.size == count and others.size == 3
  for sign in signs {
    // None has outgrown its room.
    expect sign.width == 104.0 or sign.width == 183.0
    expect (signs + others).filter(other => other.overlaps(sign)) == [sign]
    expect 0.0 <= sign.x <= window.width - sign.width
    expect 0.0 <= sign.y <= window.height - sign.height
  }
}

// `point_at` fails if something else is on top there.
fn press_middle_of(tab: BrowserTab, button: Str) {
  box = tab.bounding_box(button)
  tab.point_at(button, box.width / 2.0, box.height / 2.0)
  tab.pointer_down()
  tab.pointer_up()
}

test "on a phone on its side, a long pull leaves the signs apart, and each closes its own track" {
  set_time_limit(180s)
  tab = open_fair(width: 800, height: 360)
  drag(tab, [vec2(410, 68), vec2(410, 2)], holding: 6s)
  wait(3s)
  tab.click("Pause")
  for i, number in [3, 2, 4, 5, 1] {
    expect_signs_clear(tab, 5 - i)
    press_middle_of(tab, "Close track {number}")
    expect tab.count(css("[aria-label='Track {number}']")) == 0
  }
}

fn phone_with_eight_tracks(is_touch: Bool = false) -> BrowserTab {
  tab = open_fair(width: 390, height: 800, is_touch: is_touch)
  for x in [F32(79), 129, 224] { drag(tab, [vec2(x, 400), vec2(x, 480)], holding: 100ms) }
  drag(tab, [vec2(55, 400), vec2(2, 400)], holding: 8s)
  wait(3s)
  tab
}

test "on a phone, eight signs are apart after a long pull, and stay where they are" {
  set_time_limit(720s)
  tab = phone_with_eight_tracks()
  expect_signs_clear(tab, 8)

  before = tab.bounding_boxes(css(".track"))
  wait(5s)
  expect tab.bounding_boxes(css(".track")) == before
}

// The controls are at their largest on a touch screen, and the toolbar when it explains the keys.
test "in windows on either side of each change of layout, the signs are clear of the rest" {
  set_time_limit(720s)
  tab = phone_with_eight_tracks(is_touch: true)
  tab.click("Pause")
  tab.focus(css("canvas"))
  tab.press("left")
  expect tab.is_visible("Gate waits: paddock booked") and tab.count(css(".keys")) == 1

  widths = [320, 320, 639, 640, 939, 940, 940, 2000]
  heights = [320, 568, 320, 320, 560, 559, 560, 1400]
  for i, width in widths {
    tab.resize(width, heights[i])
    wait(200ms)
    expect_signs_clear(tab, 8)

    // The layout allows this much for the names and the controls, whether or not a sign is near.
    em = (F64(width) * 0.013).clamp(12.8, 20.8)
    [gate, paddock] = tab.bounding_boxes(css(".name")) else panic("there should be two names")
    expect gate.width < 14.0 * em and paddock.width < 4.6 * em and gate.height < 1.51 * em
    bar = if width >= 640 and heights[i] < 560 { 50 } else { 75 }
    expect tab.bounding_box(css(".controls")).y >= F64(heights[i] - bar)
  }
}

test "on a phone, the gate's name and the controls are in the window, and clear of the figures" {
  set_time_limit(180s)
  tab = open_fair(width: 320, height: 320, is_touch: true)
  for name in ["Starting gate", "Gate waits: paddock booked"] {
    for (width, height) in [
      (320, 320), (320, 568), (390, 800), (640, 320), (720, 400), (940, 1400),
    ] {
      tab.resize(width, height)
      wait(200ms)
      figures = tab.bounding_boxes(css("header dl > div"))
      for box in tab.bounding_boxes(css(".controls > *"))
          + [tab.bounding_box(css(".name", text: name))] {
        expect box.x >= 0.0 and box.x + box.width <= F64(width)
        expect box.y >= 0.0 and box.y + box.height <= F64(height)
        expect not figures.any(figure => figure.overlaps(box))
      }
    }

    tab.type("Paddock size", "400")
    wait(2s)
  }
}

test "a sign that stands off its track is joined to it by a line in its pace's color" {
  set_time_limit(180s)
  tab = open_fair(width: 800, height: 360)
  expect tab.count(css(".lines line")) == 0
  drag(tab, [vec2(410, 68), vec2(410, 2)], holding: 6s)
  wait(3s)
  tab.click("Pause")

  // Only track 3, which is a walk, is left with no clear place.
  (line, sign) = (tab.bounding_box(css(".lines line")), css("[aria-label='Track 3']"))
  expect line.overlaps(tab.bounding_box(sign))
  expect tab.count(css(".lines .walk line")) == 1

  tab.click(css("[aria-label='Track 3'] .pace"))
  expect tab.count(css(".lines .gallop line")) == 1
}
