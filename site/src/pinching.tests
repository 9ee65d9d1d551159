// The page, for someone who puts two fingers on a phone.
import shading { Vec2, vec2 }
import test_tabs { BrowserTab, css, wait }
import ./looking { courses, is_close, open_fair, opening_courses }

with test_tabs

// These are on track 3's buttons.
const walk = vec2(146, 341)
const cross = vec2(203, 341)

data Finger { from: Vec2, to: Vec2 }

fn paused_phone() -> BrowserTab {
  tab = open_fair(width: 390, height: 800, is_touch: true)
  tab.click("Pause")
  tab
}

// The fingers land, move and lift in this order.
fn touch(tab: BrowserTab, fingers: [Finger]) {
  for i, finger in fingers {
    tab.finger_down(css(".fair"), F64(finger.from.x), F64(finger.from.y), finger: i + 1)
  }

  for i, finger in fingers {
    tab.finger_move(css(".fair"), F64(finger.to.x), F64(finger.to.y), finger: i + 1)
  }

  wait(100ms)
  for i in 0..fingers.size { tab.finger_up(i + 1) }
  wait(100ms)
}

test "a pinch with one finger on a sign's button zooms, and drags nothing, whichever lands first" {
  set_time_limit(400s)
  tab = paused_phone()
  fingers = [
    Finger { from: walk, to: vec2(74, 245) },
    Finger { from: vec2(186, 401), to: vec2(258, 497) },
  ]
  touch(tab, if each(true, false) { fingers } else { fingers.reversed() })
  expect is_close(tab) and courses(tab) == opening_courses
}

// A browser that zooms the page takes the fingers away from it, so the fair wouldn't zoom too.
test "a pinch on two buttons zooms the fair and presses neither, and then a tap presses one" {
  set_time_limit(400s)
  tab = paused_phone()
  touch(tab, [Finger { from: walk, to: vec2(50, 341) }, Finger { from: cross, to: vec2(299, 341) }])
  expect is_close(tab) and courses(tab) == opening_courses

  tab.click("Start over")
  wait(200ms)
  pace = css("[aria-label='Track 3'] .pace")
  tab.tap(pace)
  expect tab.texts(pace) == ["Gallop"] and tab.count(css(".snore")) == 0
}
