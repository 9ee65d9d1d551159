import shading { vec2 }
import ./naps

test "it starts in the middle of the window, and stops at the edge" {
  var visit = Visit(), crosshair = Crosshair()
  crosshair.show(edit visit)
  expect crosshair.pixel == vec2(640, 400)
  crosshair.nudge(edit visit, vec2(-700, 700), 1)
  expect crosshair.pixel == vec2(0, 800) and visit.world == Visit().world
}

test "a stroke makes its track whether a grip, a tap or hiding ends it, and taps nobody" {
  var visit = Visit(), crosshair = Crosshair()
  crosshair.nudge(edit visit, vec2(-200, 180), 1)
  crosshair.press(edit visit)
  crosshair.nudge(edit visit, vec2(300, -200), 1)
  if each(true, false) {
    crosshair.hide(edit visit)
  } else {
    crosshair.press(edit visit, is_tap: each(true, false))
  }

  expect visit.world.layout.on_ground.size == 6 and not visit.hand.is_pressing()
  expect naps.sleepers(visit.world.procession).is_empty()
}

test "zoomed in, a grip on the grass takes the ground along" {
  var visit = Visit(), crosshair = Crosshair()
  crosshair.nudge(edit visit, vec2(0, 180), 1)
  crosshair.nudge(edit visit, Vec2.zero(), 3)
  place = visit.world.camera.to_ground(vec2(640, 580))
  crosshair.press(edit visit)
  crosshair.nudge(edit visit, vec2(60, 0), 1)
  expect (visit.world.camera.to_window(place) - vec2(700, 580)).length() < 0.1
}
