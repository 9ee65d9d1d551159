import ../camera { Camera }
import ../grounds { Area, fairground }

fn zoomed_right_in(window: Vec2, fair: Area) -> Camera {
  var camera = Camera()
  camera.resize(window)
  camera.take_in(fair, 10)
  camera.move(window / 2, window / 2, 1000)
  camera
}

test "a pinch gets close enough to read the numbers on a phone, after a long pull" {
  fair = fairground.including(vec2(0, -1150), 42)
  expect zoomed_right_in(vec2(800, 390), fair).scale() > legible_scale
}
