import ../camera { Camera }
import ../grounds { Area, fairground }
import ../testing/places { place_from }

fn zoomed_right_in(window: Vec2, fair: Area) -> Camera {
  var camera = Camera()
  camera.resize(window)
  camera.take_in(fair, 10)
  camera.move(window / 2, window / 2, 1000)
  camera
}

test "a pinch gets close enough to read the numbers on a phone, after a long pull" {
  fair = fairground.including(vec2(0, -1150), 42)
  expect zoomed_right_in(vec2(800, 390), fair).scale() > legible_scale
}

type Side = Int where 300 <= it <= 4000

test "and so it does in any window, however far the tracks reach" (
  width: Side,
  height: Side,
  reach: [(i8, i8); 2],
) {
  var fair = fairground
  for (x, y) in reach { fair = fair.including(place_from(x, y), 42) }
  expect zoomed_right_in(vec2(F32(width), F32(height)), fair).scale() > legible_scale
}
