fn sized(width: F32, height: F32) -> Camera {
  var camera = Camera()
  camera.resize(vec2(width, height))
  camera
}

fn shows(camera: Camera, place: Vec2) -> Bool {
  pixel = camera.to_window(place)
  -0.1 < pixel.x < camera.window.x + 0.1 and -0.1 < pixel.y < camera.window.y + 0.1
}

test "the whole fairground is in sight, and a pixel leads back to its place" {
  camera = each(sized(1280, 800), sized(390, 800), sized(2400, 500))
  expect shows(camera, grounds.fairground.low) and shows(camera, grounds.fairground.high)

  place = vec2(300, -120)
  expect (camera.to_ground(camera.to_window(place)) - place).length() < 0.01
}

test "in a tall window, the paddock is below the carousel" {
  camera = sized(390, 800)
  apart = camera.to_window(grounds.green.center) - camera.to_window(grounds.carousel.center)
  expect apart.y > 400 and apart.x.abs() < 10
}

test "making room for the scoreboard doesn't turn the fair" {
  var camera = Camera()
  camera.resize(vec2(664, 768), page_width: 1024)
  expect shows(camera, grounds.fairground.low) and shows(camera, grounds.fairground.high)
  apart = camera.to_window(grounds.green.center) - camera.to_window(grounds.carousel.center)
  expect apart.x > 400 and apart.y.abs() < 10
}

test "zooming keeps what's under the pointer there, and zooming out shows everything again" {
  var camera = each(sized(1280, 800), sized(390, 800))
  pixel = camera.to_window(grounds.green.center)
  camera.move(pixel, pixel, 4)
  expect camera.is_close() and not shows(camera, grounds.carousel.center)
  expect (camera.to_window(grounds.green.center) - pixel).length() < 0.1

  camera.move(vec2(5, 5), vec2(300, 5), 0.001)
  expect shows(camera, grounds.fairground.low) and shows(camera, grounds.fairground.high)
}

// A crowded sign can jump for the least movement of the view.
test "once the view seems to have stopped, it has, after a pull or a ride" {
  var camera = each(sized(1280, 720), sized(320, 320))
  area = each(grounds.fairground, grounds.meadow)
  if area == grounds.fairground { camera.close_in(grounds.green.center, 5) }

  // These go on until a second moves neither corner by a quarter of a pixel.
  var before = Camera()
  while [area.low, area.high].any(
    corner => (camera.to_window(corner) - before.to_window(corner)).length() > 0.25
  ) {
    before = camera
    for _ in 0..60 {
      camera.take_in(area, 1.0 / 60)
      camera.pull_back(1.0 / 60)
    }
  }

  expect camera == before and shows(camera, area.low) and shows(camera, area.high)
}
