fn is_sound(route: Trail) -> Bool {
  carousel.distance_to(route.at(0)).abs() < 0.5
    and green.distance_to(route.at(route.length)).abs() < 0.5
    and route.points.all(point => (meadow.nearest(point) - point).length() < 0.5)
    and route.points.all(point => obstacles.all(circle => circle.distance_to(point) > -0.5))
}

// These reach a little way past every edge of the meadow.
fn place_from(x: i8, y: i8) -> Vec2 { vec2(F32(x), F32(y)) * 12 }

test "any scribble on the grass makes a route from the carousel to the green" (
  scribble: List<(i8, i8)>,
) {
  stroke = scribble.map(((x, y)) => place_from(x, y))
  if stroke.any(is_on_grass) { expect is_sound(along(stroke)) }
}

test "so does any pull" (grip: u8, x: i8, y: i8) {
  expect is_sound(pulled(bowed(-100, 20), F32(grip) * 4, place_from(x, y)))
}

test "and so does one pull after another" (pulls: [(u8, i8, i8); 5]) {
  var route = bowed(-100, 20)
  for (along, x, y) in pulls {
    grip = route.length * F32(along) / 255
    route = pulled(route, grip, meadow.nearest(place_from(x, y)) - route.at(grip))
    expect is_sound(route)
  }
}

test "a route follows its stroke, whichever way that was drawn" {
  stroke: List<Vec2> = [vec2(-300, -300), vec2(0, -300), vec2(200, -300)]
  route = along(each(stroke, stroke.reversed()))
  expect (route.at(route.nearest(stroke[1])) - stroke[1]).length() < 8
  expect route.length < 1100
}

test "a pulled route follows the hand, and keeps its ends" {
  before = bowed(0, 0)
  hand = before.at(400) + vec2(0, -500)
  after = pulled(before, 400, vec2(0, -500))
  expect (after.at(after.nearest(hand)) - hand).length() < half_width
  expect after.length > before.length + 400
  expect (after.at(0) - before.at(0)).length() < 0.5
  expect (after.at(after.length) - before.at(before.length)).length() < 0.5
}

test "a stroke through the very middle of the green goes around it" {
  expect is_sound(along([vec2(972, -60), vec2(0, -60)]))
}
