import ./testing/places { distance_from, place_from }

fn is_sound(route: Trail) -> Bool {
  carousel.distance_to(route.at(0)).abs() < 0.5
    and green.distance_to(route.at(route.length)).abs() < 0.5
    and route.points.all(point => (meadow.nearest(point) - point).length() < 0.5)
    and route.points.all(point => obstacles.all(circle => circle.distance_to(point) > -0.5))
}

test "any scribble on the grass makes a route from the carousel to the green" (
  scribble: List<(i8, i8)>,
) {
  stroke = scribble.map(((x, y)) => place_from(x, y))
  if stroke.any(is_on_grass) { expect is_sound(from_stroke(stroke)) }
}

test "so does any pull" (grip: u8, x: i8, y: i8) {
  expect is_sound(pulled(bowed(-100, 20), F32(grip) * 4, place_from(x, y)))
}

test "and so does one pull after another" (pulls: [(u8, i8, i8); 5]) {
  var route = bowed(-100, 20)
  for (along, x, y) in pulls {
    grip = route.length * F32(along) / 255
    route = pulled(route, grip, meadow.nearest(place_from(x, y)) - route.at(grip))
    expect is_sound(route)
  }
}

test "a route follows its stroke, whichever way that was drawn" {
  stroke: List<Vec2> = [vec2(-300, -300), vec2(0, -300), vec2(200, -300)]
  route = from_stroke(each(stroke, stroke.reversed()))
  expect (route.at(route.nearest(stroke[1])) - stroke[1]).length() < 8
  expect route.length < 1100
}

test "a pulled route follows the hand, and keeps its ends" {
  before = bowed(0, 0)
  hand = before.at(400) + vec2(0, -500)
  after = pulled(before, 400, vec2(0, -500))
  expect (after.at(after.nearest(hand)) - hand).length() < half_width
  expect after.length > before.length + 400
  expect (after.at(0) - before.at(0)).length() < 0.5
  expect (after.at(after.length) - before.at(before.length)).length() < 0.5
}

test "a stroke through the very middle of the green goes around it" {
  expect is_sound(from_stroke([vec2(972, -60), vec2(0, -60)]))
}

// A pull moves no point by more than itself, and a bend that it pushes into something may give way
// by as much again. The rest is for a hairpin's tip, which may fall between a trail's points.
test "a small pull makes a small change to any route, even one that runs along something" (
  scribble: [(i8, i8); 6],
  earlier: (u8, i8, i8)?,
  grip: u8,
  x: i8,
  y: i8,
) {
  stroke = scribble.map(((across, down)) => place_from(across, down))
  if not stroke.any(is_on_grass) { return }
  var before = from_stroke(stroke)
  if earlier is some((share, across, down)) {
    before = pulled(before, before.length * F32(share) / 255, place_from(across, down))
  }

  pull = vec2(F32(x), F32(y)) / 12
  after = pulled(before, before.length * F32(grip) / 255, pull)
  most = pull.length() * 2 + 15
  expect (after.length - before.length).abs() < most * 2 + before.length * 0.01
  expect before.points.all(point => distance_from(after, point) < most)
  expect after.points.all(point => distance_from(before, point) < most)
}

type Depth = Int where 100 <= it <= 250

// Its corners are 70 units apart across the open grass below the fair.
fn winding(depths: [Depth]) -> Trail {
  corners = List.filled_by(depths.size * 2 + 1, i => {
    vec2(F32(i) * 70 - 420, if i % 2 == 0 { 500 } else { 500 + F32(depths[i / 2]) })
  })

  from_stroke(Trail.through(corners).smoothed(3).points)
}

test "a pull carries the bends at its grip, whatever the rest of the route has to go around" (
  depths: [Depth; 6],
  grip: u8,
  x: i8,
  y: i8,
) {
  before = winding(depths)
  (held, pull) = (before.length * (0.3 + 0.4 * F32(grip) / 255), place_from(x, y))
  after = pulled(before, held, pull)
  for i in -6..=6 {
    carried = before.at(held + F32(i) * 12) + pull
    is_clear = (meadow.nearest(carried + 150) == carried + 150)
      and (meadow.nearest(carried - 150) == carried - 150)
      and obstacles.all(circle => circle.distance_to(carried) > 200)
    if is_clear {
      // This near the grip, a point moves by all but 3% of the pull.
      expect distance_from(after, carried) < 2 + pull.length() * 0.03
    }
  }
}

test "bends don't wear away, however often their track is nudged" (depths: [Depth; 6]) {
  before = winding(depths)
  var route = copy before
  for i in 0..20 {
    route = pulled(route, route.length / 2, vec2(if i % 2 == 0 { 9 } else { -9 }, 0))
  }

  expect route.length > before.length * 0.97
}

test "a route that already runs along things isn't rounded again by the least pull" {
  corners: List<(i8, i8)> = [(0, 0), (96, 0), (113, 89), (105, -31), (53, 48), (66, -66)]
  scribble = from_stroke(corners.map(((x, y)) => place_from(x, y)))
  before = pulled(scribble, scribble.length * 171 / 255, place_from(46, -115))
  expect pulled(before, 0, vec2(0, -0.1)).length > before.length * 0.99
}
