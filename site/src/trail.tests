import shading { vec2 }

fn is_near(a: Vec2, b: Vec2) -> Bool { (a - b).length() < 0.01 }

test "a trail is followed by distance, around its corners" {
  trail = Trail.through([vec2(0, 0), vec2(120, 0), vec2(120, 0), vec2(120, 240)])
  expect trail.length == 360
  expect is_near(trail.at(50), vec2(50, 0)) and is_near(trail.at(200), vec2(120, 80))
  expect is_near(trail.at(-5), vec2(0, 0)) and is_near(trail.at(999), vec2(120, 240))
  expect is_near(trail.heading(999), vec2(0, 1)) and is_near(trail.beside(50, 7), vec2(50, 7))
  expect trail.nearest(vec2(150, 121)) == 240
}

test "a trail that goes nowhere stays where it is" {
  expect Trail.through([vec2(3, 4), vec2(3, 4)]).smoothed(2).at(1) == vec2(3, 4)
}
