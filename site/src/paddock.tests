import ./rules/gate

test "the places fill their circle evenly, and the next to leave is at the exit" {
  places = List.filled_by(4000, i => Paddock().place_of(i + 1))
  circle = circle_for(4000)
  expect places.all(place => circle.distance_to(place) < 12)
  expect (places[0] - exit).length() < exit_half_width

  // A circle of half the radius has a quarter of the area.
  expect 900 < places.count(place => circle.distance_to(place) < -circle.radius / 2) < 1100
}

test "a crowd that's all there streams out in order, and not all at once" {
  var procession = Procession(250), paddock = Paddock()
  _ = procession.open_track(:trot, 1)
  while procession.release() {}
  for _ in 0..gate.boarding_ticks + 250 * gate.headway_ticks { procession.tick() }

  var leavers = paddock.usher(edit procession)
  expect leavers.size == 5
  for _ in 0..120 { leavers += paddock.usher(edit procession) }
  expect leavers == List.filled_by(250, i => i + 1)
}
