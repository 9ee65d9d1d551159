import ./rules/gate
import ./rules/procession { Capacity }

test "the places fill their circle evenly, and the next to leave is at the exit" {
  places = List.filled_by(4000, i => Paddock().place_of(i + 1))
  circle = circle_for(4000)
  expect places.all(place => circle.distance_to(place) < 12)
  expect (places[0] - exit).length() < exit_half_width

  // A circle of half the radius has a quarter of the area.
  expect 900 < places.count(place => circle.distance_to(place) < -circle.radius / 2) < 1100
}

test "a crowd that's all there streams out in order, and not all at once" {
  var procession = Procession(250), paddock = Paddock()
  _ = procession.open_track(0, :trot, 1)
  while procession.release() {}
  for _ in 0..gate.boarding_ticks + 250 * gate.headway_ticks { procession.tick() }

  var leavers = paddock.usher(edit procession)
  expect leavers.size == 5
  for _ in 0..120 { leavers += paddock.usher(edit procession) }
  expect leavers == List.filled_by(250, i => i + 1)
}

// The first animal is on a track of its own, which is too long to finish. The rest are all home.
fn held_up(size: Capacity) -> Procession {
  var procession = Procession(size)
  _ = procession.open_track(0, :trot, 1)
  _ = procession.release()
  procession.set_length(0, 1_000_000_000)
  for id in 1..gate.most_tracks { _ = procession.open_track(id, :trot, 1) }
  while procession.waiting() < size - 1 {
    while procession.release() {}
    for _ in 0..100 { procession.tick() }
  }

  procession
}

fn farthest_outside(paddock: Paddock, procession: Procession) -> F32 {
  waiting = procession.animals.filter(animal => animal.is_in_paddock)
  waiting.map(animal => paddock.fence().distance_to(paddock.place_of(animal.number))).max() else 0
}

test "the fence takes in a crowd at once, up to the largest, and stays on the green" {
  size: Capacity = each(2, 400, 1500, largest_paddock)
  var procession = held_up(size), paddock = Paddock()
  for _ in 0..60 {
    expect paddock.usher(edit procession) == []
    expect farthest_outside(paddock, procession).abs() < 0.5
  }

  expect green.distance_to(paddock.fence().center - vec2(0, paddock.fence().radius)) < 0
}

test "the fence comes back in once the crowd has left" {
  var procession = held_up(1500), paddock = Paddock()
  _ = paddock.usher(edit procession)
  procession.set_length(0, 1)
  procession.tick()
  for _ in 0..420 {
    _ = paddock.usher(edit procession)
    expect farthest_outside(paddock, procession) < 0.5
  }

  expect procession.rejoined == 1500 and paddock.span < 61
}
