import shading { vec2 }

fn drag(edit world: World, from: Vec2, to: Vec2) {
  var hand = Hand()
  hand.press(world.camera.to_window(from), world)
  hand.move_to(world.camera.to_window(to))
  hand.lift(edit world, :gallop)
}

test "dragging a track longer leaves thousands waiting for one straggler" {
  var world = World()
  expect world.procession.waiting() < 600
  drag(edit world, world.route_of(0).at(450), vec2(0, -1100))

  var most_waiting = 0, longest_halt = 0, halt = 0
  for _ in 0..30 * 60 {
    rejoined = copy world.procession.rejoined
    world.step()
    halt = if world.procession.rejoined == rejoined { halt + 1 } else { 0 }
    longest_halt = max(longest_halt, halt)
    if halt > 0 { most_waiting = max(most_waiting, world.procession.waiting()) }
  }

  expect most_waiting > 2000 and longest_halt > 10 * 60
}

test "a stroke on the grass makes a track, and a slip doesn't" {
  var world = World()
  drag(edit world, vec2(-400, -450), vec2(-380, -450))
  expect world.routes.size == 5

  drag(edit world, vec2(-400, -450), vec2(300, -450))
  expect world.track_at(vec2(0, -450)) == 5 and world.procession.tracks[5].pace == :gallop
}

test "where two tracks cross, the one on top is picked up" {
  var world = World()
  crossing = world.route_of(0).at(450)
  drag(edit world, crossing - vec2(100, 200), crossing + vec2(100, 200))
  expect world.track_at(crossing) == 5
}
