test "an animal goes from the gate to the big top without a jump" {
  var world = World()
  number = world.procession.released + 1
  while of_number(number, world) is none { world.step() }

  var last_place = grounds.gatehouse.center, footings = List<Footing>()
  while of_number(number, world) is some(pose) {
    longest_move: F32 = if footings.is_empty() { grounds.gatehouse.radius } else { 20 }
    expect (pose.place - last_place).length() < longest_move
    if footings.last() != pose.footing { footings.push(pose.footing) }
    last_place = pose.place
    world.step()
  }

  expect footings == [:carousel, :route, :green, :avenue]
  expect grounds.big_top.distance_to(last_place) < 0
}
