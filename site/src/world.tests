pub fn run_for(edit world: World, seconds: Int) {
  for _ in 0..seconds * ticks_per_second { world.step() }
}

test "the gate finds a use for each of the first four tracks" {
  var world = World()
  run_for(edit world, 10)
  expect world.routes.size == 4
  for id, _ in world.routes {
    expect world.procession.animals.count(animal => animal.track == id) > 300
  }
}
