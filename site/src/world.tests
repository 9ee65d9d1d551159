pub fn run_for(edit world: World, seconds: Int) {
  for _ in 0..seconds * ticks_per_second { world.step() }
}

test "the gate finds a use for each of the first five tracks" {
  var world = World()
  run_for(edit world, 10)
  expect world.routes.size == 5
  for id, _ in world.routes {
    expect world.procession.animals.count(animal => animal.track == id) > 300
  }
}

test "the parade is every number in turn, up to the last that left the paddock" {
  world = World()
  marchers = world.parade.marchers
  expect marchers.size > 1000
  expect marchers.map(marcher => marcher.number).reversed()
    == List.filled_by(marchers.size, i => world.procession.rejoined - i)
}
