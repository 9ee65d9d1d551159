fn ride_for(edit ride: Ride, edit world: World, seconds: Int) {
  for _ in 0..seconds * 60 {
    world.step()
    ride.steer(edit world, 1.0 / 60.0)
  }
}

test "a ride keeps its animal near the middle of the window, and ends with the whole fair" {
  var world = World()
  var ride = Ride.begin(world)
  number = copy world.procession.released
  for _ in 0..5 {
    ride_for(edit ride, edit world, 5)
    pose = poses.of_number(number, world) else panic("the animal should still be out")
    expect world.camera.is_close()
    expect (world.camera.to_window(pose.place) - world.camera.window / 2).length() < 130
  }

  ride_for(edit ride, edit world, 30)
  expect ride == :pulling_back and not world.camera.is_close()
}
