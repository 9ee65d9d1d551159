// Riding along: the camera follows one animal until it reaches the big top, and then pulls back.
import ./poses
import ./world { World }

pub type Ride = off | following(Int) | pulling_back

// It's the straggler if there is one, and otherwise the animal that has just left the gate.
pub fn Ride.begin(world: World) -> Ride {
  :following(world.straggler()?.number else world.procession.released)
}

pub fn Ride.steer(edit self, edit world: World, seconds: F32) {
  if self is :following(number) and poses.of_number(number, world) is some(pose) {
    world.camera.close_in(pose.place, seconds)
  } else if self != :off {
    world.camera.pull_back(seconds)
    self = :pulling_back
  }
}
