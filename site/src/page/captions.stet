// Words that are pinned to things on the ground.
import icons { Icon }
import shading { Vec2, vec2 }
import ../coats
import ../naps
import ../poses
import ../rules/animal { species_of }
import ../spotlight { pool_radius }
import ./pinned { Pinned }
import ./session

// A caption is kept this far from the sides of the window, so that all of it shows.
const side_margin: F32 = 110

// Where a caption goes, in pixels, to be this far above a place.
fn above(place: Vec2, height: F32) -> Vec2 {
  camera = session.world.camera
  pixel = camera.to_window(place) - vec2(0, height * camera.scale())
  vec2(max(min(pixel.x, camera.window.x - side_margin), side_margin), max(pixel.y, 82))
}

fn title_of(number: Int) -> Text {
  "No. {number.with_commas()}, the {coats.name_of(number)} {species_of(number).name}"
}

pub view StragglerCard() {
  straggler = session.world.straggler() else return

  <Pinned
    class="caption straggler"
    pixel={above(session.world.spotlight.place, pool_radius(session.world.camera))}
  >
    <strong>"{session.world.procession.waiting().with_commas()} waiting for"</strong>
    <span>{title_of(straggler.number)}</span>
    if straggler.is_asleep(session.world.procession.now) { <em>"Fast asleep. Tap to wake it."</em> }
  </Pinned>
}

pub view MountCard() {
  :following(number) = session.ride else return
  pose = poses.of_number(number, session.world) else return

  if session.world.straggler()?.number != number {
    <Pinned class="caption mount" pixel={above(pose.place, 17)}>{title_of(number)}</Pinned>
  }
}

pub view Snores() {
  for sleeper in naps.sleepers(session.world.procession) key sleeper.number {
    pose = poses.of_number(sleeper.number, session.world) else continue
    pixel = session.world.camera.to_window(pose.place)
    <Pinned class="snore" aria-hidden="true" pixel={pixel}>"zZ"</Pinned>
  }
}

pub view Crosshair() {
  pixel = session.crosshair.pixel else return

  <Pinned
    class="crosshair"
    class.pressing={session.hand.is_pressing()}
    aria-hidden="true"
    pixel={pixel}
  >
    <Icon name={icons.crosshair}/>
  </Pinned>
}
