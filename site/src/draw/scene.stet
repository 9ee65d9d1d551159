// Draws the world, from the ground up.
import browser
import graphics { Frame, RenderPass, Texture }
import shading { mix }
import ../grounds
import ../hand { Hand }
import ../naps
import ../paddock
import ../poses
import ../ride { Ride }
import ../rules/gate { ticks_per_second }
import ../spotlight { pool_radius }
import ../world { World }
import ./atlas
import ./carousel
import ./confetti
import ./green
import ./herd { Herd }
import ./lawn
import ./outskirts { Outskirts }
import ./roads
import ./searchlight
import ./stage { Stage, crimson, ink }
import ./tents

// What's made once and kept on the GPU.
pub type Scene { carved: Texture, outskirts: Outskirts }

pub fn Scene.new() -> Scene { Scene { carved: atlas.paint(), outskirts: Outskirts() } }

pub fn Scene.draw(self, world: World, hand: Hand, ride: Ride, canvas: HTMLCanvasElement) {
  frame = Frame.new(canvas)
  picture = world.camera.picture()
  stage = Stage {
    camera: world.camera,
    pixel: picture.size.y / F32(frame.height),
    time: world.seconds(),
  }

  frame.render_to_screen(ink, (edit pass) => {
    pass.camera = picture
    lawn.draw(edit pass, stage)
    @outskirts.draw(edit pass, stage)
    draw_floors(edit pass, stage, world)
    draw_traffic(edit pass, stage, world, hand, @carved)
    draw_singled_out(edit pass, stage, world, ride, @carved)
    draw_limelight(edit pass, stage, world, @carved)
    if hand.sketch() is some(sketch) { roads.draw_sketch(edit pass, stage, sketch) }
  })
}

fn draw_floors(edit pass: RenderPass, stage: Stage, world: World) {
  carousel.draw_deck(edit pass, stage, world.is_gate_holding())
  green.draw(
    edit pass,
    stage,
    world.paddock.fence(),
    paddock.circle_for(F32(world.procession.capacity)),
  )
}

// Each road is drawn with its own animals, so that the next road can pass over both.
fn draw_traffic(edit pass: RenderPass, stage: Stage, world: World, hand: Hand, carved: Texture) {
  (animals, touched) = (Herd.of(world), hand.track(world))
  roads.draw_avenue(edit pass, stage)
  herd.draw(edit pass, stage, carved, animals.on_avenue)
  tents.draw(edit pass, stage, grounds.big_top, crimson, 0)
  for id in world.layout.on_ground {
    roads.draw_track(
      edit pass,
      stage,
      world.route_of(id),
      world.procession.tracks[id],
      touched == id,
    )
    herd.draw(edit pass, stage, carved, animals.on_routes[id])
  }

  herd.draw(edit pass, stage, carved, animals.at_either_end)
  carousel.draw_gate(edit pass, stage, world.is_gate_holding())
}

// Sleepers, and the animal that's being followed, would otherwise be lost in the crowd.
fn draw_singled_out(
  edit pass: RenderPass,
  stage: Stage,
  world: World,
  ride: Ride,
  carved: Texture,
) {
  var numbers = naps.sleepers(world.procession).map(animal => animal.number)
  if ride is :following(number) { numbers.push(number) }
  numbers.retain(number => number != world.straggler()?.number)

  chosen = numbers.filter_map(number => poses.of_number(number, world))
  searchlight.draw_rings(edit pass, stage, chosen.map(pose => pose.place))
  herd.draw(edit pass, stage, carved, chosen, max(pool_radius(world.camera), herd.animal_size))
}

fn draw_limelight(edit pass: RenderPass, stage: Stage, world: World, carved: Texture) {
  searchlight.draw(edit pass, stage, world.spotlight, world.paddock.fence())
  if world.straggler() is some(straggler) {
    size = mix(herd.animal_size, pool_radius(world.camera) * 1.7, world.spotlight.strength)
    herd.draw(edit pass, stage, carved, [poses.of_animal(straggler, world)], size)
  }

  if world.spotlight.cheered_at is some(tick) {
    confetti.draw(edit pass, stage, F32(world.procession.now - tick) / ticks_per_second)
  }
}
