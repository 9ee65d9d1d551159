// Draws the world, from the ground up.
import browser
import graphics { Frame, RenderPass, Texture }
import ../grounds
import ../hand { Hand }
import ../paddock
import ../world { World }
import ./carousel
import ./green
import ./herd { Herd }
import ./lawn
import ./roads
import ./stage { Stage, crimson, ink }
import ./tents

pub fn draw(world: World, hand: Hand, carved: Texture, canvas: HTMLCanvasElement) {
  frame = Frame.new(canvas)
  picture = world.camera.picture()
  stage = Stage {
    camera: world.camera,
    pixel: picture.size.y / F32(frame.height),
    time: world.seconds(),
  }

  frame.render_to_screen(ink, (edit pass) => {
    pass.camera = picture
    draw_floors(edit pass, stage, world)
    draw_traffic(edit pass, stage, world, hand, carved)
    if hand.sketch() is some(sketch) { roads.draw_sketch(edit pass, stage, sketch) }
  })
}

fn draw_floors(edit pass: RenderPass, stage: Stage, world: World) {
  lawn.draw(edit pass, stage)
  carousel.draw_deck(edit pass, stage, world.is_gate_holding())
  green.draw(
    edit pass,
    stage,
    world.paddock.fence(),
    paddock.circle_for(F32(world.procession.capacity)),
  )
}

// Each road is drawn with its own animals, so that the next road can pass over both.
fn draw_traffic(edit pass: RenderPass, stage: Stage, world: World, hand: Hand, carved: Texture) {
  (animals, touched) = (Herd.of(world), hand.track(world))
  roads.draw_avenue(edit pass, stage)
  herd.draw(edit pass, stage, carved, animals.on_avenue)
  tents.draw(edit pass, stage, grounds.big_top, crimson, 0)
  for id, route in world.routes {
    roads.draw_track(edit pass, stage, route, world.procession.tracks[id], touched == id)
    herd.draw(edit pass, stage, carved, animals.on_routes[id])
  }

  herd.draw(edit pass, stage, carved, animals.at_either_end)
  carousel.draw_gate(edit pass, stage, world.is_gate_holding())
}
