// Draws the world, from the ground up.
import browser
import graphics { Frame, Texture }
import ../world { World }
import ./herd { Herd }
import ./lawn
import ./roads
import ./stage { Stage, ink }

pub fn draw(world: World, carved: Texture, canvas: HTMLCanvasElement) {
  frame = Frame.new(canvas)
  picture = world.camera.picture()
  stage = Stage {
    camera: world.camera,
    pixel: picture.size.y / F32(frame.height),
    time: world.seconds(),
  }

  animals = Herd.of(world)
  frame.render_to_screen(ink, (edit pass) => {
    pass.camera = picture
    lawn.draw(edit pass, stage)
    roads.draw_avenue(edit pass, stage)
    herd.draw(edit pass, stage, carved, animals.on_avenue)
    for id, route in world.routes {
      roads.draw_track(edit pass, stage, route, world.procession.tracks[id])
      herd.draw(edit pass, stage, carved, animals.on_routes[id])
    }

    herd.draw(edit pass, stage, carved, animals.at_either_end)
  })
}
