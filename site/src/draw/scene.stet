// Draws the world, from the ground up.
import browser
import graphics { Frame }
import ../world { World }
import ./lawn
import ./roads
import ./stage { Stage, ink }

pub fn draw(world: World, canvas: HTMLCanvasElement) {
  frame = Frame.new(canvas)
  picture = world.camera.picture()
  stage = Stage {
    camera: world.camera,
    pixel: picture.size.y / F32(frame.height),
    time: world.seconds(),
  }

  frame.render_to_screen(ink, (edit pass) => {
    pass.camera = picture
    lawn.draw(edit pass, stage)
    for id, route in world.routes {
      roads.draw_track(edit pass, stage, route, world.procession.tracks[id])
    }
  })
}
