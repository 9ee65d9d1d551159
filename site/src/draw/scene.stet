// Draws the world, from the ground up.
import browser
import graphics { Frame }
import ../world { World }
import ./lawn
import ./stage { Stage, ink }

pub fn draw(world: World, canvas: HTMLCanvasElement) {
  frame = Frame.new(canvas)
  picture = world.camera.picture()
  stage = Stage {
    camera: world.camera,
    pixel: picture.size.y / F32(frame.height),
    time: world.seconds(),
  }

  frame.render_to_screen(ink, (edit pass) => {
    pass.camera = picture
    lawn.draw(edit pass, stage)
  })
}
