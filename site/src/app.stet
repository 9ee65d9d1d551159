// The page: it finds a GPU, steps the world 60 times a second, and draws it on each frame.
import browser
import gpu
import graphics
import shading { vec2 }
import ./draw/atlas
import ./draw/scene
import ./page/session
import ./rules/gate { ticks_per_second }

const tick_ms = 1000.0 / F64(ticks_per_second)

var screen: HTMLCanvasElement? = none
var has_gpu: Bool? = none

// A browser may take its GPU away, as after a long sleep, and then have none for a while.
task find_gpu {
  loop {
    @has_gpu = await gpu.start()
    if @has_gpu == true {
      await gpu.lost()
      @has_gpu = none
    }

    await sleep(2s)
  }
}

task play {
  run while @has_gpu == true and @screen is some(canvas)

  carved = atlas.paint()
  var last_frame = await Window.next_frame(), unspent_ms = tick_ms / 4.0
  loop {
    now = await Window.next_frame()

    // A hidden tab gets no frames, so the gap is limited.
    unspent_ms = min(unspent_ms + now - last_frame, 6.25 * tick_ms)
    last_frame = now
    graphics.resize_to_display(canvas)
    session.resize(vec2(F32(canvas.client_width), F32(canvas.client_height)))
    while unspent_ms >= tick_ms {
      session.step()
      unspent_ms -= tick_ms
    }

    scene.draw(session.world, carved, canvas)
  }
}

view Page() {
  <main class="dark">
    <canvas
      role="img"
      aria-label="A procession of carousel animals splits over several tracks, waits in a paddock, and leaves it in order."
      on.mount={@screen = element}
    ></canvas>
    if @has_gpu == false {
      <p class="alert notice">"This page needs a browser with WebGPU."</p>
    }
  </main>
}
