// The page: it finds a GPU, steps the world 60 times a second, and draws it.
import browser
import gpu
import graphics
import shading { vec2 }
import widgets/tooltips
import ./draw/scene { Scene }
import ./page/captions
import ./page/heading { Heading }
import ./page/scoreboard { Scoreboard }
import ./page/session
import ./page/signs { Signs }
import ./page/toolbar { Toolbar }
import ./rules/gate { ticks_per_second }

const tick_ms = 1000.0 / F64(ticks_per_second)

var screen: HTMLCanvasElement? = none
var has_gpu: Bool? = none

// A browser may take its GPU away, as after a long sleep, and then have none for a while.
task find_gpu {
  loop {
    @has_gpu = await gpu.start()
    if @has_gpu == true {
      await gpu.lost()
      @has_gpu = none
    }

    await sleep(2s)
  }
}

task play {
  run while @has_gpu == true and @screen is some(canvas)

  scene = Scene()

  // Starting between two ticks keeps jitter from giving some frames two of them and others none.
  var last_frame = await Window.next_frame(), unspent_ms = tick_ms / 2.0
  loop {
    now = await Window.next_frame()

    // A hidden tab gets no frames, so the gap is limited.
    unspent_ms += min(now - last_frame, 100.0)
    last_frame = now
    ticks = (unspent_ms / tick_ms).to_int_clamped()
    unspent_ms -= F64(ticks) * tick_ms
    if ticks == 0 { continue }

    graphics.resize_to_display(canvas)
    size = vec2(F32(canvas.client_width), F32(canvas.client_height))
    session.advance(ticks, size, F32(Window.size().0))
    scene.draw(session.world, session.hand, session.ride, canvas)
  }
}

// A press begins on the canvas or on what lies over it, and is heard from then on wherever it goes.
// The page, the fair and the canvas have the same top left corner, so they all give the same
// pixels.
view Page() {
  <main
    class="dark"
    class.with-scoreboard={scoreboard.is_open}
    on.pointermove={session.drag_pointer(event)}
    on.pointerup={session.lift_pointer(event)}
    on.pointercancel={session.cancel_pointer(event)}
  >
    <div class="fair" on.wheel.prevent={session.turn_wheel(event)}>
      <canvas
        role="application"
        tabindex={if @has_gpu == true { 0 } else { -1 }}
        aria-label="A procession of carousel animals splits over several tracks, waits in a paddock, and leaves it in order."
        on.mount={@screen = element}
        class.over-track={session.hand.track(session.world) is not none}
        on.pointerdown={session.press_pointer(event)}
        on.pointermove={session.hover(event)}
        on.pointerleave={session.leave()}
        on.keydown={session.press_key(event)}
        on.keyup={session.lift_key(event)}
        on.blur={session.hide_crosshair()}
      ></canvas>
      if @has_gpu == true {
        <Signs/>
        <Heading/>
        <captions.Snores/>
        <captions.MountCard/>
        <captions.StragglerCard/>
        <captions.Crosshair/>
      }
    </div>
    if @has_gpu == true {
      <Toolbar/>
      <Scoreboard/>
      <div
        class="tips"
        on.pointerdown={session.touch_over_fair(event)}
        on.wheel.prevent={session.turn_wheel(event)}
      >
        <tooltips.Tooltips/>
      </div>
    }
    if @has_gpu == false {
      <p class="alert notice">"This page needs a browser with WebGPU."</p>
    }
  </main>
}
