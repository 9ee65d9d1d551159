// What to try, and the controls that aren't on the ground.
import icons { Icon }
import ../rules/procession { largest_paddock }
import ./organ
import ./scoreboard
import ./session

const smallest_paddock = 400

pub view Toolbar() {
  live last_closed = session.world.layout.last_closed()

  <footer>
    <p>
      <span><b>"Drag"</b>" a track longer."</span>
      if session.world.camera.is_close() {
        <span><b>"Pull"</b>" the grass to look around."</span>
      } else if session.world.layout.has_room() {
        <span><b>"Draw"</b>" another on the grass."</span>
      } else if session.world.procession.tracks.any(track => not track.is_open) {
        <span><b>"Wait"</b>" for a closed track to empty."</span>
      } else {
        <span><b>"Close"</b>" a track to draw another."</span>
      }
      <span><b>"Tap"</b>" an animal to make it nap."</span>
      if session.crosshair.pixel is none {
        <span class="wide-only"><b>"Scroll"</b>" to look closer."</span>
      } else {
        <span class="keys">
          <b>"Arrows"</b>
          " point, "
          <b>"Space"</b>
          " grips and lets go, "
          <b>"Enter"</b>
          " taps, and "
          <b>"+ −"</b>
          " zoom."
        </span>
      }
    </p>
    <div class="controls">
      <label>
        "Paddock size"
        <input
          type="range"
          min={smallest_paddock}
          max={largest_paddock}
          step="100"
          value={session.world.wanted_capacity}
          on.input={session.resize_paddock(value)}
        />
      </label>
      // It isn't `disabled`, so that it keeps the focus and its tooltip while it's dimmed.
      <Tool
        label={if @last_closed is some(id) { "Reopen track {id + 1}" } else { "Reopen a track" }}
        icon={icons.undo_2}
        aria-disabled={@last_closed is none}
        on.click={session.reopen_track()}
      />
      <Tool
        label="Barrel organ"
        icon={icons.music}
        aria-pressed={organ.is_playing}
        on.click={organ.toggle()}
      />
      <Tool
        label="Ride along"
        icon={icons.binoculars}
        aria-pressed={session.ride is :following(_)}
        on.click={session.toggle_ride()}
      />
      <Tool
        label={if session.is_paused { "Play" } else { "Pause" }}
        icon={if session.is_paused { icons.play } else { icons.pause }}
        on.click={session.toggle_pause()}
      />
      <Tool label="Start over" icon={icons.rotate_ccw} on.click={session.start_over()}/>
      <Tool
        id="scoreboard-button"
        label="Scoreboard"
        icon={icons.chart_bar}
        aria-pressed={scoreboard.is_open}
        on.click={scoreboard.toggle()}
      />
    </div>
  </footer>
}

view Tool(label: Str, icon: icons.Drawing, ...button) {
  <button class="ghost icon" aria-label={label} data-tip={label} ...><Icon name={icon}/></button>
}
