// Signs that name the gate and the paddock, and one on each track that gives the gate's prediction.
import icons { Icon }
import shading { Vec2, vec2 }
import ../grounds { carousel, green }
import ../rules/gate { Track, TrackId, ticks_per_second }
import ./session

pub view Signs() {
  live gate_name = if session.world.is_gate_holding() {
    "Starting gate, holding back"
  } else {
    "Starting gate"
  }

  <Name place={carousel.center} rise={carousel.radius + 8} text={@gate_name}/>
  <Name place={green.center - vec2(0, green.radius - 36)} rise={-20} text="Paddock"/>
  for id in session.world.routes.keys() {
    if session.world.procession.tracks[id].is_open { <TrackSign id={id}/> }
  }
}

view Name(place: Vec2, rise: F32, text: Str) {
  pixel = session.world.camera.to_window(place) - vec2(0, rise * session.world.camera.scale())

  <span class="name" style.left="{F64(pixel.x)}px" style.top="{F64(pixel.y)}px">{text}</span>
}

view TrackSign(id: TrackId) {
  track = session.world.procession.tracks[id]
  route = session.world.routes.get(id) else return

  // Neighbors' signs are staggered, so that they don't overlap in a narrow window.
  along = route.length * (0.14 + F32(id % 2) * 0.1 + F32(id / 5) * 0.2)
  pixel = session.world.camera.to_window(route.at(along))

  <div
    class="track {track.pace.name}"
    role="group"
    aria-label="Track {id + 1}"
    style.left="{F64(pixel.x)}px"
    style.top="{F64(pixel.y)}px"
  >
    <button class="plain pace" data-tip="Change its pace" on.click={session.change_pace(id)}>
      {track.pace.label}
    </button>
    <span class="prediction">
      {prediction(track, session.world.procession.now, session.world.is_gate_holding())}
    </span>
    <button
      class="plain"
      aria-label="Close track {id + 1}"
      data-tip="Close it"
      on.click={session.close_track(id)}
    >
      <Icon name={icons.x}/>
    </button>
  </div>
}

fn prediction(track: Track, now: Int, is_gate_holding: Bool) -> Text {
  (queue, run) = (seconds(track.next_start(now) - now), seconds(track.running_ticks()))
  is_passed_over = track.free_at < now and not is_gate_holding
  if is_passed_over { "{run}s, too slow to pick" } else { "{queue}s queue + {run}s" }
}

fn seconds(ticks: Int) -> Int { (ticks + ticks_per_second / 2) / ticks_per_second }

test "a sign gives the queue and the run, or says that the gate is passing its track over" {
  track = Track { pace: :gallop, length: 120_000, is_open: true, free_at: 1300 }
  expect prediction(track, 1000, false) == "5s queue + 10s"
  expect prediction(track, 2000, false) == "10s, too slow to pick"
  expect prediction(track, 2000, true) == "2s queue + 10s"
}
