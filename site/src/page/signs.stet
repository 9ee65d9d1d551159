// Signs that name the gate and the paddock, and one on each track that gives the gate's prediction.
import icons { Icon }
import shading { Vec2, vec2 }
import ../grounds { carousel, green }
import ../rules/gate { TrackId }
import ../signage
import ./session

pub view Signs() {
  live gate_name = if session.world.is_gate_holding() {
    "Starting gate, holding back"
  } else {
    "Starting gate"
  }

  <Name place={carousel.center} rise={carousel.radius + 8} text={@gate_name}/>
  <Name place={green.center - vec2(0, green.radius - 36)} rise={-20} text="Paddock"/>
  for spot in signage.spots(session.world) { <TrackSign id={spot.id} pixel={spot.pixel}/> }
}

view Name(place: Vec2, rise: F32, text: Str) {
  pixel = session.world.camera.to_window(place) - vec2(0, rise * session.world.camera.scale())

  <span class="name" style.left="{F64(pixel.x)}px" style.top="{F64(pixel.y)}px">{text}</span>
}

view TrackSign(id: TrackId, pixel: Vec2) {
  track = session.world.procession.tracks[id]

  <div
    class="track {track.pace.name}"
    role="group"
    aria-label="Track {id + 1}"
    style.left="{F64(pixel.x)}px"
    style.top="{F64(pixel.y)}px"
  >
    <button class="plain pace" data-tip="Change its pace" on.click={session.change_pace(id)}>
      {track.pace.label}
    </button>
    <span class="prediction">{signage.prediction(id, session.world)}</span>
    <button
      class="plain"
      aria-label="Close track {id + 1}"
      data-tip="Close it"
      on.click={session.close_track(id)}
    >
      <Icon name={icons.x}/>
    </button>
  </div>
}
