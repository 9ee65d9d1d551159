// Signs that name the gate and the paddock, and one on each track that gives the gate's prediction.
import icons { Icon }
import shading { Vec2 }
import ../rules/gate { TrackId }
import ../signage
import ../wording
import ./pinned { Pinned }
import ./session

pub view Signs() {
  live gate_name = wording.gate_name(session.world)
  live spots = signage.spots(session.world)

  <svg class="lines" aria-hidden="true">
    for spot in @spots {
      (from, to) = spot.line else continue
      <g class={session.world.procession.tracks[spot.id].pace.name}>
        <line x1={F64(from.x)} y1={F64(from.y)} x2={F64(to.x)} y2={F64(to.y)}/>
        <circle cx={F64(to.x)} cy={F64(to.y)} r="3.5"/>
      </g>
    }
  </svg>
  <Pinned class="name" pixel={signage.gate_name_at(@gate_name, session.world.camera)}>
    {@gate_name}
  </Pinned>
  <Pinned class="name" pixel={signage.paddock_name_at(session.world.camera)}>
    {wording.paddock_name}
  </Pinned>
  for spot in @spots { <TrackSign id={spot.id} pixel={spot.pixel}/> }
}

view TrackSign(id: TrackId, pixel: Vec2) {
  track = session.world.procession.tracks[id]

  <Pinned
    class="track {track.pace.name}"
    role="group"
    aria-label="Track {id + 1}"
    pixel={pixel}
    style.min-width="{F64(signage.sign_width(session.world))}px"
    on.pointerdown={session.touch_over_fair(event)}
  >
    <span class="numeral">"{id + 1}"</span>
    <button class="plain pace" data-tip="Change its pace" on.click={session.change_pace(id)}>
      {track.pace.label}
    </button>
    <span class="prediction">{wording.prediction(id, session.world)}</span>
    <button
      class="plain"
      aria-label="Close track {id + 1}"
      data-tip="Close it"
      on.click={session.close_track(id)}
    >
      <Icon name={icons.x}/>
    </button>
  </Pinned>
}
