// What the signs say: the gate's and the paddock's names, and the prediction for each track.
import ./rules/gate { TrackId, ticks_per_second }
import ./world { World }

// ## The names

pub const paddock_name = "Paddock"

const usual_gate_name = "Starting gate"
const shut_gate_name = "Gate waits: no open track"
const booked_gate_name = "Gate waits: paddock booked"

// The tracks' signs leave room for this one.
pub const longest_gate_name = booked_gate_name

expect longest_gate_name.size >= max(usual_gate_name.size, shut_gate_name.size)

pub fn gate_name(world: World) -> Str {
  // The reason that's given is true, and is the first that applies.
  spec is_shut = world.procession.tracks.all(track => not track.is_open)
  spec is_booked = world.procession.animals.size >= world.wanted_capacity
  claim (result == "Gate waits: no open track") == (world.is_gate_holding() and is_shut)
  claim (result == "Gate waits: paddock booked")
    == (world.is_gate_holding() and is_booked and not is_shut)
  claim result == "Starting gate" or not world.procession.can_release()

  if world.is_gate_holding() {
    if not world.procession.tracks.any(track => track.is_open) { return shut_gate_name }
    if not world.procession.has_room() { return booked_gate_name }
  }

  usual_gate_name
}

// ## The tracks' signs

// Signs say less when the fair is drawn small, so that they don't hide it.
pub fn are_brief(world: World) -> Bool { world.camera.scale() < 0.55 }

pub fn prediction(id: TrackId, world: World) -> Text {
  (track, now) = (world.procession.tracks[id], world.procession.now)
  total = seconds(track.predicted_arrival(now) - now)
  if are_brief(world) { return "{total}s" }
  if is_passed_over(id, world) { return "{total}s, passed over" }

  "{seconds(track.next_start(now) - now)}s queue + {seconds(track.running_ticks())}s"
}

// Whether a track is idle because the gate is dealing to a quicker one.
fn is_passed_over(id: TrackId, world: World) -> Bool {
  // A sign never says that the gate is passing over a track that no other would beat.
  claim if result {
    not gate.is_earliest(world.procession.tracks[id], world.procession.tracks, world.procession.now)
  }

  (track, now) = (world.procession.tracks[id], world.procession.now)
  if track.free_at >= now or world.is_gate_holding() { return false }

  world.procession.tracks.any(
    rival => rival.is_open
      and rival.free_at >= now
      and rival.predicted_arrival(now) < track.predicted_arrival(now)
  )
}

fn seconds(ticks: Int) -> Int { (ticks + ticks_per_second / 2) / ticks_per_second }
