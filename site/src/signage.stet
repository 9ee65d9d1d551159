// Where each track's sign goes in the window, and what it says.
import shading { Vec2, vec2 }
import ./rules/gate { TrackId, ticks_per_second }
import ./world { World }

pub data Spot { key id: TrackId, pixel: Vec2 }

// Signs say less when the fair is drawn small, so that they don't hide it.
fn are_brief(world: World) -> Bool { world.camera.scale() < 0.55 }

// A sign takes the first place along its track that's clear of the signs before it, if any is.
pub fn spots(world: World) -> List<Spot> {
  room = vec2(if are_brief(world) { 108 } else { 175 }, 28)
  var taken = List<Spot>()
  for id, route in world.routes {
    if not world.procession.tracks[id].is_open { continue }
    choices = List.filled_by(12, i => {
      pixel = world.camera.to_window(route.at(route.length * (0.22 + F32(i) * 0.06)))
      away_from_sides(pixel, room.x / 2, world.camera.window.x)
    })

    clear = choices.first_where(pixel => taken.all(spot => are_apart(spot.pixel, pixel, room)))
    taken.push(Spot { id, pixel: clear else choices[0] })
  }

  taken
}

// A place that's out of sight stays there, so that a sign leaves the window with its track.
fn away_from_sides(pixel: Vec2, margin: F32, width: F32) -> Vec2 {
  if 0 <= pixel.x <= width {
    vec2(max(min(pixel.x, width - margin), margin), pixel.y)
  } else {
    pixel
  }
}

fn are_apart(a: Vec2, b: Vec2, room: Vec2) -> Bool {
  (a.x - b.x).abs() > room.x or (a.y - b.y).abs() > room.y
}

pub fn prediction(id: TrackId, world: World) -> Text {
  (track, now) = (world.procession.tracks[id], world.procession.now)
  total = seconds(track.predicted_arrival(now) - now)
  if are_brief(world) { return "{total}s" }
  if is_passed_over(id, world) { return "{total}s, passed over" }

  "{seconds(track.next_start(now) - now)}s queue + {seconds(track.running_ticks())}s"
}

// Whether a track is idle because the gate is dealing to a quicker one.
fn is_passed_over(id: TrackId, world: World) -> Bool {
  // A sign never says that the gate is passing over a track that no other would beat.
  claim if result {
    not gate.is_earliest(world.procession.tracks[id], world.procession.tracks, world.procession.now)
  }

  (track, now) = (world.procession.tracks[id], world.procession.now)
  if track.free_at >= now or world.is_gate_holding() { return false }

  world.procession.tracks.any(
    rival => rival.is_open
      and rival.free_at >= now
      and rival.predicted_arrival(now) < track.predicted_arrival(now)
  )
}

fn seconds(ticks: Int) -> Int { (ticks + ticks_per_second / 2) / ticks_per_second }
