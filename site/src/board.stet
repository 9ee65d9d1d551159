// The window as a board that the tracks' signs are pinned to, each in a room of its own.
import ./grounds { Area }
import ./rules/gate { TrackId }

// The `spare` rooms are for signs that find no other.
pub type Board {
  obstacles: List<Area>,
  spare: List<Area>,
  pub readonly rooms: Map<TrackId, Area> = Map(),
}
  // No sign that's pinned lies on another, or on an obstacle.
  claim every id, room in @rooms {
    every other_id, other in @rooms { id == other_id or not room.overlaps(other) }
  }
  claim every _, room in @rooms {
    every obstacle in @obstacles { not room.overlaps(obstacle) }
  }
  claim every spare in @spare {
    (every obstacle in @obstacles { not spare.overlaps(obstacle) })
      and every _, room in @rooms { not spare.overlaps(room) }
  }

pub fn Board.new(take obstacles: List<Area>, grid: [Area]) -> Board {
  spare = grid.filter(room => not obstacles.any(obstacle => room.overlaps(obstacle)))
  Board { obstacles, spare }
}

pub fn Board.is_clear(self, area: Area) -> Bool {
  not @obstacles.any(obstacle => area.overlaps(obstacle))
    and not @rooms.any((_, room) => area.overlaps(room))
}

// One badly placed sign can spoil several spare rooms, so a choice only counts as clear if it
// leaves one for each of the other signs that have none yet.
pub fn Board.pin_in_first(edit self, id: TrackId, choices: [Area], others: Int) {
  room = choices.first_where(
    room => @is_clear(room) and @spare.count(spare => not spare.overlaps(room)) >= others
  ) else return
  @pin(id, room)
}

pub fn Board.pin_in_spare(edit self, id: TrackId, cost: fn(Area) -> F32) {
  room = @spare.min_by(room => cost(room)) else return
  @pin(id, room)
}

fn Board.pin(edit self, id: TrackId, room: Area) {
  proved require @is_clear(room)

  @spare.retain(spare => not spare.overlaps(room))
  @rooms[id] = room
}
