// What each open track is worth, found by rehearsing with the quickest, then the two quickest, and
// so on.
import ./gate { Track, TrackId, flow_per_track, most_tracks }
import ./procession { Capacity }
import ./rehearsal

// All that the scores depend on. It leaves out the queues and the closed tracks, so it stays the
// same while the fair only runs on.
pub type Lineup { pub readonly tracks: List<Track>, pub readonly capacity: Capacity }
  where tracks.size == most_tracks

pub fn Lineup.new(tracks: [Track], capacity: Capacity) -> Lineup {
  require tracks.size == most_tracks
  claim result.capacity == capacity
  claim every id, track in tracks {
    result.tracks[id] == if track.is_open { Track { ..track, free_at: 0 } } else { Track {} }
  }

  Lineup {
    tracks: tracks.map(track => if track.is_open {
      Track { ..track, free_at: 0 }
    } else {
      Track {}
    }),
    capacity,
  }
}

// The open tracks, quickest first. A tie goes to the lower number.
fn Lineup.ranking(self) -> List<TrackId> {
  claim every id in 0..most_tracks { result.has(id) == @tracks[id].is_open }
  claim every i in 1..result.size {
    (above, below) = (@tracks[result[i - 1]].running_ticks(), @tracks[result[i]].running_ticks())
    above < below or (above == below and result[i - 1] < result[i])
  }

  gate.open_ids(@tracks).sorted_by(id => (@tracks[id].running_ticks(), id))
}

// The tracks, with all but these closed.
fn Lineup.just(self, ids: [TrackId]) -> List<Track> {
  claim result.size == most_tracks
  claim every id in 0..most_tracks { result[id].is_open == (ids.has(id) and @tracks[id].is_open) }

  List.filled_by(most_tracks, id => if ids.has(id) { @tracks[id] } else { Track {} })
}

// A row's figures are for its own track together with all those above it.
pub data Row {
  key id: TrackId,
  track: Track,
  promised: Int,
  delivered: Int,
  gain: Int,
  is_chosen: Bool,
  taking_turns: Int,
}

fn Lineup.rows(self) -> List<Row> {
  claim result.map(row => row.id) == @ranking()
  claim every i, row in result {
    row.track == @tracks[row.id]
      and row.promised == 30 * (i + 1)
      and row.gain == row.delivered - (if i == 0 { 0 } else { result[i - 1].delivered })
  }

  ranking = @ranking()
  var rows = List<Row>()
  for place, id in ranking {
    tracks = @just(ranking[..place + 1])
    outcome = rehearsal.run(tracks, @capacity, :predicting)
    rows.push(Row {
      id,
      track: @tracks[id],
      promised: (place + 1) * flow_per_track,
      delivered: outcome.flow(),
      gain: outcome.flow() - (rows.last()?.delivered else 0),
      is_chosen: outcome.chosen.has(id),
      taking_turns: rehearsal.run(tracks, @capacity, :taking_turns).flow(),
    })
  }

  rows
}

// Rows are never parted from the lineup that they were worked out for.
pub type Scores { pub readonly lineup: Lineup, pub readonly rows: List<Row> }
  claim @rows == @lineup.rows()

// This is too slow to call between two frames.
pub fn Scores.new(lineup: Lineup) -> Scores {
  claim result.lineup == lineup

  Scores { lineup, rows: lineup.rows() }
}

// It's none if the rows are for some other lineup, and then the page dims them.
pub fn Scores.headline_for(self, lineup: Lineup) -> Text? {
  claim (result is not none) == (lineup == @lineup)
  claim if result is not none { @rows == lineup.rows() }

  if lineup == @lineup { @headline() } else { none }
}

fn Scores.headline(self) -> Text {
  last = @rows.last() else return "No track is open."
  if @rows.size == 1 {
    "1 track promises {last.promised} a second, and delivers {last.delivered}."
  } else {
    "{@rows.size} tracks promise {last.promised} a second, and deliver {last.delivered}."
  }
}
