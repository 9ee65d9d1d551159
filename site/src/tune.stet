// "Daisy Bell", by Harry Dacre (1892), arranged for a barrel organ. Pitches are MIDI numbers.

pub data Note { pitch: Int, beats: Int, is_melody: Bool }

// These are a pitch and its length in beats, and each line is a phrase.
const melody: List<List<(Int, Int)>> = [
  [(79, 3), (76, 3), (72, 3), (67, 3), (69, 1), (71, 1), (72, 1), (69, 2), (72, 1), (67, 6)],
  [(74, 3), (79, 3), (76, 3), (72, 3), (69, 1), (71, 1), (72, 1), (74, 2), (76, 1), (74, 5)],
  [(76, 1), (77, 1), (76, 1), (74, 1), (79, 2), (76, 1), (74, 1), (72, 4)],
  [(74, 1), (76, 2), (72, 1), (69, 2), (72, 1), (69, 1), (67, 4)],
  [(67, 1), (72, 2), (76, 1), (74, 2), (67, 1), (72, 2), (76, 1), (74, 1)],
  [(76, 1), (77, 1), (79, 1), (76, 1), (72, 1), (74, 2), (67, 1), (72, 6)],
]

table Chord | bass: Int | low: Int | high: Int {
  c         | 48        | 60       | 64
  d         | 50        | 60       | 66
  f         | 53        | 60       | 65
  g         | 43        | 59       | 65
}

// There's a chord for each bar of three beats.
const bars: List<Chord> = [
  :c, :c, :c, :c, :f, :f, :c, :c, :g, :g, :c, :c, :d, :d, :g, :g,
  :g, :g, :c, :c, :c, :f, :c, :g, :c, :g, :c, :g, :c, :g, :c, :c,
]

// The notes that start on a beat. The tune goes round and round.
pub fn notes_on(beat: Int) -> List<Note> {
  within = beat % (bars.size * 3)
  chord = bars[within / 3]
  oom_pah: List<Int> = if within % 3 == 0 { [chord.bass] } else { [chord.low, chord.high] }

  var notes = oom_pah.map(pitch => Note { pitch, beats: 1, is_melody: false }), start = 0
  for (pitch, beats) in melody.flat_map(phrase => phrase) {
    if start == within { notes.push(Note { pitch, beats, is_melody: true }) }
    start += beats
  }

  notes
}

test "the melody fills its bars exactly, and then begins again" {
  expect melody.sum(phrase => phrase.sum(note => note.1)) == bars.size * 3
  expect notes_on(0).map(note => note.pitch) == [48, 79] and notes_on(96) == notes_on(0)
  expect notes_on(1).map(note => note.pitch) == [60, 64]
}
