// A barrel organ that's cranked by the animals leaving the paddock. It stops while they wait, and
// races as they catch up.
import browser
import ../tune { Note }
import ./session

const animals_per_beat = 50
const seconds_per_beat = 0.33

pub var is_playing = false

// A browser allows sound only after a click, so this is made at the first one.
var audio: AudioContext? = none

live beat = session.world.procession.rejoined / animals_per_beat

pub fn toggle() {
  if @audio is none and window.supports("AudioContext") { @audio = AudioContext() }
  @is_playing = not @is_playing
}

task crank {
  run while @is_playing and @audio is some(context)
  restart on @beat

  for note in tune.notes_on(@beat) { sound(context, note) }
}

fn sound(context: AudioContext, note: Note) {
  start = context.current_time
  end = start + F64(note.beats) * seconds_per_beat + 0.2
  frequency = 440.0 * (F64(note.pitch - 69) / 12.0).exp2()
  pipe = OscillatorNode(context, frequency: frequency, type: :triangle)

  volume = GainNode(context)
  volume.gain.set_value_at_time(0.0, start)
  volume.gain.linear_ramp_to_value_at_time(if note.is_melody { 0.16 } else { 0.07 }, start + 0.015)
  volume.gain.exponential_ramp_to_value_at_time(0.001, end)
  pipe.connect(volume)
  volume.connect(context.destination)
  pipe.start(start)
  pipe.stop(end)
}
