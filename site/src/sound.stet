// Short chimes for moves, trades and wins.
import browser
import storage

// The notes of a pentatonic scale, in hertz. Any run of them sounds well.
const scale = [392.0, 440.0, 523.25, 587.33, 659.25, 783.99, 880.0, 1046.5, 1174.66]

pub type Cue = move | trade(households: Size) | win

live setting = storage.slot("sound", true)
pub live is_on = @setting.value

// A browser allows sound only after a click or a key press, so this is made for the first note.
var audio: AudioContext? = none

pub fn toggle() { @setting.set(not @is_on) }

pub fn play(cue: Cue) {
  if not @is_on or not window.supports("AudioContext") { return }
  match cue {
    :move => chime([scale[0]], 0.0)
    // A trade climbs by a note for each household, so a large ring sounds like one.
    :trade(households) => chime(scale[1..=households], 0.0)
    :win => chime([scale[2], scale[4], scale[5], scale[7]], 0.7)
  }
}

fn chime(notes: [F64], delay: F64) {
  if @audio is none { @audio = AudioContext() }
  context = @audio else return
  for i, frequency in notes {
    start = context.current_time + delay + F64(i) * 0.08
    tone = OscillatorNode(context, frequency: frequency, type: :triangle)
    volume = GainNode(context)
    volume.gain.set_value_at_time(0.09, start)
    volume.gain.exponential_ramp_to_value_at_time(0.001, start + 0.5)
    tone.connect(volume)
    volume.connect(context.destination)
    tone.start(start)
    tone.stop(start + 0.5)
  }
}
