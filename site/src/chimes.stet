// Each charm has a note of its own. Sound is only played when someone asks for it.
import browser
import ../../share/words { Word }
import ./charms { character_of }

// In a pentatonic scale, any three notes sound well together.
const scale = [784.0, 880.0, 1046.5, 1174.7, 1318.5, 1568.0, 1760.0, 2093.0]
const seconds_apart = 0.22
const seconds_to_fade = 1.6

// A browser allows sound only after a click or a key press, so this is made for the first note.
var audio: AudioContext? = none

pub fn ring(charms: [Word]) {
  if @audio is none and window.supports("AudioContext") { @audio = AudioContext() }
  context = @audio else return
  for i, word in charms {
    strike(
      context,
      scale[character_of(word) % scale.size],
      context.current_time + F64(i) * seconds_apart,
    )
  }
}

fn strike(context: AudioContext, frequency: F64, start: F64) {
  tone = OscillatorNode(context, frequency: frequency, type: :sine)
  volume = GainNode(context)
  volume.gain.set_value_at_time(0.15, start)
  volume.gain.exponential_ramp_to_value_at_time(0.001, start + seconds_to_fade)
  tone.connect(volume)
  volume.connect(context.destination)
  tone.start(start)
  tone.stop(start + seconds_to_fade)
}
