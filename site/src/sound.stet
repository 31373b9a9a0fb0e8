// The note that the thread sounds when someone plucks it.
import browser
import ./wool { Wool }

// The notes are from a pentatonic scale, so that any of them go together.
const frequencies = [196.0, 220.0, 261.63, 293.66, 329.63, 392.0, 440.0]

pub var is_on = true

// A browser allows sound only after a click or a key press, so this is made for the first note.
var audio: AudioContext? = none

pub fn toggle() { @is_on = not @is_on }

// The wool sets the note. Its overtones die away sooner, as a string's do.
pub fn pluck(wool: Wool) {
  if not @is_on { return }
  if @audio is none and window.supports("AudioContext") { @audio = AudioContext() }
  context = @audio else return
  now = context.current_time
  for overtone in [1.0, 2.0, 3.0, 4.0] {
    tone = OscillatorNode(context, frequency: frequencies[Int(wool) % frequencies.size] * overtone)
    volume = GainNode(context)
    end = now + 1.6 / overtone
    volume.gain.set_value_at_time(0.12 / overtone, now)
    volume.gain.exponential_ramp_to_value_at_time(0.0005, end)
    tone.connect(volume)
    volume.connect(context.destination)
    tone.start(now)
    tone.stop(end)
  }
}
