// A thumb piano, on which each knot has its own note.
import browser
import ./preferences

// The scale's notes, in semitones above its lowest.
const pentatonic = [0, 2, 4, 7, 9]
const ground_hertz = 164.8

// A browser allows sound only after a click or a key press, so this waits for `wake`.
var audio: AudioContext? = none

pub fn wake() {
  if preferences.is_muted { return }
  if @audio is none and window.supports("AudioContext") { @audio = AudioContext() }
}

pub fn pluck(height: Int, delay: F64 = 0.0) {
  if preferences.is_muted { return }
  context = @audio else return
  semitones = height / pentatonic.size * 12 + pentatonic[height % pentatonic.size]
  start = context.current_time + delay
  tone = OscillatorNode(
    context,
    frequency: ground_hertz * 2.0.pow(F64(semitones) / 12.0),
    type: :triangle,
  )
  volume = GainNode(context, gain: 0)
  volume.gain.set_value_at_time(0, start)
  volume.gain.linear_ramp_to_value_at_time(0.11, start + 0.005)
  volume.gain.exponential_ramp_to_value_at_time(0.001, start + 0.7)
  tone.connect(volume)
  volume.connect(context.destination)
  tone.start(start)
  tone.stop(start + 0.7)
}

pub fn flourish(heights: [Int]) {
  for i, height in heights { pluck(height, delay: 0.11 * F64(i)) }
}
