// The game's few sounds, which are all made from sine waves.
import browser
import storage

// A pentatonic scale, in which any run of pops makes a tune.
const scale = [392.0, 440.0, 523.25, 587.33, 659.25, 783.99, 880.0, 1046.5]

live setting = storage.slot("sound", true)
pub live is_on = @setting.value

// A browser allows sound only after a click or a key press, so this is made for the first note.
var audio: AudioContext? = none

pub fn toggle() { @setting.set(not @is_on) }

pub fn pop(wall: Int) { play(scale[wall % scale.size], 0.0, 0.14) }

pub fn fanfare() {
  for i, pitch in scale[2..] { play(pitch, 0.2 + 0.09 * F64(i), 0.9) }
}

fn play(pitch: F64, delay: F64, seconds: F64) {
  if not @is_on { return }
  if @audio is none and window.supports("AudioContext") { @audio = AudioContext() }
  context = @audio else return
  start = context.current_time + delay
  tone = OscillatorNode(context)

  // A quick slide upward is what makes it sound wet.
  tone.frequency.set_value_at_time(pitch * 0.55, start)
  tone.frequency.exponential_ramp_to_value_at_time(pitch, start + 0.04)
  volume = GainNode(context)
  volume.gain.set_value_at_time(0.1, start)
  volume.gain.exponential_ramp_to_value_at_time(0.001, start + seconds)
  tone.connect(volume)
  volume.connect(context.destination)
  tone.start(start)
  tone.stop(start + seconds)
}
