// Plays notes, which are all made from sine waves.
import browser

// Every note goes through this, so that a test can listen.
pub port Speaker {
  play(pitch: F64, delay: F64, seconds: F64)
}

pub data WebAudio {}

pub WebAudio is Speaker {
  fn play(self, pitch: F64, delay: F64, seconds: F64) { start_tone(pitch, delay, seconds) }
}

// A browser allows sound only after a click or a key press, so this is made for the first note.
var audio: AudioContext? = none

fn start_tone(pitch: F64, delay: F64, seconds: F64) {
  if @audio is none and window.supports("AudioContext") { @audio = AudioContext() }
  context = @audio else return
  start = context.current_time + delay
  tone = OscillatorNode(context)

  // A quick slide upward is what makes it sound wet.
  tone.frequency.set_value_at_time(pitch * 0.55, start)
  tone.frequency.exponential_ramp_to_value_at_time(pitch, start + 0.04)
  volume = GainNode(context)
  volume.gain.set_value_at_time(0.1, start)
  volume.gain.exponential_ramp_to_value_at_time(0.001, start + seconds)
  tone.connect(volume)
  volume.connect(context.destination)
  tone.start(start)
  tone.stop(start + seconds)
}
