// The game's few sounds, and the switch that turns them off.
import storage
import ./speaker { Speaker }

// A pentatonic scale, in which any run of pops makes a tune.
const scale = [392.0, 440.0, 523.25, 587.33, 659.25, 783.99, 880.0, 1046.5]

live setting = storage.slot("sound", true)
pub live is_on = @setting.value

pub fn toggle() { @setting.set(not @is_on) }

pub fn pop(wall: Int) { play(scale[wall % scale.size], 0.0, 0.14) }

pub fn fanfare() {
  for i, pitch in scale[2..] { play(pitch, 0.2 + 0.09 * F64(i), 0.9) }
}

fn play(pitch: F64, delay: F64, seconds: F64) {
  claim before Speaker.play(_, _, _) { @is_on }

  if not @is_on { return }
  Speaker.play(pitch, delay, seconds)
}
