// Every sound is made on the spot from plain tones.
import browser
import storage

import ./rules/cards { Card }

// A pentatonic scale, so that drops sound well together in any order.
const scale: List<F64> = [523.3, 587.3, 659.3, 784.0, 880.0, 1046.5, 1174.7, 1318.5]

live setting = storage.slot("sound", true)
pub live is_on = @setting.value

// A browser allows sound only after a click or a key press, so this is made for the first tone.
var audio: AudioContext? = none

pub fn toggle() { @setting.set(not @is_on) }

// One plink for each drop.
pub fn rain(card: Card) {
  for drop in 0..card {
    pitch = scale[Random.below(scale.size)]
    tone(pitch, pitch * 1.3, 0.08 * F64(drop), 0.22)
  }
}

// Two slightly different tones, which waver and sink as the people turn round.
pub fn mirage() {
  for pitch in [311.0, 318.0] { tone(pitch, pitch * 0.7, 1.1, 2.6) }
}

pub fn arrival() {
  for step, pitch in scale { tone(pitch / 2.0, pitch / 2.0, 0.12 * F64(step), 1.8) }
}

fn tone(from: F64, to: F64, delay: F64, seconds: F64) {
  if not @is_on { return }
  if @audio is none and window.supports("AudioContext") { @audio = AudioContext() }
  context = @audio else return
  start = context.current_time + delay
  voice = OscillatorNode(context)
  voice.frequency.set_value_at_time(from, start)
  voice.frequency.exponential_ramp_to_value_at_time(to, start + seconds)
  volume = GainNode(context, gain: 0.0)
  volume.gain.set_value_at_time(0.001, start)
  volume.gain.exponential_ramp_to_value_at_time(0.07, start + 0.01)
  volume.gain.exponential_ramp_to_value_at_time(0.001, start + seconds)
  voice.connect(volume)
  volume.connect(context.destination)
  voice.start(start)
  voice.stop(start + seconds)
}
