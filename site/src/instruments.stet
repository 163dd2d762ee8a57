// The sounds, all made from oscillators. Times are in seconds, on the audio's own clock.
import browser

// A bowed string is a sawtooth with its top rounded off. Two that are a hair apart ring together.
pub fn bow(audio: AudioContext, hertz: F64, start: F64, length: F64, loudness: F64) {
  end = start + length
  volume = GainNode(audio, gain: 0)
  volume.gain.set_value_at_time(0, start)
  volume.gain.linear_ramp_to_value_at_time(loudness, start + 0.018)
  volume.gain.linear_ramp_to_value_at_time(0.65 * loudness, end - 0.02)
  volume.gain.set_target_at_time(0, end - 0.02, 0.04)
  wood = BiquadFilterNode(audio, type: :lowpass, frequency: 2600, q: 2)
  wood.connect(volume)
  volume.connect(audio.destination)
  for detune in [-4, 5] {
    string = OscillatorNode(audio, type: :sawtooth, frequency: hertz, detune: detune)
    string.connect(wood)
    string.start(start)
    string.stop(end + 0.3)
  }
}

// A knock starts high and drops, so that even a phone's speaker can play it.
pub fn knock(audio: AudioContext, hertz: F64, start: F64, loudness: F64) {
  tone = fading_tone(audio, hertz, start, 0.16, loudness)
  tone.frequency.set_value_at_time(hertz, start)
  tone.frequency.exponential_ramp_to_value_at_time(hertz / 5.0, start + 0.07)
}

pub fn pluck(audio: AudioContext, hertz: F64, start: F64) {
  _ = fading_tone(audio, hertz, start, 0.5, 0.14)
}

fn fading_tone(
  audio: AudioContext,
  hertz: F64,
  start: F64,
  length: F64,
  loudness: F64,
) -> OscillatorNode {
  tone = OscillatorNode(audio, type: :triangle, frequency: hertz)
  volume = GainNode(audio, gain: 0)
  volume.gain.set_value_at_time(loudness, start)
  volume.gain.exponential_ramp_to_value_at_time(0.001, start + length)
  tone.connect(volume)
  volume.connect(audio.destination)
  tone.start(start)
  tone.stop(start + length)
  tone
}
