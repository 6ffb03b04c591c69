// The game's sounds, which are all made as they're needed.
import browser
import random
import storage
import ./rules/events { EventKind }

live muted = storage.slot("muted", false)
pub live is_on = not @muted.value

// A browser allows sound only after a click or a key press, so this is made for the first one.
var audio: AudioContext? = none

pub fn toggle() { @muted.set(@is_on) }

fn speakers() -> AudioContext? {
  if not @is_on { return none }
  if @audio is none and window.supports("AudioContext") { @audio = AudioContext() }
  @audio
}

// A rush of air, which is noise through a filter that rises in pitch.
pub fn whoosh() {
  context = speakers() else return
  now = context.current_time
  noise = AudioBufferSourceNode(context, buffer: static_noise(context), loop_value: true)
  band = BiquadFilterNode(context, type: :bandpass, q: 0.9)
  band.frequency.set_value_at_time(260.0, now)
  band.frequency.exponential_ramp_to_value_at_time(900.0, now + 0.9)
  noise.connect(band)
  band.connect(swell(context, now, peak: 0.16, rise: 0.3, length: 1.5))
  noise.start(now)
  noise.stop(now + 1.5)
}

fn static_noise(context: AudioContext) -> AudioBuffer {
  buffer = context.create_buffer(1, 16_000, 22_050)
  var rng = random.new(1)
  buffer.copy_to_channel(Float32Array(List.filled_by(16_000, _ => F32(rng.float() * 2.0 - 1.0))), 0)
  buffer
}

pub fn play(kind: EventKind) {
  match kind {
    :stuck => slide(420.0, 140.0, 0.16)
    :caught => slide(330.0, 880.0, 0.14)
    :ring_lost => for i, pitch in [392.0, 370.0, 349.2, 261.6] {
      slide(pitch, pitch * 0.97, 0.45, delay: 0.17 * F64(i))
    }
    // These are the first notes of the Bridal Chorus.
    :won => for (pitch, delay) in [(392.0, 0.0), (523.3, 0.32), (523.3, 0.56), (523.3, 0.64)] {
      slide(pitch, pitch, 0.7, delay: delay)
    }
  }
}

// One note, which slides from one pitch to another. Times are in seconds.
fn slide(from: F64, to: F64, length: F64, delay: F64 = 0.0) {
  context = speakers() else return
  start = context.current_time + delay
  tone = OscillatorNode(context, type: :triangle)
  tone.frequency.set_value_at_time(from, start)
  tone.frequency.exponential_ramp_to_value_at_time(to, start + length)
  tone.connect(swell(context, start, peak: 0.18, rise: 0.015, length: length))
  tone.start(start)
  tone.stop(start + length)
}

// A way to the speakers that fades in and then out.
fn swell(
  context: AudioContext,
  start: F64,
  peak: F64 = 0.2,
  rise: F64 = 0.01,
  length: F64 = 1.0,
) -> GainNode {
  volume = GainNode(context, gain: 0)
  volume.gain.set_value_at_time(0.0, start)
  volume.gain.linear_ramp_to_value_at_time(peak, start + rise)
  volume.gain.exponential_ramp_to_value_at_time(0.001, start + length)
  volume.connect(context.destination)
  volume
}
