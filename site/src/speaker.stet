// Makes each sound from tones and filtered noise, so the page has no recordings to load.
import browser
import random
import storage

import ./rules/music { Sound }

const xylophone_pitches = [294.0, 330.0, 392.0, 440.0, 523.0, 588.0]

data Rig { context: AudioContext, noise: AudioBuffer }

var rig: Rig? = none

live saved_muting = storage.slot("muted", false)
pub live is_muted = @saved_muting.value

pub fn toggle() { @saved_muting.set(not @is_muted) }

// A browser allows sound only after a click or a key press, so call this from one.
pub action wake() {
  overlap if running

  if @rig is none and window.supports("AudioContext") { @rig = build_rig() }
  ready = @rig else return

  // The game can be played in silence, so a refusal needs no message.
  await ready.context.resume() catch _ { return }
}

fn build_rig() -> Rig {
  context = AudioContext()
  var rng = random.new(1), samples = List<F32>()
  for _ in 0..22_050 { samples.push(F32(rng.float() * 2.0 - 1.0)) }
  noise = AudioBuffer(length: samples.size, sample_rate: 44_100)
  noise.copy_to_channel(samples, 0)
  Rig { context, noise }
}

pub fn play(sound: Sound) {
  ready = @rig else return

  // Sounds that were started while it's suspended would all burst out when it woke.
  if @is_muted or ready.context.state != :running { return }
  match sound {
    :thud => {
      ready.tone(150.0, 48.0, 0.26, 0.55)
      ready.hiss(420.0, 0.09, 0.45)
    }
    :crunch => ready.hiss(1500.0, 0.14, 0.3)
    :splash => {
      ready.tone(420.0, 1100.0, 0.11, 0.1)
      ready.hiss(3200.0, 0.26, 0.12)
    }
    :squelch => ready.hiss(650.0, 0.14, 0.22)
    :snap => ready.tone(260.0, 620.0, 0.06, 0.12)
    :gasp => {
      ready.tone(520.0, 300.0, 0.3, 0.16)
      ready.hiss(1100.0, 0.2, 0.12)
    }
    :shaker => ready.hiss(6500.0, 0.07, 0.09)
    :bell => {
      ready.tone(1176.0, 1176.0, 0.2, 0.05)
      ready.tone(1790.0, 1790.0, 0.1, 0.025)
    }
    :drum => ready.tone(230.0, 180.0, 0.16, 0.2)
    :xylophone(bar) => {
      pitch = xylophone_pitches[bar]
      ready.tone(pitch, pitch, 0.42, 0.14)
      ready.tone(pitch * 3.9, pitch * 3.9, 0.07, 0.03)
    }
  }
}

// A pure tone that glides from one pitch to another, in hertz.
fn Rig.tone(self, from: F64, to: F64, seconds: F64, volume: F64) {
  now = @context.current_time
  oscillator = OscillatorNode(@context, frequency: from)
  oscillator.frequency.set_value_at_time(from, now)
  oscillator.frequency.exponential_ramp_to_value_at_time(to, now + seconds)
  oscillator.connect(@fading(seconds, volume))
  oscillator.start(now)
  oscillator.stop(now + seconds)
}

fn Rig.hiss(self, pitch: F64, seconds: F64, volume: F64) {
  source = AudioBufferSourceNode(@context, buffer: @noise)
  filter = BiquadFilterNode(@context, type: :bandpass, frequency: pitch)
  source.connect(filter)
  filter.connect(@fading(seconds, volume))
  source.start(@context.current_time)
  source.stop(@context.current_time + seconds)
}

// A way to the speakers that opens at once and then dies away.
fn Rig.fading(self, seconds: F64, volume: F64) -> GainNode {
  now = @context.current_time
  node = GainNode(@context, gain: 0)
  node.gain.set_value_at_time(0, now)
  node.gain.linear_ramp_to_value_at_time(volume, now + 0.004)
  node.gain.exponential_ramp_to_value_at_time(0.001, now + seconds)
  node.connect(@context.destination)
  node
}
