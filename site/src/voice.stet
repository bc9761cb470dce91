// The sound of one note on a wooden horn.
import browser
import ./horn
import ./score { Tone }

// How strong each overtone is. The first entry is the wave's offset from zero.
const overtones = [0.0, 1.0, 0.8, 0.55, 0.34, 0.2, 0.12, 0.07, 0.04, 0.02, 0.01]

const tail_seconds = 0.6

pub fn sound(context: AudioContext, tone: Tone, zero: F64, output: GainNode) {
  claim before buzz(_, hertz) { hertz == F64(44 * tone.harmonic) }
  claim buzz.calls.size == 1

  start = zero + F64(tone.starts_at) / 1000.0
  end = start + F64(tone.length) / 1000.0
  pitch = F64(horn.hertz(tone.harmonic))

  // Distance takes away both loudness and brightness.
  nearness = if tone.from is some(alp) { 0.62 - F64(alp.meters) / 9000.0 } else { 1.0 }

  // A horn starts dull, and opens up as the lips take hold.
  bore = BiquadFilterNode(context, type: :lowpass, frequency: pitch * 1.2, q: 0.5)
  bore.frequency.set_target_at_time(pitch * 1.5 + 1100.0 * nearness, start, 0.09)
  bore.frequency.set_target_at_time(pitch, end - 0.06, 0.1)

  breath = GainNode(context, gain: 0.0)
  breath.gain.set_target_at_time(0.26 * nearness, start, 0.03)
  breath.gain.set_target_at_time(0.34 * nearness, start + 0.15, 0.5)
  breath.gain.set_target_at_time(0.0, end - 0.07, 0.05)

  lips = buzz(context, pitch)
  direction =
    StereoPannerNode(context, pan: tone.from.map(alp => 0.35 * F64(Int(alp)) - 0.6) else 0.0)
  lips.connect(bore).connect(breath).connect(direction).connect(output)
  lips.start(start)
  lips.stop(end + tail_seconds)
}

// A claim can't name the browser's constructor, so it names this, which must do nothing else.
fn buzz(context: AudioContext, hertz: F64) -> OscillatorNode {
  OscillatorNode(context, frequency: hertz, periodic_wave: PeriodicWave(context, imag: overtones))
}
