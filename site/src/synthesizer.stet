// Plays the page's tones through Web Audio, with the echo of a valley.
import browser
import random
import ./score { Tone }
import ./speaker { Channel, Speaker }
import ./voice

const shortest_seconds = 0.28
const echo_seconds = 3.2

data Mixer { context: AudioContext, input: GainNode, volume: GainNode }
data Playing { fader: GainNode, since: F64 }

var mixer: Mixer? = none
var channels = Map<Channel, Playing>()
var is_muted = false

pub data Synthesizer {}

pub Synthesizer is Speaker {
  fn play(self, channel: Channel, tones: [Tone]) {
    fade_out(channel, after: 0.0)
    if not tones.is_empty() { start(channel, tones) }
  }

  fn release(self, channel: Channel) {
    fade_out(channel, after: shortest_seconds)

    // A touch allows sound only once the finger lifts, so the first note may still be waiting.
    wake()
  }

  fn set_muted(self, wants_quiet: Bool) { mute(wants_quiet) }
}

fn start(channel: Channel, tones: [Tone]) {
  claim before voice.sound(_, tone, _, _) { tones.has(tone) }

  // Each is sounded once, unless the browser has no audio.
  claim before voice.sound(_, tone, _, _) { tones.get(voice.sound.calls.size) == tone }
  claim if @mixer is not none { voice.sound.calls.size == tones.size }

  // A browser allows sound only after a click or a key press, so this waits for the first note.
  if @mixer is none and window.supports("AudioContext") { @mixer = new_mixer() }
  Mixer { context, input, .. } = @mixer else return
  wake()
  playing = Playing { fader: GainNode(context), since: context.current_time + 0.02 }
  playing.fader.connect(input)
  for tone in tones { voice.sound(context, tone, playing.since, playing.fader) }
  @channels[channel] = playing
}

// A phone may put the sound to sleep. If it won't wake now, the next note asks again.
action wake() {
  restart if running

  context = @mixer?.context else return
  if context.state == :running { return }
  await context.resume() catch _ { return }
}

// At these times a browser stops the sound's clock but not the picture's, and later goes on from
// where it was. So all that's lined up is dropped, with its echo, and the next note starts afresh.
task drop_stopped_sound {
  run while @mixer is not none

  context = @mixer?.context else return
  window.on_pagehide(_ => shut_down())
  document.on("freeze", _ => shut_down())
  context.on_statechange(_ => if context.state == :interrupted { shut_down() })
}

action shut_down() {
  overlap if running

  Mixer { context, volume, .. } = @mixer.take() else return
  @channels = Map()
  volume.disconnect()

  // It's silent already, even if it won't close.
  await context.close() catch _ { return }
}

fn fade_out(channel: Channel, after: F64) {
  playing = @channels.get(channel) else return
  when = max(playing.fader.context.current_time, playing.since + after)
  playing.fader.gain.set_target_at_time(0.0, when, 0.05)
}

fn mute(wants_quiet: Bool) {
  @is_muted = wants_quiet
  if @mixer is some(mixer) {
    mixer.volume.gain.set_target_at_time(level(), mixer.context.current_time, 0.03)
  }
}

fn level() -> F64 {
  if @is_muted { 0.0 } else { 0.8 }
}

fn new_mixer() -> Mixer {
  context = AudioContext()
  input = GainNode(context)
  volume = GainNode(context, gain: level())

  // Six horns at once would clip without this.
  limiter = DynamicsCompressorNode(context, threshold: -12, knee: 10, ratio: 8)
  input.connect(limiter).connect(volume).connect(context.destination)
  input
    .connect(ConvolverNode(context, buffer: echo(context)))
    .connect(GainNode(context, gain: 0.7))
    .connect(limiter)
  Mixer { context, input, volume }
}

// What the valley would give back for one clap: noise that dies away, different in each ear.
fn echo(context: AudioContext) -> AudioBuffer {
  length = (echo_seconds * context.sample_rate).to_int_clamped(1, 1_000_000)
  buffer = context.create_buffer(2, length, context.sample_rate)
  var rng = random.new(0)
  for ear in 0..2 {
    samples =
      List.filled_by(length, i => F32((rng.float() - 0.5) * (-6.0 * F64(i) / F64(length)).exp()))
    buffer.copy_to_channel(samples, ear)
  }

  buffer
}
