// The storm's sounds, which are all made on the spot.
import browser
import random
import ./rules/path { spot_after }
import ./sky/flash { hush_seconds }

// A browser allows sound only after a click or a key press, so this is made for the first one.
var audio: AudioContext? = none

fn audio_context() -> AudioContext? {
  if @audio is none and window.supports("AudioContext") { @audio = AudioContext() }
  @audio
}

// Every sound passes through this, so that they can all be cut off.
var mixer: GainNode? = none

fn plug_in(context: AudioContext, source: GainNode) {
  output = @mixer else GainNode(context)
  @mixer = output
  source.connect(output)
  output.connect(context.destination)
}

fn unplug_mixer() {
  if @mixer.take() is some(output) { output.disconnect() }
}

pub type Sound = letters(Text) | crackle | thunder

// This is a port so that a test can listen.
pub port Speaker {
  play(sound: Sound)
  silence()
}

pub data WebAudio {}

pub WebAudio is Speaker {
  fn play(self, sound: Sound) { synthesize(sound) }
  fn silence(self) { unplug_mixer() }
}

fn synthesize(sound: Sound) {
  context = audio_context() else return
  match sound {
    :letters(typed) => tick(context, spot_after(typed).column)
    :crackle => rumble(context, delay: 0.0, seconds: 0.5, pitch: 6000.0, loudness: 0.12)
    :thunder => {
      rumble(context, delay: hush_seconds, seconds: 1.0, pitch: 5000.0, loudness: 0.25)
      rumble(context, delay: hush_seconds + 0.45, seconds: 6.0, pitch: 420.0, loudness: 1.4)
    }
  }
}

// The note rises as the bolt moves right, a whole tone for every two columns.
fn tick(context: AudioContext, column: Int) {
  now = context.current_time
  tone = OscillatorNode(context, frequency: 440.0 * (F64(column) / 12.0).exp2(), type: :triangle)
  tone.connect(fade_out(context, now, 0.18, 0.05))
  tone.start(now)
  tone.stop(now + 0.18)
}

// Noise that grows deeper as it dies away.
fn rumble(context: AudioContext, delay: F64, seconds: F64, pitch: F64, loudness: F64) {
  start = context.current_time + delay
  source = AudioBufferSourceNode(context, buffer: noise(context), loop_value: true)
  muffler = BiquadFilterNode(context, type: :lowpass)
  muffler.frequency.set_value_at_time(pitch, start)
  muffler.frequency.exponential_ramp_to_value_at_time(pitch / 8.0, start + seconds)
  source.connect(muffler)
  muffler.connect(fade_out(context, start, seconds, loudness))
  source.start(start)
  source.stop(start + seconds)
}

fn noise(context: AudioContext) -> AudioBuffer {
  var dice = random.new(1)
  samples = List.filled_by(60_000, _ => F32(2.0 * dice.float() - 1.0))
  buffer = AudioBuffer(length: samples.size, sample_rate: context.sample_rate)
  buffer.copy_to_channel(samples, 0)
  buffer
}

fn fade_out(context: AudioContext, start: F64, seconds: F64, loudness: F64) -> GainNode {
  volume = GainNode(context)
  volume.gain.set_value_at_time(loudness, start)
  volume.gain.exponential_ramp_to_value_at_time(0.002, start + seconds)
  plug_in(context, volume)
  volume
}
