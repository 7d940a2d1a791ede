// The sigh that can be heard, for those who turn it on.
import browser
import random
import ./session

const sigh_seconds = 3.5
const noise_rate = 12_000.0

pub var is_on = false

// A browser allows sound only after a click or a key press, so this is made when it's turned on.
var audio: AudioContext? = none

live is_resting = session.study.creature.activity is :resting(_)

pub fn toggle() {
  @is_on = not @is_on
  if @audio is none and window.supports("AudioContext") { @audio = AudioContext() }
}

// A sigh is cut short if the creature is woken, or the sound is turned off.
task sigh_at_each_rest {
  loop {
    await until @is_on and @is_resting
    context = @audio else return
    volume = GainNode(context)
    volume.connect(context.destination)
    play_sigh(context, volume)
    await until not (@is_on and @is_resting)
    volume.gain.set_target_at_time(0, context.current_time, 0.05)
  }
}

// Air leaving the doors: a hiss that swells, and then falls in pitch as it dies away.
fn play_sigh(context: AudioContext, output: GainNode) {
  if not @is_on { panic("a sigh was played with the sound off") }

  now = context.current_time
  hiss = AudioBufferSourceNode(context, buffer: noise(context))
  throat = BiquadFilterNode(context, type: :bandpass)
  throat.frequency.set_value_at_time(2400, now)
  throat.frequency.exponential_ramp_to_value_at_time(320, now + sigh_seconds)
  breath = GainNode(context)
  breath.gain.set_value_at_time(0.002, now)
  breath.gain.exponential_ramp_to_value_at_time(0.22, now + 0.55)
  breath.gain.linear_ramp_to_value_at_time(0, now + sigh_seconds)
  hiss.connect(throat)
  throat.connect(breath)
  breath.connect(output)
  hiss.start(now)
  hiss.stop(now + sigh_seconds)
}

fn noise(context: AudioContext) -> AudioBuffer {
  var rng = random.new(6)
  samples =
    List.filled_by((sigh_seconds * noise_rate).to_int_clamped(), _ => F32(rng.float() * 2.0 - 1.0))
  buffer = context.create_buffer(1, samples.size, noise_rate)
  buffer.copy_to_channel(samples, 0)
  buffer
}
