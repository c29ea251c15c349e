// The way out to the browser's sound. Times are seconds on the page's clock, as `now` gives them.
import browser
import ./drum { Sound }
import ./synth { render, sample_rate }

pub port Speaker {
  // Gets ready to play. A browser only allows that after a click or a key press.
  wake() within 2s -> ready | unavailable

  // How long a sound takes to be heard, which can be a quarter of a second on wireless headphones.
  latency() -> F64

  // Synthesizes a sound ahead of need. That takes long enough to make its first hit late.
  prepare(sound: Sound)

  // Has the sound heard at that time.
  play(sound: Sound, gain: F64, at: F64)

  // Silences whatever is ringing or has yet to start.
  hush()
}

pub fn now() -> F64 { F64(Clock.monotonic_micros()) / 1_000_000.0 }

// Sounds go to the `bus`, and then through the `limiter`. `offset` is how far the audio clock is
// ahead of the page's.
type Rig {
  context: AudioContext,
  limiter: AudioNode,
  bus: GainNode,
  buffers: Map<Sound, AudioBuffer> = Map(),
  offset: F64 = 0.0,
}

var rig: Rig? = none

pub data WebAudio {}

pub WebAudio is Speaker {
  fn wake(self) -> Speaker.wake { await wake_rig() }
  fn latency(self) -> F64 { speaker.rig?.latency() else 0.0 }

  fn prepare(self, sound: Sound) {
    with_rig(rig => { _ = rig.buffer_for(sound) })
  }

  fn play(self, sound: Sound, gain: F64, at: F64) { with_rig(rig => rig.play(sound, gain, at)) }
  fn hush(self) { with_rig(rig => rig.hush()) }
}

fn wake_rig() -> Speaker.wake {
  if @rig is none and window.supports("AudioContext") { @rig = Rig(AudioContext()) }
  context = @rig?.context else return :unavailable
  await context.resume() catch _ { return :unavailable }
  :ready
}

fn with_rig(use: fn(edit Rig)) {
  if edit @rig is some(rig) { use(edit rig) }
}

fn Rig.new(context: AudioContext) -> Rig {
  limiter =
    DynamicsCompressorNode(context, attack: 0.002, knee: 6, ratio: 12, release: 0.12, threshold: -8)
  limiter.connect(context.destination)
  Rig { context, limiter, bus: bus_into(context, limiter) }
}

fn bus_into(context: AudioContext, limiter: AudioNode) -> GainNode {
  bus = GainNode(context, gain: 0.6)
  bus.connect(limiter)
  bus
}

fn Rig.hush(edit self) {
  @bus.gain.set_target_at_time(0, @context.current_time, 0.015)
  @bus = bus_into(@context, @limiter)
}

fn Rig.latency(self) -> F64 {
  if @context.supports("outputLatency") { @context.output_latency } else { 0.0 }
}

fn Rig.play(edit self, sound: Sound, gain: F64, at: F64) {
  // Sounds that were sent during a phone call would all be played when it ended.
  if @context.state != :running { return }

  source = AudioBufferSourceNode(@context, buffer: @buffer_for(sound))
  volume = GainNode(@context, gain: gain)
  source.connect(volume)
  volume.connect(@bus)
  source.start(max(@audio_time(at), 0.0))
}

// The audio clock moves in jumps, which are as long as the device's buffer. Following them would
// make the rhythm uneven, so the offset only changes when the clocks have really drifted apart.
fn Rig.audio_time(edit self, page_time: F64) -> F64 {
  measured = @context.current_time - @latency() - now()
  if (measured - @offset).abs() > @context.base_latency + 0.04 { @offset = measured }
  page_time + @offset
}

fn Rig.buffer_for(edit self, sound: Sound) -> AudioBuffer {
  if @buffers.get(sound) is some(buffer) { return buffer }

  samples = render(sound)
  buffer = @context.create_buffer(1, samples.size, sample_rate)
  buffer.copy_to_channel(samples, 0)
  @buffers[sound] = buffer
  buffer
}
