// Plays knocks through the browser's Web Audio. It's behind a port so that tests can listen.
import browser
import ./audio_clock { AudioClock }
import ./scribble { Hit, Ink }
import ./wood

pub port Speaker {
  // A browser only lets sound start during a click, a touch or a key press.
  wake()

  // `due_ms` is on the clock that frames use. A hit that's overdue is played at once.
  play(hit: Hit, due_ms: F64)

  // Silences all that has been played in this ink, including what isn't due yet.
  hush(ink: Ink)
}

data Rig { context: AudioContext, mix: AudioNode, heel: AudioBuffer, toe: AudioBuffer }

var rig: Rig? = none

// Each ink's knocks pass through a channel of their own, so that they can be cut off together.
var channels = Map<Ink, GainNode>()

var clock = AudioClock()

pub data WebSpeaker {}

pub WebSpeaker is Speaker {
  fn wake(self) { start_audio() }

  fn play(self, hit: Hit, due_ms: F64) { play_knock(hit, due_ms) }

  fn hush(self, ink: Ink) { cut_channel(ink) }
}

action start_audio() {
  overlap if running

  if @rig is none and window.supports("AudioContext") { @rig = build_rig(AudioContext()) }
  context = @rig?.context else return

  // If the browser refuses, the page dances in silence and asks again at the next gesture.
  await context.resume() catch _ {}
}

fn build_rig(context: AudioContext) -> Rig {
  // Eight scribbles may all stamp on the same beat, and the limiter keeps that from clipping.
  limiter = DynamicsCompressorNode(
    context,
    threshold: -10,
    knee: 6,
    ratio: 16,
    attack: 0.001,
    release: 0.08,
  )
  limiter.connect(context.destination)

  rate = context.sample_rate.to_int_clamped(3000, 768_000)
  room = ConvolverNode(context, buffer: buffer_of(wood.room_echo(rate), rate))
  echo = GainNode(context, gain: 0.3)
  room.connect(echo)
  echo.connect(limiter)

  mix = GainNode(context, gain: 0.7)
  mix.connect(limiter)
  mix.connect(room)
  Rig {
    context,
    mix,
    heel: buffer_of(wood.knock(:heel), wood.sample_rate),
    toe: buffer_of(wood.knock(:toe), wood.sample_rate),
  }
}

fn buffer_of(samples: [F32], rate: Int) -> AudioBuffer {
  buffer = AudioBuffer(length: samples.size, sample_rate: rate)
  buffer.copy_to_channel(samples, 0)
  buffer
}

fn play_knock(hit: Hit, due_ms: F64) {
  Rig { context, mix, heel, toe } = @rig else return

  // Knocks that were sent to a sleeping context would all come at once when it woke.
  if context.state != :running { return }

  now_ms = window.performance.now()
  start =
    @clock.schedule(hit.ink, due_ms, now_ms, context.current_time, context.base_latency) else return

  if not @channels.has(hit.ink) {
    channel = GainNode(context)
    channel.connect(mix)
    @channels[hit.ink] = channel
  }

  buffer = if hit.footfall == :heel { heel } else { toe }
  knock = AudioBufferSourceNode(context, buffer: buffer, playback_rate: wood.pitch_at(hit.place))
  panner = StereoPannerNode(context, pan: wood.pan_at(hit.place))
  knock.connect(panner)
  panner.connect(@channels[hit.ink])
  knock.start(start)
}

fn cut_channel(ink: Ink) {
  if @channels.swap_remove(ink) is some(channel) { channel.disconnect() }
  @clock.forget(ink)
}
