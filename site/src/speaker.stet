// Plays notes through Web Audio. It's behind a port so that tests can hear what the page plays.
import browser
import ./dynamics { Force, hardest }
import ./notes { Note, highest, lowest }
import ./tone

pub type Hand = left | right

pub port Speaker {
  // Works out a note's sound ahead of time, so that its first press isn't late.
  prepare(note: Note)

  strike(hand: Hand, note: Note, force: Force)
  damp(hand: Hand, note: Note, fade: Duration)

  // Cuts off all sound at once, even a note that's fading, and its echo.
  hush()
}

// Neighboring notes share one wave, played a little faster or slower.
const notes_per_wave = 3

data Output { context: AudioContext, mix: GainNode, limiter: DynamicsCompressorNode }
data Voice { source: AudioBufferSourceNode, volume: GainNode }

var output: Output? = none
var waves = Map<Int, AudioBuffer>()
var voices = Map<(Hand, Int), Voice>()

// The voices of the latest press that came before the browser allowed sound.
var held_back: List<Voice> = []

pub data WebAudio {}

pub WebAudio is Speaker {
  fn prepare(self, note: Note) {
    if opened_output() is not none { _ = wave_for(note) }
  }

  fn strike(self, hand: Hand, note: Note, force: Force) { sound(hand, note, force) }

  fn damp(self, hand: Hand, note: Note, fade: Duration) {
    // On a touch screen, it's lifting the first finger that allows sound.
    if opened_output() is some(opened) { wake(opened.context) }
    fade_out(hand, note, fade)
  }

  fn hush(self) { replace_output() }
}

fn opened_output() -> Output? {
  if @output is none and window.supports("AudioContext") {
    @output = output_on(AudioContext(latency_hint: :interactive))
  }

  @output
}

fn replace_output() {
  opened = @output else return
  opened.limiter.disconnect()
  @output = output_on(opened.context)
}

fn sound(hand: Hand, note: Note, force: Force) {
  opened = opened_output() else return
  wake(opened.context)
  fade_out(hand, note, 100ms)
  voice = start_voice(opened, note, force)
  if is_refused(opened.context) { hold_back(hand, voice) }
  @voices[(hand, note)] = voice
}

fn is_refused(context: AudioContext) -> Bool {
  context.state != :running
    and window.supports("UserActivation")
    and not window.navigator.user_activation.has_been_active
}

// The audio's clock stands still until sound is allowed, so a whole slide would then start at once.
// Each press strikes its tune before its bass, and takes the place of the press before.
fn hold_back(hand: Hand, voice: Voice) {
  if hand == :right {
    for earlier in @held_back { earlier.volume.disconnect() }

    @held_back = []
  }

  @held_back.push(voice)
}

// A browser allows sound only after a press. A call before then just waits, so each press has to be
// free to try again.
action wake(context: AudioContext) {
  overlap if running

  if context.state != :running { await context.resume() }
}

fn output_on(context: AudioContext) -> Output {
  mix = GainNode(context, gain: 0.45)

  // This keeps a fistful of notes from distorting.
  limiter = DynamicsCompressorNode(context, threshold: -10, knee: 8, ratio: 14, attack: 0.002)
  hall = ConvolverNode(context, buffer: hall_echo(context.sample_rate))
  mix.connect(limiter)
  mix.connect(hall).connect(GainNode(context, gain: 0.4)).connect(limiter)
  limiter.connect(context.destination)
  Output { context, mix, limiter }
}

fn hall_echo(sample_rate: F64) -> AudioBuffer {
  rate = sample_rate.to_int_clamped(0, Size.largest())
  ears = [0, 1].map(ear => tone.echo(ear, rate))
  buffer = AudioBuffer(length: ears[0].size, number_of_channels: 2, sample_rate: sample_rate)
  for channel, samples in ears { buffer.copy_to_channel(samples, channel) }

  buffer
}

fn wave_note(note: Note) -> Note { (note + 1) / notes_per_wave * notes_per_wave }

// How many times faster than it was made a note's wave is played.
fn speed(note: Note) -> F64 { tone.hertz(note) / tone.hertz(wave_note(note)) }

fn wave_for(note: Note) -> AudioBuffer {
  if @waves.get(wave_note(note)) is some(made) { return made }
  samples = tone.string(wave_note(note))
  buffer = AudioBuffer(length: samples.size, sample_rate: tone.sample_rate)
  buffer.copy_to_channel(samples, 0)
  @waves[wave_note(note)] = buffer
  buffer
}

// A harder blow is brighter as well as louder, and low notes come from the left.
fn start_voice(opened: Output, note: Note, force: Force) -> Voice {
  context = opened.context
  hardness = F64(force) / F64(hardest)
  source = AudioBufferSourceNode(context, buffer: wave_for(note), playback_rate: speed(note))
  brightness = 2.0 * tone.hertz(note) + 7000.0 * hardness * hardness
  felt = BiquadFilterNode(context, type: :lowpass, frequency: brightness, q: -3)
  volume = GainNode(context, gain: hardness.pow(1.6))
  side = StereoPannerNode(context, pan: F64(note - lowest) / F64(highest - lowest) - 0.5)
  source.connect(felt).connect(volume).connect(side).connect(opened.mix)
  source.start()
  Voice { source, volume }
}

fn fade_out(hand: Hand, note: Note, fade: Duration) {
  voice = @voices.swap_remove((hand, note)) else return
  now = voice.source.context.current_time
  seconds = F64(fade.ms()) / 1000.0
  voice.volume.gain.set_target_at_time(0, now, seconds / 6.0)
  voice.source.stop(now + seconds)
}
