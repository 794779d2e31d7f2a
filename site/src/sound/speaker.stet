// The way out for sound. It's a port so that page tests can listen to what's played.
import browser
import ./synth { Sound }

// Times are in seconds, on the speaker's own clock.
pub port Speaker {
  // A browser allows this only after a click or a key press.
  switch_on() within 5s -> on | unavailable
  time() -> F64

  // How long a sound takes to be heard, which is noticeable with wireless headphones.
  delay() -> F64
  play(sound: Sound, at: F64)

  // Silences what's ringing, and what's waiting to be played.
  hush()
}

var audio: AudioContext? = none
var buffers = Map<Sound, AudioBuffer>()

// Every sound goes through this. To hush them it's faded out, and the next sounds get a new one.
var fader: GainNode? = none

pub data WebAudio {}

pub WebAudio is Speaker {
  fn switch_on(self) -> Speaker.switch_on {
    if speaker.audio is none and window.supports("AudioContext") {
      for sound in synth.all_sounds() { speaker.buffers[sound] = buffer_of(sound) }
      speaker.audio = AudioContext()
    }

    context = speaker.audio else return :unavailable
    if speaker.fader is none {
      output = GainNode(context)
      output.connect(context.destination)
      speaker.fader = output
    }

    await context.resume() catch _ { return :unavailable }
    :on
  }

  fn time(self) -> F64 { speaker.audio?.current_time else 0.0 }

  fn delay(self) -> F64 {
    if speaker.audio is some(context) and context.supports("outputLatency") {
      context.output_latency
    } else {
      0.0
    }
  }

  fn play(self, sound: Sound, at: F64) {
    (some(context), some(output)) = (speaker.audio, speaker.fader) else return
    source = AudioBufferSourceNode(context, buffer: speaker.buffers.get(sound))
    source.connect(output)
    source.start(at)
  }

  fn hush(self) {
    output = speaker.fader.take() else return
    output.gain.set_target_at_time(0, output.context.current_time, 0.01)
  }
}

fn buffer_of(sound: Sound) -> AudioBuffer {
  samples = synth.render(sound)
  buffer = AudioBuffer(length: samples.size, sample_rate: synth.sample_rate)
  buffer.copy_to_channel(samples, 0)
  buffer
}
