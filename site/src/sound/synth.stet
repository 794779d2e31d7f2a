// The kitchen's sounds, worked out sample by sample from sines and noise. Times are in seconds.
import math { tau }
import random
import ../rules/groove { Accent, Voice }

pub const sample_rate = 44_100

// This leaves room for the strokes that are still ringing when the next ones are struck.
const master_level = 0.7

// Besides the strokes, a spoon taps out the counts on a mug, and is higher where a group starts.
pub type Sound = stroke(Voice, Accent) | high_tap | low_tap

pub fn all_sounds() -> List<Sound> {
  var sounds: List<Sound> = [:high_tap, :low_tap]
  for voice in Voice.all {
    for accent in Accent.all { sounds.push(:stroke(voice, accent)) }
  }

  sounds
}

pub fn render(sound: Sound) -> List<F32> {
  match sound {
    :stroke(:bell, accent) => finish(ding(), 0.16 * level(accent))
    :stroke(:spatula, accent) =>
      finish(scrape(if accent == :loud { 0.07 } else { 0.03 }), 0.24 * level(accent))
    :stroke(:shell, accent) => finish(crack(), 0.42 * level(accent))
    :stroke(:toaster, accent) => finish(pop(), 0.42 * level(accent))
    :high_tap => finish(tap(1320.0), 0.13)
    :low_tap => finish(tap(880.0), 0.08)
  }
}

table level(accent: Accent) -> F64 {
  :soft   => 0.3
  :medium => 0.62
  :loud   => 1.0
}

// The two lowest partials are a little out of tune with each other, which makes the bell shimmer.
fn ding() -> List<F64> {
  record(1.2, time => {
    ring = (sine(2093.0, time) + 0.6 * sine(2099.0, time)) * decay(time, 0.3)
    ring
      + 0.5 * sine(5630.0, time) * decay(time, 0.09)
      + 0.3 * sine(10_400.0, time) * decay(time, 0.02)
  })
}

// The noise rises in pitch as the blade moves, and flutters as it catches on the griddle.
fn scrape(length: F64) -> List<F64> {
  var noise = Noise()
  record(6.0 * length, time => {
    pitch = 7000.0 - 3000.0 * decay(time, length)
    grit = noise.next(pitch, 0.45) * (1.0 + 0.4 * sine(140.0, time))
    (grit + 0.15 * sine(3370.0, time)) * min(time / 0.003, 1.0) * decay(time, length)
  })
}

// The egg knocks on the pan, its shell breaks in a few quick snaps, and then it sizzles.
fn crack() -> List<F64> {
  var snap_noise = Noise(), sizzle_noise = Noise()
  record(0.35, time => {
    knock = (sine(215.0, time) + 0.5 * sine(470.0, time)) * decay(time, 0.03)
    snaps = decay(time, 0.008) + 0.7 * decay(time - 0.011, 0.006) + 0.5 * decay(time - 0.024, 0.02)
    sizzle = sizzle_noise.next(6000.0, 0.9) * decay(time, 0.09)
    0.7 * knock + 3.0 * snap_noise.next(2300.0, 0.8) * snaps + 0.2 * sizzle
  })
}

// The thump is overdriven so that a small speaker can play it. The latch and the spring follow.
fn pop() -> List<F64> {
  var noise = Noise()
  record(0.4, time => {
    falling_turns = 56.0 * time + 3.4 * (1.0 - decay(time, 0.022))
    thump = (2.0 * (tau * falling_turns).sin() * decay(time, 0.07)).tanh()
    latch = noise.next(1500.0, 0.6) * decay(time, 0.005)
    spring = (tau * 390.0 * time + 2.5 * sine(26.0, time)).sin() * decay(time, 0.08)
    thump + 0.6 * latch + 0.12 * spring
  })
}

fn tap(pitch: F64) -> List<F64> {
  record(0.1, time => (sine(pitch, time) + 0.4 * sine(2.4 * pitch, time)) * decay(time, 0.014))
}

fn record(length: F64, sample_at: fn(F64) -> F64) -> List<F64> {
  count = (length * F64(sample_rate)).to_int_clamped(0, 2 * sample_rate)
  List.filled_by(count, index => sample_at(F64(index) / F64(sample_rate)))
}

// Scales a sound to its peak, and fades out its end so that it doesn't click.
fn finish(samples: [F64], peak: F64) -> List<F32> {
  loudest = samples.map(sample => sample.abs()).max() else return []
  fade_length = 1000.0
  List.filled_by(samples.size, index => {
    fade = min(F64(samples.size - 1 - index) / fade_length, 1.0)
    F32(samples[index] * fade * master_level * peak / loudest)
  })
}

fn sine(pitch: F64, time: F64) -> F64 { (tau * pitch * time).sin() }

// This is silent until time 0, and then falls away from 1.
fn decay(time: F64, length: F64) -> F64 {
  if time < 0.0 { 0.0 } else { (-time / length).exp() }
}

// White noise in a band round a pitch. One filter alone would let too much hiss through.
type Noise { source: random.Rng, filters: [BandPass; 2] = [BandPass {}; 2] }

fn Noise.new() -> Noise { Noise { source: random.new(54) } }

fn Noise.next(edit self, pitch: F64, width: F64) -> F64 {
  var sample = 2.0 * @source.float() - 1.0
  for edit filter in @filters { sample = filter.next(sample, pitch, width) }
  sample
}

// This is Chamberlin's state-variable filter.
type BandPass { low: F64 = 0.0, band: F64 = 0.0 }

fn BandPass.next(edit self, sample: F64, pitch: F64, width: F64) -> F64 {
  tuning = 2.0 * (tau * pitch / F64(2 * sample_rate)).sin()
  @low += tuning * @band
  @band += tuning * (sample - @low - width * @band)
  @band
}
