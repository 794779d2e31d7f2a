import ../state/player { Tempo }

fn peak(samples: [F32]) -> F64 {
  samples.map(it => F64(it).abs()).max() else panic("no samples")
}

// A rough pitch, from how often the first twentieth of a second crosses zero.
fn brightness(voice: Voice) -> Int {
  samples = render(:stroke(voice, :medium))
  var crossings = 0
  for at in 1..sample_rate / 20 {
    if (samples[at - 1] < 0.0) != (samples[at] < 0.0) { crossings += 1 }
  }

  crossings * 10
}

test "every sound speaks within ten milliseconds, and dies away" {
  samples = render(each(all_sounds()))
  expect samples.all(it => it.is_finite())
  expect peak(samples[..441]) > 0.7 * peak(samples) > 0.02
  expect peak(samples[samples.size - 441..]) < 0.005
}

test "a stronger accent is louder" {
  voice = each(Voice.all)
  peaks = Accent.all.map(accent => peak(render(:stroke(voice, accent))))
  expect peaks[0] < peaks[1] < peaks[2]
}

test "the toaster is low, the shell is in the middle and the spatula is high" {
  expect brightness(:toaster) < 300
  expect 1000 < brightness(:shell) < 4500
  expect brightness(:spatula) > 5000
}

test "everything at once doesn't clip" {
  var mix = render(:high_tap)
  for voice in Voice.all {
    for at, sample in render(:stroke(voice, :loud))[..mix.size] { mix[at] += sample }
  }

  expect peak(mix) < 1.0
}

test "a fast bar of loud strokes doesn't clip as they ring on into each other" {
  var mix = List.filled(3 * sample_rate, F32(0.0))
  for voice in Voice.all {
    samples = render(:stroke(voice, :loud))
    for step in 0..16 {
      start = step * 15 * sample_rate / 173
      for at, sample in samples { mix[start + at] += sample }
    }
  }

  expect peak(mix) < 1.0
}

// The furthest that one step can push the mix up or down, at each sample from its start. A step has
// at most one stroke from each voice, and one tap.
fn furthest_push(direction: F64) -> List<F64> {
  var sources = Voice.all.map(voice => Accent.all.map(accent => render(:stroke(voice, accent))))
  sources.push([render(:high_tap), render(:low_tap)])

  var total = List.filled(2 * sample_rate, 0.0)
  for choices in sources {
    var furthest = List.filled(total.size, 0.0)
    for samples in choices {
      for at, sample in samples { furthest[at] = max(furthest[at], direction * F64(sample)) }
    }

    for at, push in furthest { total[at] += push }
  }

  total
}

test "no groove clips at any tempo" {
  set_time_limit(120s)
  pushes = furthest_push(each(1.0, -1.0))
  var worst = 0.0
  for number in 1..1000 {
    tempo = Tempo.of(number) else continue
    starts = List.filled_by(
      pushes.size * tempo / (15 * sample_rate),
      step => step * 15 * sample_rate / tempo,
    )
    for at in 0..starts[1] { worst = max(worst, starts.sum(start => pushes[start + at])) }
  }

  expect worst < 1.0
}
