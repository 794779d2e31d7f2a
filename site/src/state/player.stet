// Plays the two bars. Sounds are handed to the speaker a little ahead of time, so that they stay
// steady while the page is busy, and each is shown when it's heard.
import widgets/toasts
import ../rules/groove { Voice }
import ../sound/setlist { Cue, Position, Routine, Side }
import ../sound/speaker { Speaker }
import ../sound/synth { Sound }
import ./counter

// In quarter notes a minute.
pub type Tempo = Int where 50 <= it <= 180

const seconds_ahead = 0.15

pub var tempo: Tempo = 100
pub var routine = Routine.alternate
pub var taps_the_count = true

// The step that's being heard.
pub var cue: Cue? = none
var stroke_counts = Map<Voice, Int>()

pub live is_playing = perform.running

pub fn set_tempo(chosen: Tempo) { @tempo = chosen }

pub fn set_routine(chosen: Routine) { @routine = chosen }

pub fn set_taps_the_count(is_on: Bool) { @taps_the_count = is_on }

pub fn is_at(side: Side, step: Int?) -> Bool {
  @cue is some(heard) and heard.position.side == side and heard.position.step == step
}

pub fn strokes_heard(voice: Voice) -> Int { @stroke_counts.get(voice) else 0 }

pub fn play_or_stop() {
  if not perform.running { return perform() }
  perform.stop()
  Speaker.hush()
  @cue = none
  @stroke_counts = Map()
}

action perform() {
  skip if running

  if await Speaker.switch_on() is not :on {
    toasts.show("This browser won't make any sound just now.", kind: :error)
    return
  }

  var waiting = List<(F64, Cue)>(), last: Position? = none
  var due = Speaker.time() + seconds_ahead
  loop {
    // After a stall, the cook picks up where he left off, and doesn't rush to catch up.
    now = Speaker.time()
    due = max(due, now)
    while due <= now + seconds_ahead {
      next = setlist.next_cue(last, @routine, counter.order, counter.outcome)
      for sound in next.sounds(@taps_the_count) { Speaker.play(sound, due) }
      last = next.position
      waiting.push((due, next))
      due += 15.0 / F64(@tempo)  // A step is a quarter of a beat.
    }

    while not waiting.is_empty() and waiting[0].0 + Speaker.delay() <= now {
      show(waiting.remove(0).1)
    }

    await sleep(15ms)
  }
}

fn show(heard: Cue) {
  for (voice, _) in heard.moment.hits() { @stroke_counts.get_or_insert(voice, 0) += 1 }
  @cue = heard
}

// Lets someone hear a hit that they've just placed, unless it would spoil the groove.
pub action audition(sound: Sound) {
  overlap if running

  if not perform.running and await Speaker.switch_on() is :on {
    Speaker.play(sound, Speaker.time())
  }
}
