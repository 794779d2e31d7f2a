// How much each hit matters to the groove. When hits compete for a place, the heavier ones win.
import ./groove { Accent, Groove, Hit, Moment, Step, Voice, groove_steps, steps_per_beat }

pub table Role | weight: Int {
  anchor       | 6
  backbeat     | 5
  pulse        | 4
  signal       | 3
  syncopation  | 2
  timekeeper   | 1
}

pub table role(voice: Voice, step: Step) -> Role {
  :toaster           | 0                 => :anchor
  :shell             | 4 or 12           => :backbeat
  :toaster or :shell | 0 or 4 or 8 or 12 => :pulse
  :toaster or :shell | _                 => :syncopation
  :bell              | _                 => :signal
  :spatula           | _                 => :timekeeper
}

// No step weighs more than it would with a loud anchor in every voice.
pub const max_weight = Voice.all.size * Role.anchor.weight * Accent.loud.weight

pub fn of_hit(voice: Voice, step: Step, hit: Hit) -> Int {
  role(voice, step).weight * hit.accent.weight
}

pub fn of_moment(step: Step, moment: Moment) -> Int {
  claim result == pooled(step, moment)

  Voice.all.sum(voice => if moment.hit(voice) is some(hit) { of_hit(voice, step, hit) } else { 0 })
}

pub fn of_groove(groove: Groove) -> Int {
  claim result == total_before(groove, groove_steps)

  var total = 0
  for step, moment in groove.moments { total += of_moment(step, moment) }

  total
}

// A drummer knows a groove by these steps, however little they weigh beside its downbeat.
pub fn carries_the_beat(step: Step, moment: Moment) -> Bool {
  step % steps_per_beat == 0
    and [Voice.toaster, :shell].any(drum => moment.hit(drum) is some(hit) and hit.accent != :soft)
}

// The hits on a step pool their weights, each of which is its role times its accent.
pub spec fn pooled(step: Step, moment: Moment) -> Int {
  claim if moment.is_rest() { result == 0 } else { 1 <= result <= max_weight }

  Voice.all.sum(voice => role(voice, step).weight * (moment.hit(voice)?.accent.weight else 0))
}

// A step is heavy if it weighs at least the average of those that have hits, or if it's on a beat
// and has a mid or loud toaster or shell.
pub spec fn is_heavy(groove: Groove, step: Step) -> Bool {
  has_firm_drum = groove.hit(:toaster, step)?.accent is some(:medium | :loud)
    or groove.hit(:shell, step)?.accent is some(:medium | :loud)
  if step is 0 | 4 | 8 | 12 and has_firm_drum { return true }
  pooled(step, groove.moments[step]) * groove.moments.count(moment => not moment.is_rest())
    >= total_before(groove, groove_steps)
}

pub spec fn total_before(groove: Groove, end: Int) -> Int {
  require 0 <= end <= groove_steps

  if end == 0 {
    0
  } else {
    total_before(groove, end - 1) + pooled(end - 1, groove.moments[end - 1])
  }
}
