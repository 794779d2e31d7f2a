// What became of each hit in a refit.
import ./groove { Groove, Hit, Step, Voice, steps_per_beat }
import ./meter { Meter }
import ./refit { Refit }
import ./weight

// A hit is kept if it's as far into its group as it was into the beats that the group serves. It's
// stretched if it's further in, and squeezed if it's less far.
pub type Fate = kept | stretched | squeezed | dropped

pub data Journey { voice: Voice, hit: Hit, from: Step, to: Int?, fate: Fate }

pub fn Journey.id(self) -> (Voice, Int) { (@voice, @from) }

pub fn Journey.weight(self) -> Int { weight.of_hit(@voice, @from, @hit) }

pub fn trace_all(groove: Groove, meter: Meter, refit: Refit) -> List<Journey> {
  var journeys = List<Journey>()
  for from, moment in groove.moments {
    to = refit.landings[from]
    for (voice, hit) in moment.hits() {
      journeys.push(Journey { voice, hit, from, to, fate: fate_of(from, to, meter) })
    }
  }

  journeys
}

fn fate_of(from: Step, landing: Int?, meter: Meter) -> Fate {
  to = landing else return :dropped
  group = meter.group_serving(from)
  shift = (to - group.target.start) - (from - group.source.start)
  if shift == 0 { :kept } else if shift > 0 { :stretched } else { :squeezed }
}

pub fn garnished_steps(refit: Refit) -> List<Int> {
  var steps = List<Int>()
  for step, moment in refit.bar {
    if not moment.is_rest() and not refit.landings.has(step) { steps.push(step) }
  }

  steps
}

// Sums a refit up, as in "9 kept, 5 dropped".
pub fn tally(groove: Groove, meter: Meter, refit: Refit) -> Text {
  journeys = trace_all(groove, meter, refit)
  var parts = List<Text>()
  for fate in Fate.all {
    count = journeys.count(journey => journey.fate == fate)
    if count > 0 { parts.push("{count} {fate.name}") }
  }

  added = garnished_steps(refit).size
  if added > 0 { parts.push("{added} added") }
  if parts.is_empty() { "Nothing to cook" } else { parts.join(", ") }
}

// What a drummer says on a step: "1 e & a" for quarter notes, and "1 &" for eighths.
pub fn syllable(step: Int, steps_per_count: Int = steps_per_beat) -> Text {
  match step % steps_per_count * steps_per_beat / steps_per_count {
    0 => "{step / steps_per_count + 1}"
    1 => "e"
    2 => "&"
    else => "a"
  }
}

// Names a step in full, as in "3" or "3&".
pub fn count_name(step: Int, steps_per_count: Int = steps_per_beat) -> Text {
  spoken = syllable(step, steps_per_count)
  if step % steps_per_count == 0 { spoken } else { "{step / steps_per_count + 1}{spoken}" }
}
