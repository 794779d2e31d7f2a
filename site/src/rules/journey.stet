// What became of each hit in a refit.
import ./groove { Groove, Hit, Step, Voice, groove_steps, steps_per_beat }
import ./meter { Meter }
import ./plating { Dish }
import ./weight

// A hit is kept if it's as far into its group as it was into the beats that the group serves. It's
// stretched if it's further in, and squeezed if it's less far.
pub type Fate = kept | stretched | squeezed | dropped

// While the refit is refused, a hit has no fate and no landing.
pub data Journey { voice: Voice, hit: Hit, from: Step, to: Int?, fate: Fate? }

pub fn Journey.id(self) -> (Voice, Int) { (@voice, @from) }

pub fn Journey.weight(self) -> Int { weight.of_hit(@voice, @from, @hit) }

// The lines, the crosses, the tally and the ticket are all drawn from these.
pub fn trace_all(groove: Groove, meter: Meter, served: read Dish?) -> List<Journey> {
  // Each hit of the groove has exactly one journey, and nothing else has any.
  claim every from in 0..groove_steps {
    every voice: Voice {
      if groove.hit(voice, from) is not none {
        any trip in result { trip.voice == voice and trip.from == from }
      }
    }
  }

  claim every later, trip in result {
    every earlier in 0..later { result[earlier].id() != trip.id() }
  }

  claim every trip in result { groove.hit(trip.voice, trip.from) == trip.hit }

  // It ends where that hit landed, so the bar that's played has the hit there.
  claim every trip in result {
    if served is some(dish) {
      trip.to == dish.plating.place(trip.voice, trip.from)
        and trip.fate is some(fate)
        and (fate == :dropped) == (trip.to is none)
    } else {
      trip.to is none and trip.fate is none
    }
  }

  claim if served is some(dish) and dish.is_true_to(groove) {
    every trip in result {
      if trip.to is some(to) { dish.bar.get(to)?.hit(trip.voice) == trip.hit }
    }
  }

  var journeys = List<Journey>()
  for from, moment in groove.moments {
    hits = moment.hits()
    for index, (voice, hit) in hits {
      invariant every trip in journeys {
        trip.from < from
          or (trip.from == from and any done in 0..index { hits[done].0 == trip.voice })
      }

      to = if served is some(dish) { dish.plating.place(voice, from) } else { none }
      fate = served.map(_ => fate_of(from, to, meter))
      journeys.push(Journey { voice, hit, from, to, fate })
    }
  }

  journeys
}

fn fate_of(from: Step, landing: Int?, meter: Meter) -> Fate {
  to = landing else return :dropped
  group = meter.group_serving(from)
  shift = (to - group.target.start) - (from - group.source.start)
  if shift == 0 { :kept } else if shift > 0 { :stretched } else { :squeezed }
}

// A hit of the new bar, with the step of the old one that it came from.
pub data Portion { voice: Voice, hit: Hit, step: Int, from: Step? }

pub fn Portion.is_added(self) -> Bool { @from is none }

// A survivor has the same id wherever it lands.
pub fn Portion.id(self) -> (Voice, Bool, Int) { (@voice, @is_added(), @from else @step) }

// The new bar is drawn from these. They're just the hits of the bar that's played and downloaded.
pub fn portions(dish: Dish) -> List<Portion> {
  claim every portion in result {
    dish.bar.get(portion.step)?.hit(portion.voice) == portion.hit
  }

  claim every step, moment in dish.bar {
    every voice: Voice {
      if moment.hit(voice) is not none {
        any portion in result { portion.voice == voice and portion.step == step }
      }
    }
  }

  // A survivor is listed with the step that it came from, and anything else as added.
  claim every portion in result {
    if portion.from is some(origin) {
      dish.plating.place(portion.voice, origin) == portion.step
    } else {
      every from in 0..groove_steps { dish.plating.place(portion.voice, from) != portion.step }
    }
  }

  // No hit is listed twice.
  claim every later, portion in result {
    every earlier in 0..later {
      result[earlier].step != portion.step or result[earlier].voice != portion.voice
    }
  }

  var served = List<Portion>()
  for step, moment in dish.bar {
    hits = moment.hits()
    for index, (voice, hit) in hits {
      invariant every portion in served {
        portion.step < step
          or (portion.step == step and any done in 0..index { hits[done].0 == portion.voice })
      }

      served.push(Portion { voice, hit, step, from: dish.plating.origin(voice, step) })
    }
  }

  served
}

// Sums a refit up, as in "9 kept, 5 dropped".
pub fn tally(groove: Groove, meter: Meter, dish: Dish) -> Text {
  journeys = trace_all(groove, meter, dish)
  var parts = List<Text>()
  for fate in Fate.all {
    count = journeys.count(journey => journey.fate == fate)
    if count > 0 { parts.push("{count} {fate.name}") }
  }

  added = portions(dish).count(portion => portion.is_added())
  if added > 0 { parts.push("{added} added") }
  if parts.is_empty() { "Nothing to cook" } else { parts.join(", ") }
}

// What a drummer says on a step: "1 e & a" for quarter notes, and "1 &" for eighths.
pub fn syllable(step: Int, steps_per_count: Int = steps_per_beat) -> Text {
  match step % steps_per_count * steps_per_beat / steps_per_count {
    0 => "{step / steps_per_count + 1}"
    1 => "e"
    2 => "&"
    else => "a"
  }
}

// Names a step in full, as in "3" or "3&".
pub fn count_name(step: Int, steps_per_count: Int = steps_per_beat) -> Text {
  spoken = syllable(step, steps_per_count)
  if step % steps_per_count == 0 { spoken } else { "{step / steps_per_count + 1}{spoken}" }
}
