// Refits a groove into another meter. The claims here are the page's promises.
import ./garnish
import ./groove { Groove, Moment, Step, Voice, groove_steps }
import ./meter { Meter }
import ./planner
import ./recipe { Recipe }
import ./seating { Landings }

// The cook's new bar, with the landings that led to it. He moves or drops whole steps.
pub data Refit { bar: List<Moment>, landings: Landings }

// Each survivor is in the bar, unchanged, where the landings say.
pub spec fn Refit.is_true_to(self, groove: Groove) -> Bool {
  every from in 0..groove_steps {
    if @landings[from] is some(to) { @bar.get(to) == groove.moments[from] }
  }
}

// The pinned steps can't all have a step of their own, so one would be lost or merged.
pub data TooManyPins { pinned_steps: Int, steps: Int }

pub fn cook(groove: Groove, meter: Meter, recipe: Recipe) -> Refit {
  spec steps = meter.signature.counts * meter.signature.steps_per_count
  spec pins = groove.moments.count(moment => moment.has_pin())

  // A refit is refused only when no bar of that length could hold the pins.
  claim fails == (pins > steps)
  claim if fails reason { reason.pinned_steps == pins and reason.steps == steps }
  claim if succeeds { result.bar.size == steps }
  claim if succeeds { seating.keep_the_pins(result.landings, groove) }
  claim if succeeds { seating.are_in_order(result.landings) }
  claim if succeeds { seating.skip_the_rests(result.landings, groove) }

  // The landings tell the truth: each survivor is there unchanged, and all else is rests or
  // garnish.
  claim if succeeds { result.is_true_to(groove) }
  claim if succeeds {
    every to, moment in result.bar {
      result.landings.has(to) or moment.is_rest() or moment == garnish.scrape
    }
  }

  // Unpinned hits go only where the recipe allows, and aren't dropped while it has room for them.
  claim if succeeds and meter.signature != :four_four {
    planner.follow_the_recipe(result.landings, groove, meter, recipe)
      and planner.waste_nothing(result.landings, groove, meter, recipe)
  }

  // A free step has a scrape just where one belongs.
  claim if succeeds and meter.signature != :four_four {
    every to, moment in result.bar {
      result.landings.has(to)
        or (moment == garnish.scrape) == garnish.belongs(groove, meter, recipe, to)
    }
  }

  // Whatever the landings say, nobody is ever served a bar that lacks something they pinned.
  claim if succeeds {
    every moment in groove.moments {
      if moment.has_pin() { result.bar.has(moment) }
    }
  }

  claim if meter.signature == :four_four { succeeds and result.bar == groove.moments }

  // Every order is either served or refused.
  claim never panics
  claim terminates

  if meter.is_original() {
    return Refit { bar: groove.moments, landings: in_place(groove) }
  }

  pinned_steps = groove.pinned_steps()
  if pinned_steps > meter.steps() { fail TooManyPins { pinned_steps, steps: meter.steps() } }
  landings = planner.plan(groove, meter, recipe)
  bare = seating.fill_bar(groove, meter.steps(), landings)
  Refit { bar: garnish.sprinkle(bare, garnish.steps(groove, meter, recipe)), landings }
}

// Pinning a hit that survives changes no hit's landing, and never gets the refit refused.
pub proof fn pinning_a_survivor_moves_nothing(
  groove: Groove,
  meter: Meter,
  recipe: Recipe,
  voice: Voice,
  step: Step,
) {
  claim if cook(groove, meter, recipe) returns before and before.landings[step] is not none {
    cook(groove.with_pin(voice, step), meter, recipe).landings == before.landings
  }

  if not meter.is_original()
      and cook(groove, meter, recipe) returns before
      and before.landings[step] is not none {
    seating.later_pins_have_room(before.landings, groove.with_pin(voice, step), meter.steps(), 0, 0)
    planner.pinning_keeps_the_plan(groove, meter, recipe, voice, step)
  }
}

fn in_place(groove: Groove) -> Landings {
  claim every step in 0..groove_steps {
    result[step] == if groove.moments[step].is_rest() { none } else { some(step) }
  }

  var landings: Landings = [none; groove_steps]
  for step, moment in groove.moments {
    if not moment.is_rest() { landings[step] = step }
  }

  landings
}
