// A pin changes nothing but one row's bonus, so the search's lemma about that holds for grooves.
part of planner

// The grooves are weighed alike, and only `step` may have gained a pin.
spec fn differ_by_a_pin(groove: Groove, pinned: Groove, step: Step) -> Bool {
  every from in 0..groove_steps {
    (before, after) = (groove.moments[from], pinned.moments[from])
    after.is_rest() == before.is_rest()
      and weight.pooled(from, after) == weight.pooled(from, before)
      and weight.is_heavy(pinned, from) == weight.is_heavy(groove, from)
      and (after.has_pin() == before.has_pin() or (from == step and after.has_pin()))
  }
}

proof fn a_pin_weighs_nothing(groove: Groove, voice: Voice, step: Step) {
  claim differ_by_a_pin(groove, groove.with_pin(voice, step), step)

  pinned = groove.with_pin(voice, step)
  prove every from in 0..groove_steps {
    weight.pooled(from, pinned.moments[from]) == weight.pooled(from, groove.moments[from])
  }

  prove every end in 0..=groove_steps {
    weight.total_before(pinned, end) == weight.total_before(groove, end)
  }

  prove pinned.moments.count(it => not it.is_rest()) == groove.moments.count(it => not it.is_rest())
}

// Two sorted lists that have the same steps have them in the same places.
proof fn steps_line_up(first: [Load], second: [Load], count: Int) {
  decreases count
  require are_sorted(first) and are_sorted(second) and 0 <= count <= max(first.size, second.size)
  require every load in first {
    any other in second { other.step == load.step }
  }

  require every load in second {
    any other in first { other.step == load.step }
  }

  claim count <= min(first.size, second.size)
    and every index in 0..count { first[index].step == second[index].step }

  if count > 0 { steps_line_up(first, second, count - 1) }
}

pub proof fn pinning_keeps_the_plan(
  groove: Groove,
  meter: Meter,
  recipe: Recipe,
  voice: Voice,
  step: Step,
) {
  require plan(groove, meter, recipe)[step] is not none
  claim plan(groove.with_pin(voice, step), meter, recipe) == plan(groove, meter, recipe)

  a_pin_weighs_nothing(groove, voice, step)
  (loads, pinned) = (weigh(groove), weigh(groove.with_pin(voice, step)))
  steps_line_up(loads, pinned, max(loads.size, pinned.size))
  (scores, raised) = (score(loads, meter, recipe), score(pinned, meter, recipe))
  if loads.find_where(load => load.step == step) is some(lifted) {
    bonus = if pinned[lifted].is_pinned == loads[lifted].is_pinned { 0 } else { pin_bonus }
    search.raising_moves_nothing(
      scores,
      raised,
      meter.steps(),
      lifted,
      bonus,
      search.best_places(scores, meter.steps()),
    )
  }
}
