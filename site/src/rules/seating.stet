// Turns any wishes for where the hits should go into a bar that keeps the rules. The recipes only
// make wishes, so they can be retuned by ear without putting a rule at risk.
import ./groove { Groove, Moment, groove_steps }

// For each step of the old bar, the step of the new one that its hits go to, if they survive.
pub type Landings = [Int?; groove_steps]

pub spec fn are_inside(landings: Landings, steps: Int) -> Bool {
  every from in 0..groove_steps {
    if landings[from] is some(to) { 0 <= to < steps }
  }
}

// The order is strict, so two steps are never merged into one.
pub spec fn are_in_order(landings: Landings) -> Bool {
  every later in 0..groove_steps {
    every earlier in 0..later {
      if landings[earlier] is some(first) and landings[later] is some(second) { first < second }
    }
  }
}

pub spec fn keep_the_pins(landings: Landings, groove: Groove) -> Bool {
  every from in 0..groove_steps {
    if groove.moments[from].has_pin() { landings[from] is not none }
  }
}

pub spec fn skip_the_rests(landings: Landings, groove: Groove) -> Bool {
  every from in 0..groove_steps {
    if groove.moments[from].is_rest() { landings[from] is none }
  }
}

spec fn keep_the_rules(landings: Landings, groove: Groove, steps: Int) -> Bool {
  are_inside(landings, steps)
    and are_in_order(landings)
    and keep_the_pins(landings, groove)
    and skip_the_rests(landings, groove)
}

// Grants each wish that's in order and leaves room for the pins after it. Where it can't, a pinned
// step takes the nearest free place, and any other is dropped.
pub fn seat(groove: Groove, steps: Size, wishes: Landings) -> Landings {
  proved require groove.pinned_steps() <= steps
  claim are_inside(result, steps) and are_in_order(result) and keep_the_pins(result, groove)
  claim skip_the_rests(result, groove)
  claim if keep_the_rules(wishes, groove, steps) { result == wishes }

  var landings: Landings = [none; groove_steps]
  var first_free = 0, pins_left = groove.pinned_steps()
  for from, moment in groove.moments {
    invariant pins_left == groove.moments[from..].count(later => later.has_pin())
    invariant 0 <= first_free <= steps - pins_left
    invariant are_inside(landings, first_free) and are_in_order(landings)
    invariant every step in 0..from {
      if groove.moments[step].has_pin() { landings[step] is not none }
    }

    invariant if keep_the_rules(wishes, groove, steps) {
      start_at(wishes, from, first_free) and every step in 0..groove_steps {
        landings[step] == if step < from { wishes[step] } else { none }
      }
    }

    prove if keep_the_rules(wishes, groove, steps) and wishes[from] is some(wish) {
      groove.moments[from + 1..].count(later => later.has_pin()) < steps - wish
    } by {
      later_pins_have_room(wishes, groove, steps, from + 1, (wishes[from] else 0) + 1)
    }

    if moment.is_rest() { continue }
    if moment.has_pin() {
      to = (wishes[from] else first_free).clamp(first_free, steps - pins_left)
      landings[from] = to
      first_free = to + 1
      pins_left -= 1
    } else if wishes[from] is some(to) and first_free <= to < steps - pins_left {
      landings[from] = to
      first_free = to + 1
    }
  }

  landings
}

// No step from `from` on lands before `first`.
spec fn start_at(landings: Landings, from: Int, first: Int) -> Bool {
  every step in 0..groove_steps {
    if step >= from and landings[step] is some(to) { to >= first }
  }
}

pub proof fn later_pins_have_room(
  wishes: Landings,
  groove: Groove,
  steps: Int,
  from: Int,
  first: Int,
) {
  decreases groove_steps - from
  require keep_the_rules(wishes, groove, steps) and start_at(wishes, from, first)
  require 0 <= from <= groove_steps and first <= steps
  claim groove.moments[from..].count(later => later.has_pin()) <= steps - first

  if from < groove_steps {
    next = if wishes[from] is some(to) { to + 1 } else { first }
    later_pins_have_room(wishes, groove, steps, from + 1, next)
  }
}

// Builds the new bar. Each survivor arrives unchanged, and every other step is a rest.
pub fn plate(groove: Groove, steps: Size, landings: Landings) -> List<Moment> {
  proved require are_inside(landings, steps) and are_in_order(landings)
  claim result.size == steps
  claim every from in 0..groove_steps {
    if landings[from] is some(to) { result[to] == groove.moments[from] }
  }

  claim every to in 0..steps { result[to].is_rest() or landings.has(to) }

  List.filled_by(steps, to => if landings.find(to) is some(from) {
    groove.moments[from]
  } else {
    Moment {}
  })
}
