// Where the cook seats each step of the old bar in the new one, and the rules that he has to keep.
// `planner.plan` is proved to keep them, so nothing checks or mends its answer.
import ./groove { Groove, Moment, groove_steps }

// For each step of the old bar, the step of the new one that its hits go to, if they survive.
pub type Landings = [Int?; groove_steps]

pub spec fn are_inside(landings: Landings, steps: Int) -> Bool {
  every from in 0..groove_steps {
    if landings[from] is some(to) { 0 <= to < steps }
  }
}

// The order is strict, so two steps are never merged into one.
pub spec fn are_in_order(landings: Landings) -> Bool {
  every later in 0..groove_steps {
    every earlier in 0..later {
      if landings[earlier] is some(first) and landings[later] is some(second) { first < second }
    }
  }
}

pub spec fn keep_the_pins(landings: Landings, groove: Groove) -> Bool {
  every from in 0..groove_steps {
    if groove.moments[from].has_pin() { landings[from] is not none }
  }
}

pub spec fn skip_the_rests(landings: Landings, groove: Groove) -> Bool {
  every from in 0..groove_steps {
    if groove.moments[from].is_rest() { landings[from] is none }
  }
}

spec fn keep_the_rules(landings: Landings, groove: Groove, steps: Int) -> Bool {
  are_inside(landings, steps)
    and are_in_order(landings)
    and keep_the_pins(landings, groove)
    and skip_the_rests(landings, groove)
}

// No step from `from` on lands before `first`.
spec fn start_at(landings: Landings, from: Int, first: Int) -> Bool {
  every step in 0..groove_steps {
    if step >= from and landings[step] is some(to) { to >= first }
  }
}

// Landings that keep the rules show that the bar has a step for each pin.
pub proof fn later_pins_have_room(
  landings: Landings,
  groove: Groove,
  steps: Int,
  from: Int,
  first: Int,
) {
  decreases groove_steps - from
  require keep_the_rules(landings, groove, steps) and start_at(landings, from, first)
  require 0 <= from <= groove_steps and first <= steps
  claim groove.moments[from..].count(later => later.has_pin()) <= steps - first

  if from < groove_steps {
    next = if landings[from] is some(to) { to + 1 } else { first }
    later_pins_have_room(landings, groove, steps, from + 1, next)
  }
}

// Builds the new bar. Each survivor arrives unchanged, and every other step is a rest.
pub fn fill_bar(groove: Groove, steps: Size, landings: Landings) -> List<Moment> {
  proved require are_inside(landings, steps) and are_in_order(landings)
  claim result.size == steps
  claim every from in 0..groove_steps {
    if landings[from] is some(to) { result[to] == groove.moments[from] }
  }

  claim every to in 0..steps { result[to].is_rest() or landings.has(to) }

  List.filled_by(steps, to => if landings.find(to) is some(from) {
    groove.moments[from]
  } else {
    Moment {}
  })
}
