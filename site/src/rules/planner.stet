// Finds the placing that a recipe likes best: the one with the highest sum of weight times fit.
import ./groove { Groove, Step, Voice, groove_steps }
import ./meter { Meter }
import ./recipe { Load, Recipe, max_misfit }
import ./search { max_gain, pin_bonus }
import ./seating { Landings }
import ./weight { max_weight }

part proofs/planner

// A gain is a weight times a fit, and the search allows for the largest of each.
claim max_weight * max_misfit <= max_gain

// Unpinned hits land only where the recipe allows.
pub spec fn follow_the_recipe(
  landings: Landings,
  groove: Groove,
  meter: Meter,
  recipe: Recipe,
) -> Bool {
  every from in 0..groove_steps {
    if landings[from] is some(to) and not groove.moments[from].has_pin() {
      recipe.allows(from, weight.is_heavy(groove, from), meter, to)
    }
  }
}

// Hits are dropped only if a survivor is in the way of each step where the recipe would have them.
pub spec fn waste_nothing(
  landings: Landings,
  groove: Groove,
  meter: Meter,
  recipe: Recipe,
) -> Bool {
  every from in 0..groove_steps {
    every to in 0..meter.steps() {
      is_dropped = landings[from] is none and not groove.moments[from].is_rest()
      if is_dropped and recipe.welcomes(from, weight.is_heavy(groove, from), meter, to) {
        any other in 0..groove_steps { search.is_in_the_way(other, landings[other], from, to) }
      }
    }
  }
}

// What `refit.cook` promises about where hits land rests on these claims alone.
pub fn plan(groove: Groove, meter: Meter, recipe: Recipe) -> Landings {
  claim follow_the_recipe(result, groove, meter, recipe)
  claim waste_nothing(result, groove, meter, recipe)
  claim seating.are_inside(result, meter.steps()) and seating.are_in_order(result)
  claim seating.skip_the_rests(result, groove)
  claim if groove.pinned_steps() <= meter.steps() { seating.keep_the_pins(result, groove) }
  claim never panics
  claim terminates

  loads = weigh(groove)
  by_step(loads, search.best_places(score(loads, meter, recipe), meter.steps()))
}

spec fn are_sorted(loads: [Load]) -> Bool {
  every later, load in loads {
    every earlier in 0..later { loads[earlier].step < load.step }
  }
}

fn by_step(loads: [Load], places: [Int?]) -> Landings {
  proved require are_sorted(loads) and places.size == loads.size
  claim every index, load in loads { result[load.step] == places[index] }
  claim every from in 0..groove_steps {
    result[from] is none or any load in loads { load.step == from }
  }

  var landings: Landings = [none; groove_steps]
  for index, load in loads { landings[load.step] = places[index] }

  landings
}

// Gives a load for each step that has hits.
fn weigh(groove: Groove) -> List<Load> {
  claim result.size <= groove_steps and are_sorted(result)
  claim every step, moment in groove.moments {
    moment.is_rest() != any load in result { load.step == step }
  }

  claim result.count(load => load.is_pinned) == groove.pinned_steps()
  claim every load in result {
    1 <= load.weight <= max_weight
      and load.weight == weight.pooled(load.step, groove.moments[load.step])
      and load.is_pinned == groove.moments[load.step].has_pin()
      and load.is_heavy == weight.is_heavy(groove, load.step)
  }

  (total, count) = (weight.of_groove(groove), groove.moments.count(moment => not moment.is_rest()))
  var loads = List<Load>()
  for step, moment in groove.moments {
    invariant loads.size <= step and are_sorted(loads) and every load in loads { load.step < step }

    if moment.is_rest() { continue }
    pooled = weight.of_moment(step, moment)
    loads.push(Load {
      step,
      weight: pooled,
      is_heavy: pooled * count >= total or weight.carries_the_beat(step, moment),
      is_pinned: moment.has_pin(),
    })
  }

  loads
}

// Gives a row for each load, with its score on each step of the new bar.
fn score(loads: [Load], meter: Meter, recipe: Recipe) -> List<List<Int>> {
  proved require loads.size <= groove_steps
    and every load in loads { 1 <= load.weight <= max_weight }
  claim result.size == loads.size and search.are_in_range(result, meter.steps())
  claim result.count(row => search.is_pinned(row)) == loads.count(load => load.is_pinned)
  claim every index, load in loads { is_fair_row(result[index], load, meter, recipe) }
  claim every index, load in loads {
    every to, points in result[index] { points == score_at(load, meter, recipe, to) }
  }

  var rows = List<List<Int>>()
  for index, load in loads {
    invariant rows.size == index
      and every done in 0..index { is_fair_row(rows[done], loads[done], meter, recipe) }

    row = List.filled_by(meter.steps(), to => score_at(load, meter, recipe, to))
    prove is_fair(row[0], load, meter, recipe, 0)
    rows.push(row)
  }

  rows
}

fn score_at(load: Load, meter: Meter, recipe: Recipe, to: Int) -> Int {
  proved require 1 <= load.weight <= max_weight and 0 <= to < meter.steps()
  claim is_fair(result, load, meter, recipe, to)

  gain = weighted(load.weight, recipe.fit(load, meter, to))
  if load.is_pinned { pin_bonus + gain } else { gain }
}

fn weighted(heft: Int, fit: Int) -> Int {
  proved require 1 <= heft <= max_weight and -max_misfit <= fit <= max_misfit
  claim -max_gain <= result <= max_gain
  claim (result > 0) == (fit > 0) and (result < 0) == (fit < 0)

  heft * fit
}

spec fn is_fair_row(row: [Int], load: Load, meter: Meter, recipe: Recipe) -> Bool {
  row.size == meter.steps()
    and search.is_pinned(row) == load.is_pinned
    and every to, points in row { is_fair(points, load, meter, recipe, to) }
}

// An unpinned load gains where the recipe welcomes it, and loses where it isn't allowed.
spec fn is_fair(points: Int, load: Load, meter: Meter, recipe: Recipe, to: Int) -> Bool {
  if load.is_pinned {
    return pin_bonus - max_gain <= points <= pin_bonus + max_gain
  }

  -max_gain <= points <= max_gain
    and (points > 0 or not recipe.welcomes(load.step, load.is_heavy, meter, to))
    and (points < 0 or recipe.allows(load.step, load.is_heavy, meter, to))
}
