// Finds the placing that a recipe likes best: the one with the highest sum of weight times fit.
// It lines the old bar up with the new by dynamic programming, much as a diff lines up two files.
import ./groove { Groove, groove_steps }
import ./meter { Meter }
import ./recipe { Load, Recipe }
import ./seating { Landings }
import ./weight

// This is more than all the hits of a bar could gain or lose by their fit.
const pin_bonus = 1_000_000.0

pub fn wishes(groove: Groove, meter: Meter, recipe: Recipe) -> Landings {
  loads = weigh(groove)
  places = best_places(score(loads, meter, recipe), meter.steps())
  var landings: Landings = [none; groove_steps]
  for index, load in loads { landings[load.step] = places[index] }

  landings
}

fn weigh(groove: Groove) -> List<Load> {
  var loads = List<Load>()
  for step, moment in groove.moments {
    if moment.is_rest() { continue }
    loads.push(Load {
      step,
      weight: weight.of_moment(step, moment),
      is_heavy: false,
      is_pinned: moment.has_pin(),
    })
  }

  (total, count) = (loads.sum(load => load.weight), loads.size)
  for edit load in loads { load.is_heavy = load.weight * count >= total }

  loads
}

// Gives a row for each load, with its score on each step of the new bar.
fn score(loads: [Load], meter: Meter, recipe: Recipe) -> List<List<F64>> {
  loads.map(load => {
    bonus = if load.is_pinned { pin_bonus } else { 0.0 }
    List.filled_by(meter.steps(), to => bonus + F64(load.weight) * recipe.fit(load, meter, to))
  })
}

// Gives each row a step or none, with the steps rising, so that the scores add up to the most.
fn best_places(scores: [List<F64>], steps: Size) -> List<Int?> {
  best = best_totals(scores, steps)
  var places: List<Int?> = List.filled(scores.size, none)
  var row = 0, to = 0
  while row < scores.size and to < steps {
    if best[row][to] == best[row + 1][to] {
      row += 1
    } else if best[row][to] == best[row][to + 1] {
      to += 1
    } else {
      places[row] = to
      (row, to) = (row + 1, to + 1)
    }
  }

  places
}

// Each entry is the most that the rows from `row` on can score on the steps from `to` on.
fn best_totals(scores: [List<F64>], steps: Size) -> List<List<F64>> {
  var best = List.filled(scores.size + 1, List.filled(steps + 1, 0.0))
  for row in reverse 0..scores.size {
    for to in reverse 0..steps {
      if_placed = scores[row][to] + best[row + 1][to + 1]
      best[row][to] = max(if_placed, max(best[row + 1][to], best[row][to + 1]))
    }
  }

  best
}
