// Lines the old bar up with the new by dynamic programming, much as a diff lines up two files. It's
// given a row of scores for each step that has hits, with a score for each step of the new bar.
import ./groove { groove_steps }

part proofs/search

// The most that a row can gain or lose by where it's put. planner.stet claims that this is enough.
pub const max_gain = 1_000_000

// Each score in a pinned row has this added. It's more than all the rows together could make up,
// going from their worst places to their best, so no placing leaves out a pin that it has room for.
pub const pin_bonus = 100 * max_gain

claim pin_bonus > 2 * max_gain * groove_steps

pub spec fn is_pinned(row: [Int]) -> Bool { row.size > 0 and row[0] >= pin_bonus - max_gain }

pub spec fn are_in_range(scores: [List<Int>], steps: Int) -> Bool {
  scores.size <= groove_steps and every row in scores {
    row.size == steps and every score in row {
      if is_pinned(row) {
        pin_bonus - max_gain <= score <= pin_bonus + max_gain
      } else {
        -max_gain <= score <= max_gain
      }
    }
  }
}

// Whether `other`, which has `place`, keeps `row` from `to`, since they have to stay in order.
pub spec fn is_in_the_way(other: Int, place: Int?, row: Int, to: Int) -> Bool {
  place is some(taken) and ((other < row and taken >= to) or (other > row and taken <= to))
}

// Gives each row a step or none, with the steps rising, so that the scores add up to the most.
// Between placings that tie, the first row that differs decides: it's left out if it can be, and
// otherwise takes the later step.
pub fn best_places(scores: [List<Int>], steps: Size) -> List<Int?> {
  proved require are_in_range(scores, steps)
  claim result.size == scores.size
  claim every later in 0..result.size {
    every earlier in 0..later {
      if result[earlier] is some(first) and result[later] is some(second) { first < second }
    }
  }

  // No row is put where it would lose, or left out while a step is free where it would gain.
  claim every at, place in result {
    if place is some(step) { 0 <= step < steps and scores[at][step] >= 0 }
  }

  claim every at in 0..result.size {
    every step in 0..steps {
      if result[at] is none and scores[at][step] > 0 {
        any other in 0..result.size { is_in_the_way(other, result[other], at, step) }
      }
    }
  }

  claim if scores.count(it => is_pinned(it)) <= steps {
    every at, place in result {
      if is_pinned(scores[at]) { place is not none }
    }
  }

  claim are_chosen(result, scores, steps)

  best = best_totals(scores, steps)
  spec grid = Grid { scores, steps }
  var places: List<Int?> = List.filled(scores.size, none)
  var row = 0, to = 0
  while row < scores.size and to < steps {
    // The rows so far have their places, and the rest will get theirs by walking on from here.
    invariant every at in 0..row { places[at] == grid.place(at, 0, 0) }
    invariant every at in row..scores.size {
      places[at] is none and grid.place(at, 0, 0) == grid.place(at, row, to)
    }

    if best[row][to] == best[row + 1][to] {
      row += 1
    } else if best[row][to] == best[row][to + 1] {
      to += 1
    } else {
      places[row] = to
      (row, to) = (row + 1, to + 1)
    }
  }

  // The loop has taken the walk that the lemmas are about, so the claims follow from them.
  prove every at in 0..scores.size { places[at] == grid.place(at, 0, 0) }
  prove every later in 0..places.size {
    every earlier in 0..later {
      if places[earlier] is some(first) and places[later] is some(second) { first < second }
    }
  } by {
    places_rise(grid, earlier, later, 0, 0)
  }

  prove every at in 0..places.size {
    every step in 0..steps {
      if places[at] is none and scores[at][step] > 0 {
        any other in 0..places.size { is_in_the_way(other, places[other], at, step) }
      }
    }
  } by {
    no_gain_is_missed(grid, at, step, 0, 0)
  }

  prove every at in 0..places.size {
    if is_pinned(scores[at]) and grid.pins_from(0) <= steps { places[at] is not none }
  } by {
    pins_are_placed(grid, at, 0, 0)
  }

  places
}

// Each entry is the most that the rows from `row` on can score on the steps from `to` on.
fn best_totals(scores: [List<Int>], steps: Size) -> List<List<Int>> {
  proved require are_in_range(scores, steps)
  spec grid = Grid { scores, steps }
  claim grid.is_filled_in(result, 0, 0)

  var best = List.filled(scores.size + 1, List.filled(steps + 1, 0))
  for row in reverse 0..scores.size {
    for to in reverse 0..steps {
      invariant grid.is_filled_in(best, row, to)

      if_placed = scores[row][to] + best[row + 1][to + 1]
      best[row][to] = max(if_placed, max(best[row + 1][to], best[row][to + 1]))
    }
  }

  best
}
