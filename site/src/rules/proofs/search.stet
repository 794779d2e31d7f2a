// The search's table and its walk through that table, as recursions, with lemmas for its claims.
part of search

spec data Grid { scores: [List<Int>], steps: Int }

spec fn Grid.has(self, row: Int, to: Int) -> Bool {
  are_in_range(@scores, @steps) and 0 <= row <= @scores.size and 0 <= to <= @steps
}

// An entry of `best_totals`.
spec fn Grid.most(self, row: Int, to: Int) -> Int {
  decreases (@scores.size - row) + (@steps - to)
  require @has(row, to)
  claim 0 <= result <= (pin_bonus + max_gain) * (@scores.size - row)

  if row == @scores.size or to == @steps { return 0 }
  max(@scores[row][to] + @most(row + 1, to + 1), max(@most(row + 1, to), @most(row, to + 1)))
}

spec fn Grid.is_filled_in(self, best: [List<Int>], row: Int, to: Int) -> Bool {
  require @has(0, 0)

  best.size == @scores.size + 1 and every at in 0..best.size {
    best[at].size == @steps + 1 and every step in 0..=@steps {
      is_done = at > row or (at == row and step >= to) or step == @steps
      if is_done { best[at][step] == @most(at, step) }
    }
  }
}

// Where the row `at` is put by a walk that has got as far as `row` and `to`.
spec fn Grid.place(self, at: Int, row: Int, to: Int) -> Int? {
  decreases (@scores.size - row) + (@steps - to)
  require @has(row, to) and row <= at < @scores.size
  claim if result is some(step) { to <= step < @steps }

  if to == @steps { return none }
  if @most(row, to) == @most(row + 1, to) {
    if at == row { none } else { @place(at, row + 1, to) }
  } else if @most(row, to) == @most(row, to + 1) {
    @place(at, row, to + 1)
  } else {
    if at == row { to } else { @place(at, row + 1, to + 1) }
  }
}

spec fn Grid.pins_from(self, row: Int) -> Int {
  require 0 <= row <= @scores.size

  @scores[row..].count(it => is_pinned(it))
}

// An entry has the bonus for each pin that there's room for, give or take a little for each row.
proof fn counts_the_pins(grid: Grid, row: Int, to: Int) {
  decreases (grid.scores.size - row) + (grid.steps - to)
  require grid.has(row, to)

  spec bonus = pin_bonus * min(grid.pins_from(row), grid.steps - to)
  spec slack = max_gain * (grid.scores.size - row)
  claim bonus - slack <= grid.most(row, to) <= bonus + slack

  if row < grid.scores.size and to < grid.steps {
    counts_the_pins(grid, row + 1, to)
    counts_the_pins(grid, row, to + 1)
    counts_the_pins(grid, row + 1, to + 1)
  }
}

// Fewer rows or fewer steps never score more.
proof fn entries_fall(grid: Grid, row: Int, to: Int, at: Int, step: Int) {
  decreases (at - row) + (step - to)
  require grid.has(row, to) and grid.has(at, step) and row <= at and to <= step
  claim grid.most(row, to) >= grid.most(at, step) >= 0

  if row < grid.scores.size and to < grid.steps {
    if row < at {
      entries_fall(grid, row + 1, to, at, step)
    } else if to < step {
      entries_fall(grid, row, to + 1, at, step)
    }
  }
}

proof fn places_rise(grid: Grid, earlier: Int, later: Int, row: Int, to: Int) {
  decreases (grid.scores.size - row) + (grid.steps - to)
  require grid.has(row, to) and row <= earlier < later < grid.scores.size
  claim if grid.place(earlier, row, to) is some(first)
      and grid.place(later, row, to) is some(second) {
    first < second
  }

  if to < grid.steps {
    places_rise(grid, earlier, later, row, to + 1)
    if row < earlier {
      places_rise(grid, earlier, later, row + 1, to)
      places_rise(grid, earlier, later, row + 1, to + 1)
    }
  }
}

proof fn pins_are_placed(grid: Grid, at: Int, row: Int, to: Int) {
  decreases (grid.scores.size - row) + (grid.steps - to)
  require grid.has(row, to) and row <= at < grid.scores.size
  require is_pinned(grid.scores[at]) and grid.pins_from(row) <= grid.steps - to
  claim grid.place(at, row, to) is not none

  counts_the_pins(grid, row, to)
  counts_the_pins(grid, row + 1, to)
  counts_the_pins(grid, row, to + 1)
  if grid.most(row, to) == grid.most(row + 1, to) {
    pins_are_placed(grid, at, row + 1, to)
  } else if grid.most(row, to) == grid.most(row, to + 1) {
    pins_are_placed(grid, at, row, to + 1)
  } else if row < at {
    pins_are_placed(grid, at, row + 1, to + 1)
  }
}

// A row that adds to the total gets a place.
proof fn gainer_is_placed(grid: Grid, row: Int, to: Int) {
  decreases grid.steps - to
  require grid.has(row, to)
    and row < grid.scores.size
    and grid.most(row, to) > grid.most(row + 1, to)
  claim grid.place(row, row, to) is not none

  if grid.most(row, to) == grid.most(row, to + 1) { gainer_is_placed(grid, row, to + 1) }
}

// If the steps up to `step` add to the total, one of them is used.
proof fn early_step_is_used(grid: Grid, step: Int, row: Int, to: Int) {
  decreases (grid.scores.size - row) + (grid.steps - to)
  require grid.has(row, to)
    and to <= step < grid.steps
    and grid.most(row, to) > grid.most(row, step + 1)
  claim any other in row..grid.scores.size {
    grid.place(other, row, to) is some(taken) and taken <= step
  }

  if grid.most(row, to) == grid.most(row + 1, to) {
    early_step_is_used(grid, step, row + 1, to)
  } else if grid.most(row, to) == grid.most(row, to + 1) {
    early_step_is_used(grid, step, row, to + 1)
  }
}

proof fn no_gain_is_missed(grid: Grid, at: Int, step: Int, row: Int, to: Int) {
  decreases (grid.scores.size - row) + (grid.steps - to)
  require grid.has(row, to) and row <= at < grid.scores.size and to <= step < grid.steps
  require grid.place(at, row, to) is none and grid.scores[at][step] > 0
  claim any other in row..grid.scores.size {
    is_in_the_way(other, grid.place(other, row, to), at, step)
  }

  if grid.most(row, to) == grid.most(row + 1, to) {
    if at == row {
      entries_fall(grid, row, to, row, step)
      early_step_is_used(grid, step, row + 1, to)
    } else {
      no_gain_is_missed(grid, at, step, row + 1, to)
    }
  } else if to == step {
    // This earlier row takes that step or a later one, and so it's in the way.
    gainer_is_placed(grid, row, to)
  } else if grid.most(row, to) == grid.most(row, to + 1) {
    no_gain_is_missed(grid, at, step, row, to + 1)
  } else {
    no_gain_is_missed(grid, at, step, row + 1, to + 1)
  }
}

// These are the very places that the walk gives.
pub spec fn are_chosen(places: [Int?], scores: [List<Int>], steps: Int) -> Bool {
  are_in_range(scores, steps)
    and places.size == scores.size
    and every at in 0..scores.size { places[at] == Grid { scores, steps }.place(at, 0, 0) }
}

// The scores are the same, except that each in the row `lifted` has `bonus` more.
pub spec fn is_raised(scores: [List<Int>], raised: [List<Int>], lifted: Int, bonus: Int) -> Bool {
  bonus >= 0
    and 0 <= lifted < scores.size
    and raised.size == scores.size
    and every row in 0..scores.size {
      raised[row].size == scores[row].size and every to in 0..scores[row].size {
        raised[row][to] == scores[row][to] + (if row == lifted { bonus } else { 0 })
      }
    }
}

// No entry gains more than the bonus, and those after the lifted row gain nothing.
proof fn raising_is_bounded(grid: Grid, raised: Grid, lifted: Int, bonus: Int, row: Int, to: Int) {
  decreases (grid.scores.size - row) + (grid.steps - to)
  require grid.has(row, to) and raised.has(row, to) and raised.steps == grid.steps
  require is_raised(grid.scores, raised.scores, lifted, bonus)
  claim 0 <= raised.most(row, to) - grid.most(row, to) <= (if row <= lifted { bonus } else { 0 })

  if row < grid.scores.size and to < grid.steps {
    raising_is_bounded(grid, raised, lifted, bonus, row + 1, to)
    raising_is_bounded(grid, raised, lifted, bonus, row, to + 1)
    raising_is_bounded(grid, raised, lifted, bonus, row + 1, to + 1)
  }
}

// Until it has placed the lifted row, the walk's entries gain the whole bonus, so it keeps its way.
proof fn raising_keeps_the_walk(
  grid: Grid,
  raised: Grid,
  lifted: Int,
  bonus: Int,
  row: Int,
  to: Int,
) {
  decreases (grid.scores.size - row) + (grid.steps - to)
  require grid.has(row, to) and raised.has(row, to) and raised.steps == grid.steps
  require is_raised(grid.scores, raised.scores, lifted, bonus)
  require row > lifted or grid.place(lifted, row, to) is not none
  claim raised.most(row, to) == grid.most(row, to) + (if row <= lifted { bonus } else { 0 })
  claim every at in row..grid.scores.size { raised.place(at, row, to) == grid.place(at, row, to) }

  if row < grid.scores.size and to < grid.steps {
    raising_is_bounded(grid, raised, lifted, bonus, row, to)
    raising_is_bounded(grid, raised, lifted, bonus, row + 1, to)
    raising_is_bounded(grid, raised, lifted, bonus, row, to + 1)
    if grid.most(row, to) == grid.most(row + 1, to) {
      raising_keeps_the_walk(grid, raised, lifted, bonus, row + 1, to)
    } else if grid.most(row, to) == grid.most(row, to + 1) {
      raising_keeps_the_walk(grid, raised, lifted, bonus, row, to + 1)
    } else {
      raising_keeps_the_walk(grid, raised, lifted, bonus, row + 1, to + 1)
    }
  }
}

// A bonus for a row that has a place anyway changes no row's place.
pub proof fn raising_moves_nothing(
  scores: [List<Int>],
  raised: [List<Int>],
  steps: Int,
  lifted: Int,
  bonus: Int,
  places: [Int?],
) {
  require are_chosen(places, scores, steps) and are_in_range(raised, steps)
  require is_raised(scores, raised, lifted, bonus) and places[lifted] is not none
  claim are_chosen(places, raised, steps)

  raising_keeps_the_walk(
    Grid { scores, steps },
    Grid { scores: raised, steps },
    lifted,
    bonus,
    0,
    0,
  )
}
