type Score = Int where -3 <= it <= 5

// Tries every placing there is.
fn most_possible(scores: [List<F64>], first_free: Int) -> F64 {
  row = scores.first() else return 0.0
  var most = most_possible(scores[1..], first_free)
  for to in first_free..row.size {
    most = max(most, row[to] + most_possible(scores[1..], to + 1))
  }

  most
}

test "no placing scores more than the one that's found" (grid: [[Score; 5]; 4]) {
  scores = grid.map(row => row.map(score => F64(score)))
  var total = 0.0, last = -1
  for row, place in best_places(scores, 5) {
    to = place else continue
    expect to > last
    total += scores[row][to]
    last = to
  }

  expect total == most_possible(scores, 0)
}
