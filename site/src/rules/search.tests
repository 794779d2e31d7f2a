type Score = Int where -3 <= it <= 5

// Lists every placing there is. Each row tries being left out, and then its steps from the last.
fn all_placings(rows: Int, first_free: Int, steps: Int) -> List<List<Int?>> {
  if rows == 0 { return [[]] }
  var found: List<List<Int?>> = all_placings(rows - 1, first_free, steps).map(rest => [none] + rest)
  for to in reverse first_free..steps {
    found.append(all_placings(rows - 1, to + 1, steps).map(rest => [some(to)] + rest))
  }

  found
}

const placings = all_placings(4, 0, 5)

fn total(scores: [List<Int>], places: [Int?]) -> Int {
  var sum = 0
  for row, place in places { sum += scores[row][place else continue] }

  sum
}

test "no placing scores more than the one that's found, and ties always go the same way" (
  grid: [[Score; 5]; 4],
) {
  scores = grid.map(row => row.map(score => Int(score)))
  most = placings.map(places => total(scores, places)).max()
  expect best_places(scores, 5) == placings.first_where(places => total(scores, places) == most)
}
