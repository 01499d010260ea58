// Each bird's neighbors are the one before it and the one after.
fn row(size: Size) -> List<List<Int>> {
  List.filled_by(size, bird => [bird - 1, bird + 1].filter(other => 0 <= other < size))
}

fn flocks_in_row(bearings: [Bearing]) -> List<List<Int>> {
  Flocks.of(bearings, row(bearings.size)).all.map(flock => flock.members.sorted()).sorted()
}

expect flocks_in_row([]).is_empty()
expect flocks_in_row([90]) == [[0]]

test "neighbors flock up to 15 degrees apart, even across north" {
  expect flocks_in_row([100, 115]) == [[0, 1]]
  expect flocks_in_row([100, 116]) == [[0], [1]]
  expect flocks_in_row([355, 10]) == [[0, 1]]
}

test "birds that agree aren't one flock if a stranger stands between them" {
  expect flocks_in_row([0, 2, 180, 1, 3]) == [[0, 1], [2], [3, 4]]
}

test "a gentle curve is cut into several flocks" {
  expect flocks_in_row([0, 10, 20, 30, 40, 50]) == [[0, 1], [2, 3], [4, 5]]
}

test "a bird on the edge of a patch doesn't get to split it" {
  expect flocks_in_row([20, 8, 0, 0, 0]) == [[0], [1, 2, 3, 4]]
}

test "the largest flock is counted in birds" {
  expect Flocks.of([0, 90, 91, 92, 180, 181], row(6)).largest_size() == 3
}
