fn run(parent: [Int], first: Int, last: Int) -> Run { Run { parent, first, last } }

test "places are sorted by number, and repeats are dropped" {
  expect shorten([]) == []
  expect shorten([[0, 10], [0, 2], [0, 10]]) == [run([0], 2, 2), run([0], 10, 10)]
}

test "neighbors are joined, and a gap ends a run" {
  expect shorten([[0, 5], [0, 3], [0, 1], [0, 2]]) == [run([0], 1, 3), run([0], 5, 5)]
  expect shorten([[2], [1], [3]]) == [run([], 1, 3)]
}

test "a run stays under one parent" {
  expect shorten([[0, 1, 1], [0, 2, 2]]) == [run([0, 1], 1, 1), run([0, 2], 2, 2)]
  expect shorten([[0, 1], [1, 2]]) == [run([0], 1, 1), run([1], 2, 2)]
}

test "a subclause doesn't stand in for its parent" {
  expect shorten([[0, 1], [0, 2, 1], [0, 3]]) == [run([0], 1, 1), run([0, 2], 1, 1), run([0], 3, 3)]
}
