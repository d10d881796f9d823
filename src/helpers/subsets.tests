// Every choice of one or more of the values, each in their own order.
pub fn subsets<T: Copy>(values: [T]) -> List<List<T>> {
  var all: List<List<T>> = [[]]
  for value in values { all += all.map(subset => subset + [value]) }
  all.split_off(1)
}

test "subsets has every choice but the empty one" {
  expect subsets([3, 1, 2]) == [[3], [1], [3, 1], [2], [3, 2], [1, 2], [3, 1, 2]]
}
