// Returns the number of items that pass a test, which all the later ones have to fail. It's a
// binary search that's quicker the nearer its answer is to the start.
pub inline fn count_leading<T>(items: [T], test: fn(T) -> Bool) -> Size {
  claim result <= items.size
  claim result == 0 or test(items[result - 1])
  claim result == items.size or not test(items[result])

  var low: Size = 0, bound: Size = 1
  while bound <= items.size and test(items[bound - 1]) { (low, bound) = (bound, 4 * bound) }
  low + items[low..min(bound - 1, items.size)].partition_point(test)
}

test "count_leading agrees with counting every item" (items: List<u8>, limit: u8) {
  expect count_leading(items.sorted(), item => item < limit) == items.count(item => item < limit)
}
