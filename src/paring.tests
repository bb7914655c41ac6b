test "what's left is enough, in order, and has nothing to spare" (is_enough: [Bool; 64]) {
  var paring = start<Int>([1, 2, 4, 8, 16, 32])
  while paring.proposal() is some(rest) { paring.answer(is_enough[rest.sum()]) }

  left = paring.items
  expect left.is_sorted() and (left.size == 6 or is_enough[left.sum()])
  expect left.all(item => not is_enough[left.sum() - item])
}
