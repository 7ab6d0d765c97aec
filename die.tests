test "a numbered die has each face once" {
  die = Die.numbered(3)
  expect (die.lowest, die.highest) == (1, 3) and die.sides() == 3
  expect die.polynomial() == Polynomial.from_counts([1, 1, 1])
}

test "custom faces may repeat, skip and be negative" {
  die = Die.custom([2, -1, 2, 0])
  expect (die.lowest, die.highest) == (-1, 2) and die.sides() == 4
  expect die.polynomial() == Polynomial.from_counts([1, 1, 0, 2])
  expect die == Die.custom([2, 2, 0, -1])
}

test "the largest die can be named" {
  expect Die.from_range(Int.min_value(), Int.max_value()).sides() == i128(1) << 64
}
