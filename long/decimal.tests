test "every half of a group has the right digits" {
  halves = List.filled_by(10_000, half => u16(half))
  expect digits_of(halves) == halves.map(half => Int(half).zero_pad(4)).join("").bytes
}
