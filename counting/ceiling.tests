import big { Nat }

test "a ceiling has the bits of the exact product, or one more" (factors: [Size; 8]) {
  var ceiling = Ceiling(1), exact = Nat.from_u64(1)
  for factor in factors.filter(factor => factor > 0) {
    ceiling = ceiling.times(ceiling).times(Ceiling(factor))
    exact = exact.pow(2).mul(Nat.from_u64(u64(factor)))
    expect exact.bit_length() <= ceiling.bit_width() <= exact.bit_length() + 1
  }
}
