import ./samples { Pattern, reference_product, sample }

test "it matches the reference on each side of every choice of method" {
  sizes = [
    0,
    1,
    min_limbs - 1,
    min_limbs,
    min_limbs + 1,
    2 * min_limbs - 1,
    2 * min_limbs,
    2 * min_limbs + 1,
    4 * min_limbs + 3,
    500,
  ]

  for pattern in Pattern.all {
    for a_size in sizes {
      for b_size in sizes {
        a = sample(a_size, pattern, 1)
        b = sample(b_size, pattern, 2)
        expect multiply(a, b) == reference_product(a, b)
      }
    }
  }
}

test "it matches schoolbook multiplication" (
  a_size: u8,
  b_size: u8,
  kinds: [Pattern; 2],
  seed: u16,
) {
  a = sample(a_size, kinds[0], seed)
  b = sample(b_size, kinds[1], Int(seed) + 1)
  var expected = List.filled(a.size + b.size, u64(0))
  limbs.schoolbook(edit expected, a, b)
  expect multiply(a, b) == expected
}
