import big { Nat }
import ./samples { Pattern, reference_product, sample }

test "it matches the reference, for factors of like and unlike sizes" {
  pattern = each(Pattern.all)
  for a_size in [1, 2, 8, 9, 64, 65, 1024, 1025] {
    a = sample(a_size, pattern, 1)
    expect square(a) == reference_product(a, a)
    for b_size in [1, 9, 65, 700] {
      b = sample(b_size, pattern, 2)
      expect multiply(a, b) == reference_product(a, b)
    }
  }
}

test "it matches the reference" (a_extra: u8, b_extra: u8, kinds: [Pattern; 2], seed: u16) {
  a = sample(Int(a_extra) + 1, kinds[0], seed)
  b = sample(Int(b_extra) + 1, kinds[1], Int(seed) + 1)
  expect multiply(a, b) == reference_product(a, b)
  expect square(a) == reference_product(a, a)
}

// No test could multiply numbers long enough to have such a term.
test "the largest term that any product can have is recovered" {
  limb = Nat.from_u64(u64.max_value())
  term = limb.mul(limb).shl(48)
  residues = primes.map(prime => {
    division = term.div_rem(Nat.from_u64(prime.modulus)) else panic("a prime isn't zero")
    division.remainder.low_limbs(3)
  })

  expect combine(residues, 4) == term.low_limbs(4)
}
