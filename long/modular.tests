import big { Nat }

fn residue(limbs: [u64], prime: Prime) -> u64? {
  Nat.from_limbs(limbs).div_rem(Nat.from_u64(prime.modulus))?.remainder.to_u64()
}

test "each modulus is a prime with roots of unity of every order that's needed" {
  prime = each(primes)
  expect prime.modulus % (1 << max_order_bits) == 1

  // By Proth's theorem, a root of order 2 that's found this way also shows that it's a prime.
  for bits in 1..=max_order_bits {
    expect prime.power(prime.root_of_unity(bits), u64(1) << (bits - 1)) == prime.modulus - 1
  }
}

test "products and inverses match the reference" (a: u64, b: u64) {
  for prime in primes {
    expect prime.times(a, b) == residue(Nat.from_u64(a).mul(Nat.from_u64(b)).limbs, prime)
    if a % prime.modulus > 0 { expect prime.times(a, prime.inverse(a)) == 1 }
  }
}

test "a prepared factor gives the product, under twice the modulus" (a: u64, b: u64) {
  for prime in primes {
    product = prime.factor(a % prime.modulus).times(b, prime.modulus)
    expect reduce_once(product, prime.modulus) == prime.times(a, b)
  }
}

test "dividing by 2^64 is undone by multiplying" (high: u64, low: u64) {
  for prime in primes {
    wide = U128 { high: high % (2 * prime.modulus), low }
    quotient = divide_by_limb_base(wide, prime.modulus)
    expect quotient <= wide.high + prime.modulus
    expect residue([0, quotient], prime) == residue([wide.low, wide.high], prime)
  }
}
