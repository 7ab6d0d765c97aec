import big { Nat }
import sim
import ./plain { as_reference, convolution }

fn matches_convolution(a: Polynomial, b: Polynomial) -> Bool {
  expected = convolution(as_reference(a.coefficients), as_reference(b.coefficients))
  as_reference(a.times(b).coefficients) == expected
}

fn all_ones(bits: Size, terms: Size) -> Polynomial {
  limbs = Nat.from_limbs([u64.max_value(); 3]).low_bits(bits).limbs
  Polynomial(List.filled(terms, Natural { limbs }))
}

test "products and powers, worked by hand" {
  p = Polynomial.from_counts([1, 2, 3])
  expect p.times(Polynomial.from_counts([0, 4, 5])) == Polynomial.from_counts([0, 4, 13, 22, 15])
  expect Polynomial.from_counts([1, 1]).power(5) == Polynomial.from_counts([1, 5, 10, 10, 5, 1])
}

test "zero and one" {
  zero = Polynomial.from_counts([0, 0])
  one = Polynomial.from_counts([1])
  expect zero.is_zero() and zero.times(one) == zero and one.times(zero) == zero
  expect zero.power(0) == one and zero.power(2) == zero and one.power(1 << 56) == one
}

// These fill their slots as far as anything can, so a slot that's one bit short would carry.
test "the largest coefficients of each width don't carry" {
  for bits in [1, 2, 31, 32, 33, 63, 64, 65, 128] {
    for terms in [1, 2, 3, 4, 5, 8, 9, 16, 17] {
      a = all_ones(bits, terms)
      expect matches_convolution(a, a) and a.squared() == a.times(a)
      expect matches_convolution(a, all_ones(7, 20)) and matches_convolution(all_ones(64, 3), a)
    }
  }
}

test "a product matches convolution" (a: List<Natural>, b: List<Natural>) {
  expect matches_convolution(Polynomial(a), Polynomial(b))
}

type Exponent = Int where 0 <= it <= 13

test "a power matches repeated convolution" (counts: [u64; 4], exponent: Exponent) {
  base = Polynomial.from_counts(counts)
  var expected: List<Nat> = [Nat.from_u64(1)]
  for _ in 0..exponent {
    expected = convolution(expected, as_reference(base.coefficients))
  }

  expect as_reference(base.power(exponent).coefficients) == expected
}

test "a product of many matches convolution in order" (rows: List<[u8; 3]>) {
  factors = rows.map(row => Polynomial(row.map(count => Natural(count))))
  var expected: List<Nat> = [Nat.from_u64(1)]
  for factor in factors {
    expected = convolution(expected, as_reference(factor.coefficients))
  }

  expect as_reference(Polynomial.product(factors).coefficients) == expected
}

// Each product allocates its answer, so bytes are a measure of work that's the same on every run.
test "many constants don't each take a pass over their product" {
  constant = Polynomial.from_counts([u64.max_value()])
  factors = List.filled(1000, constant)
  expect Polynomial.product(factors) == constant.power(1000)
  expect sim.bytes_allocated(() => { _ = Polynomial.product(factors) }) < 250 * (1000 * 8)
}

type Limbs = Int where 1 <= it <= 3
type Place = Int where 0 <= it < 1000
type Places = List<Place> where it.size <= 3

// A balanced product of 1,000 factors has ten levels, and each is at most the size of the answer.
test "the work for many factors follows the size of the answer" (limbs: Limbs, longer: Places) {
  coefficient = Natural.from_limbs(List.filled(limbs, u64.max_value()))
  factors = List.filled_by(1000, k => {
    Polynomial(List.filled(if longer.has(k) { 2 } else { 1 }, coefficient))
  })

  var product = Polynomial([])
  bytes = sim.bytes_allocated(() => { product = Polynomial.product(factors) })
  expect bytes < 250 * 8 * product.coefficients.sum(found => found.limbs.size)
}
