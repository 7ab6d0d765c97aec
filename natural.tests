// Stet's own big integers are the reference here. The package itself never uses them.
import big { Nat }

const full: u64 = 0xffff_ffff_ffff_ffff

test "zeros at the top are dropped" {
  expect Natural(0).is_zero() and not Natural(1).is_zero()
  expect Natural.from_limbs([0, 7, 0, 0]).limbs == [0, 7]
}

test "a carry runs through every limb, and into a new one" {
  expect Natural.sum([Natural.from_limbs([full, full, full]), Natural(1)]).limbs == [0, 0, 0, 1]
  expect Natural.sum([]) == Natural(0)
}

test "decimal text keeps the zeros inside a number" {
  expect "{Natural(0)}" == "0"
  expect "{Natural(2).power(64)}" == "18446744073709551616"
  expect "{Natural(10).power(57)}" == "1" + "0".repeat(57)
}

test "sums match the reference" (terms: List<Natural>) {
  var expected = Nat.zero()
  for term in terms { expected = expected.add(Nat.from_limbs(term.limbs)) }
  expect Natural.sum(terms).limbs == expected.limbs
}

test "products match the reference" (a: Natural, b: Natural) {
  expect a.times(b).limbs == Nat.from_limbs(a.limbs).mul(Nat.from_limbs(b.limbs)).limbs
  expect a.squared().limbs == Nat.from_limbs(a.limbs).pow(2).limbs
}

test "powers match the reference" (base: u64, exponent: u8) {
  expect Natural(base).power(exponent).limbs == Nat.from_u64(base).pow(exponent).limbs
}

test "widths and decimal text match the reference" (number: Natural) {
  expect number.bit_width() == Nat.from_limbs(number.limbs).bit_length()
  expect "{number}" == Nat.from_limbs(number.limbs).decimal()
}
