// Stet's own big integers are the reference here. The package itself never uses them.
import big { Nat }
import ./long/samples { Pattern, sample }

const full: u64 = 0xffff_ffff_ffff_ffff

test "zeros at the top are dropped" {
  expect Natural(0).is_zero() and not Natural(1).is_zero()
  expect Natural.from_limbs([0, 7, 0, 0]).limbs == [0, 7]
}

test "a carry or a borrow runs through every limb" {
  below = Natural.from_limbs([full, full, full])
  above = Natural.from_limbs([0, 0, 0, 1])
  expect below.plus(Natural(1)) == above and Natural(1).plus(below) == above
  expect above.minus(Natural(1)) == below and below.minus(above) is none
}

test "a ratio of numbers that are too large for floats" {
  huge = Natural(7).power(1000)
  expect huge.ratio_to(huge) == 1.0 and Natural(0).ratio_to(huge) == 0.0
  expect huge.ratio_to(huge.plus(huge)) == 0.5
  expect Natural(1).ratio_to(huge) == 0.0
}

test "decimal text keeps the zeros inside a number" {
  expect "{Natural(0)}" == "0"
  expect "{Natural(2).power(64)}" == "18446744073709551616"
  expect "{Natural(10).power(57)}" == "1" + "0".repeat(57)
}

test "sums and differences match the reference" (a: Natural, b: Natural) {
  (x, y) = (Nat.from_limbs(a.limbs), Nat.from_limbs(b.limbs))
  expect a.plus(b).limbs == x.add(y).limbs
  var sum = copy a
  sum.add(b)
  expect sum == a.plus(b)
  expect a.minus(b).map(difference => Nat { limbs: difference.limbs }) == x.checked_sub(y)
}

type Offset = Int where 0 <= it <= 6

test "a number is added at any limb, and can be taken away again" (
  a: Natural,
  b: Natural,
  at: Offset,
) {
  term = Natural.from_limbs(List.filled(at, u64(0)) + b.limbs)
  var sum = copy a
  sum.add_at(at, b)
  expect sum == a.plus(term)
  sum.subtract(term)
  expect sum == a
}

test "a carry runs through the limbs above where a number is added" {
  var sum = Natural.from_limbs([7, full, full, full])
  sum.add_at(1, Natural(2))
  expect sum.limbs == [7, 1, 0, 0, 1]
}

test "adding zero takes no room, however far up it is" {
  var sum = Natural(7)
  sum.add_at(1 << 50, Natural(0))
  expect sum == Natural(7)
}

test "dividing undoes multiplying" (a: Natural, factor: Size) {
  if factor > 0 { expect a.times(Natural(u64(factor))).over(factor) == a }
}

test "dividing by limbs of ones undoes multiplying" (a: Natural) {
  size = each(1..=4)
  expect a.times(Natural.from_limbs(List.filled(size, full))).over_ones(size) == a
}

test "ratios match the reference" (a: [u64; 3], b: [u64; 3]) {
  divisor = Nat.from_limbs(b).to_integer()
  expected = Nat.from_limbs(a).to_integer().divide_to_float(divisor) else return
  ratio = Natural.from_limbs(a.list()).ratio_to(Natural.from_limbs(b.list()))
  expect (ratio - expected).abs() <= 1e-15 * expected
}

test "products match the reference" (a: Natural, b: Natural) {
  expect a.times(b).limbs == Nat.from_limbs(a.limbs).mul(Nat.from_limbs(b.limbs)).limbs
  expect a.squared().limbs == Nat.from_limbs(a.limbs).pow(2).limbs
}

test "products match the reference on each side of the change of method" {
  pattern = each(Pattern.all)
  for size in [min_transform_limbs - 1, min_transform_limbs] {
    a = Natural.from_limbs(sample(size - 1, pattern, 1) + [full])
    b = Natural.from_limbs(sample(5 * size, pattern, 2) + [1])
    expect a.times(b).limbs == Nat.from_limbs(a.limbs).mul(Nat.from_limbs(b.limbs)).limbs
    expect a.squared().limbs == Nat.from_limbs(a.limbs).pow(2).limbs
  }
}

test "powers match the reference" (base: u64, exponent: u8) {
  expect Natural(base).power(exponent).limbs == Nat.from_u64(base).pow(exponent).limbs
}

test "widths and decimal text match the reference" (number: Natural) {
  expect number.bit_width() == Nat.from_limbs(number.limbs).bit_length()
  expect "{number}" == Nat.from_limbs(number.limbs).decimal()
}
