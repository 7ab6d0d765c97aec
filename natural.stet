// Whole numbers of any size, which are never negative.
import ./digits
import ./long/karatsuba
import ./long/limbs as long
import ./long/transform

// The limbs are the number's digits in base 2^64, with the lowest first. The last is never 0, so
// zero has none, and `==` compares values.
pub data Natural { limbs: List<u64> } where limbs.is_empty() or limbs[limbs.size - 1] != 0

pub fn Natural.new(number: u64) -> Natural {
  claim result.value() == number

  Natural.from_limbs([number])
}

// Returns the number with these digits in base 2^64, lowest first. There may be zeros at the top.
pub fn Natural.from_limbs(take limbs: List<u64>) -> Natural {
  claim result.value() == long.value(old limbs)

  long.trim(edit limbs)
  Natural { limbs }
}

// Returns the memory for a number of up to 2^bits. A List takes 24 bytes besides its items, for a
// pointer, a size and a capacity.
pub fn bytes_for(bits: i128) -> i128 { 24 + 8 * (bits / 64 + 1) }

// Such a number has no more limbs than that allows for.
pub proof fn bits_bound_limbs(number: Natural, bits: Int) {
  require bits >= 0, number.value() <= pow2(bits)
  claim number.limbs.size <= bits / 64 + 1

  if number.limbs.size > bits / 64 + 1 { pow2_grows(bits + 1, 64 * (number.limbs.size - 1)) }
}

// The number itself, for use in claims.
pub spec fn Natural.value(self) -> Int { long.value(@limbs) }

pub fn Natural.is_zero(self) -> Bool {
  claim result == (@value() == 0)

  @limbs.is_empty()
}

// Returns how many binary digits the number has, which is 0 for zero.
pub fn Natural.bit_width(self) -> Size {
  claim @value() < pow2(result)

  top = @limbs.last() else return 0
  proof pow2_is_shift(top.bit_width())
  proof long.top_limb_bounds(@limbs, top.bit_width())
  64 * (@limbs.size - 1) + top.bit_width()
}

pub fn Natural.plus(self, other: Natural) -> Natural {
  claim result.value() == @value() + other.value()

  var sum = @padded(max(@limbs.size, other.limbs.size))
  carry = long.add(edit sum, other.limbs)
  sum.push(carry)
  Natural.from_limbs(sum)
}

// The same as `plus`, in place.
internal fn Natural.add(edit self, other: Natural) {
  claim @value() == (old self).value() + other.value()

  var sum = replace(edit self, Natural { limbs: [] }).limbs
  if sum.size < other.limbs.size {
    // A sum of many is likely to need another limb or two.
    sum.reserve(other.limbs.size + 2 - sum.size)
    sum.grow_to(other.limbs.size, 0)
  }

  carry = long.add(edit sum, other.limbs)
  if carry > 0 { sum.push(carry) }
  self = Natural.from_limbs(sum)
}

// Returns none if `other` is the larger.
pub fn Natural.minus(self, other: Natural) -> Natural? {
  claim (result is none) == (other.value() > @value())
  claim if result is some(difference) { difference.value() == @value() - other.value() }

  var difference = @padded(max(@limbs.size, other.limbs.size))
  borrow = long.subtract(edit difference, other.limbs)
  proof long.under_next_place(difference)
  if borrow > 0 { none } else { Natural.from_limbs(difference) }
}

// The same as `minus`, in place. It panics if `other` is the larger.
internal fn Natural.subtract(edit self, other: Natural) {
  claim @value() == (old self).value() - other.value()

  var difference = replace(edit self, Natural { limbs: [] }).limbs
  if long.subtract(edit difference, other.limbs) > 0 { panic("a Natural can't be negative") }
  self = Natural.from_limbs(difference)
}

// Adds `other`, moved up by `at` limbs. It takes no pass over the rest of this number.
internal fn Natural.add_at(edit self, at: Size, other: Natural) {
  claim @value() == (old self).value() + long.place(at) * other.value()

  // Otherwise the number would be padded up to `at`, only to be trimmed again.
  if other.is_zero() { return }

  var sum = replace(edit self, Natural { limbs: [] }).limbs
  sum.grow_to(at + other.limbs.size, 0)
  spec low = sum[..at]
  proof long.cutting(sum, at)
  proof long.places_multiply(at, sum.size - at)
  prove long.value(sum) == (old self).value()
  carry = long.add(edit sum[at..], other.limbs)
  proof long.joining(sum, low, sum[at..])
  if carry > 0 { sum.push(carry) }
  self = Natural.from_limbs(sum)
}

// Divides by one of the number's factors, and panics if it isn't one.
internal fn Natural.over(self, divisor: Size) -> Natural {
  require divisor > 0
  claim result.value() * divisor == @value()

  var quotient = copy @limbs, remainder = i128(0)
  for i, limb in reverse @limbs {
    invariant long.value(quotient[i..]) * divisor + remainder == long.value(@limbs[i..])

    spec above = quotient[i + 1..]
    wide = remainder * (1 << 64) + limb
    (quotient[i], remainder) = (u64(wide / divisor), wide % divisor)
    proof long.joining(quotient[i..], [quotient[i]], above)
    proof long.joining(@limbs[i..], [limb], @limbs[i + 1..])
  }

  if remainder != 0 { panic("the division isn't exact") }
  Natural.from_limbs(quotient)
}

// The same, for the factor that has `size` limbs and every bit set. It takes only one pass.
internal fn Natural.over_ones(take self, size: Size) -> Natural {
  require size > 0
  claim result.value() * (long.place(size) - 1) == (old self).value()

  // The quotient is itself moved up by `size` limbs, less this number.
  length = @limbs.size
  var limbs = (take self).limbs, borrow = u64(0)
  limbs.grow_by(size, 0)
  spec number = limbs
  prove long.value(number) == (old self).value()
  for i in 0..limbs.size {
    invariant long.value(limbs[..i]) - borrow * long.place(i)
      == long.value(limbs[..max(i - size, 0)]) * long.place(size) - long.value(number[..i])

    spec (done, owed) = (limbs[..i], borrow)
    moved = if i < size { 0 } else { limbs[i - size] }
    wide = i128(moved) - limbs[i] - borrow
    prove long.value(done[..max(i + 1 - size, 0)]) * long.place(size)
        == long.value(done[..max(i - size, 0)]) * long.place(size) + moved * long.place(i) by {
      if i >= size { long.places_multiply(i - size, size) }
    }

    proof long.places_multiply(i, 1)
    (limbs[i], borrow) = (u64.wrap(wide), if wide < 0 { 1 } else { 0 })
    prove limbs[i] - borrow * (1 << 64) == moved - number[i] - owed
  }

  if borrow > 0 or limbs[length..].any(limb => limb != 0) { panic("the division isn't exact") }
  proof long.cutting(limbs, length)
  proof long.zeros_are_nothing(limbs[length..])
  Natural.from_limbs(limbs)
}

// Returns the limbs with zeros on top, and room for one more.
fn Natural.padded(self, size: Size) -> List<u64> {
  require size >= @limbs.size
  claim result.size == size and long.value(result) == @value()

  var limbs = List<u64>()
  limbs.reserve(size + 1)
  limbs.extend(@limbs)
  limbs.grow_to(size, 0)
  limbs
}

// Transforms are quicker than Karatsuba's method once both factors have this many limbs.
const min_transform_limbs = 200

pub fn Natural.times(self, other: Natural) -> Natural {
  claim if min(@limbs.size, other.limbs.size) < 200 or transform.multiplies_exactly() {
    result.value() == @value() * other.value()
  }

  if min(@limbs.size, other.limbs.size) < min_transform_limbs {
    Natural.from_limbs(karatsuba.multiply(@limbs, other.limbs))
  } else {
    Natural.from_limbs(transform.multiply(@limbs, other.limbs))
  }
}

pub fn Natural.squared(self) -> Natural {
  claim if @limbs.size < 200 or transform.multiplies_exactly() {
    result.value() == @value() * @value()
  }

  if @limbs.size < min_transform_limbs { return @times(self) }
  Natural.from_limbs(transform.multiply(@limbs, none))
}

// Anything to the power 0 is 1.
pub fn Natural.power(self, exponent: Size) -> Natural {
  claim if transform.multiplies_exactly() { result.value() == @value().power(exponent) }

  var power = Natural(1)
  for bit in reverse 0..u64(exponent).bit_width() {
    invariant if transform.multiplies_exactly() { power.value() == @value().power(exponent >> bit) }

    proof squaring_step(@value(), exponent, bit)
    power = power.squared()
    if (exponent >> bit) & 1 == 1 { power = power.times(self) }
  }

  power
}

// Each bit of an exponent squares the power so far, and multiplies it by the base if it's set.
pub proof fn squaring_step(base: Int, exponent: Size, bit: Int) {
  require 0 <= bit < 63

  spec half = base.power(exponent >> (bit + 1))
  claim base.power(exponent >> bit)
    == if (exponent >> bit) & 1 == 1 { half * half * base } else { half * half }

  halved = exponent >> (bit + 1)
  power_of_sum(base, halved, halved)
}

// Returns this number over `divisor`, to about 15 digits, even if neither would fit in a float.
pub fn Natural.ratio_to(self, divisor: Natural) -> F64 {
  require not divisor.is_zero()

  (@leading_limbs() / divisor.leading_limbs()).ldexp(64 * (@limbs.size - divisor.limbs.size))
}

// Returns the number with its point moved to just after the top limb.
fn Natural.leading_limbs(self) -> F64 {
  var value = 0.0
  for limb in @limbs.last_items(2) { value = value.ldexp(-64) + F64(limb) }
  value
}

// A Natural is shown in decimal.
pub Natural is Shown {
  fn text(self) -> Text { digits.text(self) }
}
