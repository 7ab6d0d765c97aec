// Arithmetic in place on limbs, which are a number's digits in base 2^64, with the lowest first.
import u128 { U128, mul_wide }

// The number that the limbs stand for, for use in claims.
pub spec fn value(limbs: [u64]) -> Int {
  claim result >= 0

  top = limbs.last() else return 0
  value(limbs[..limbs.size - 1]) + top * pow2(64 * (limbs.size - 1))
}

// Adds `other` to `sum`, and returns the carry out of its top limb.
pub fn add(edit sum: [u64], other: [u64]) -> u64 {
  require other.size <= sum.size

  var carry = u64(0)
  for i, limb in other {
    wide = i128(sum[i]) + limb + carry
    sum[i] = u64.wrap(wide)
    carry = u64(wide >> 64)
  }

  for edit limb in sum[other.size..] {
    if carry == 0 { break }
    limb = limb +% 1
    carry = if limb == 0 { 1 } else { 0 }
  }

  carry
}

// Subtracts `other` from `difference`, and returns the borrow out of its top limb.
pub fn subtract(edit difference: [u64], other: [u64]) -> u64 {
  require other.size <= difference.size

  var borrow = u64(0)
  for i, limb in other {
    wide = i128(difference[i]) - limb - borrow
    difference[i] = u64.wrap(wide)
    borrow = if wide < 0 { 1 } else { 0 }
  }

  for edit limb in difference[other.size..] {
    if borrow == 0 { break }
    borrow = if limb == 0 { 1 } else { 0 }
    limb = limb -% 1
  }

  borrow
}

// Sets `product` to a * b, in time proportional to a.size * b.size. It's quickest if a is the
// longer.
pub fn schoolbook(edit product: [u64], a: [u64], b: [u64]) {
  require product.size == a.size + b.size

  product[..a.size].fill(0)
  for i, factor in b {
    product[i + a.size] = add_multiple(edit product[i..i + a.size], a, factor)
  }
}

// Adds other * factor to `sum`, and returns the limb that carries out of it.
fn add_multiple(edit sum: [u64], other: [u64], factor: u64) -> u64 {
  require other.size == sum.size

  var carry = u64(0)
  for i, limb in other {
    // Nothing wraps, since (2^64 - 1)^2 + 2 * (2^64 - 1) is 2^128 - 1.
    wide =
      mul_wide(limb, factor).wrapping_add(U128 { low: sum[i] }).wrapping_add(U128 { low: carry })
    sum[i] = wide.low
    carry = wide.high
  }

  carry
}

// Divides `number` by a single limb, and returns the remainder.
pub fn divide(edit number: [u64], divisor: u64) -> u64 {
  require divisor > 0

  var remainder = u64(0)
  for i in reverse 0..number.size {
    (number[i], remainder) = remainder.div_wide(number[i], divisor)
  }

  remainder
}

// Removes the zero limbs at the top, which doesn't change the number.
pub fn trim(edit number: List<u64>) {
  claim number.is_empty() or number[number.size - 1] != 0

  while number.last() == 0 { _ = number.pop() }
}

// A number has no more bits than its lower limbs and its top limb have between them.
pub proof fn top_limb_bounds(limbs: [u64], top_bits: Int) {
  require limbs.size > 0, top_bits >= 0, limbs[limbs.size - 1] < pow2(top_bits)
  claim value(limbs) < pow2(64 * (limbs.size - 1) + top_bits)
  decreases limbs.size

  lower = limbs.size - 1
  pow2_is_shift(64)
  if lower > 0 { top_limb_bounds(limbs[..lower], 64) }
  pow2_of_sum(64 * lower, top_bits)
  mul_monotonic(limbs[lower] + 1, pow2(top_bits), pow2(64 * lower))
}
