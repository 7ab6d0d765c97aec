// Arithmetic in place on limbs, which are a number's digits in base 2^64, with the lowest first.
import u128 { U128, mul_wide }

// The number that the limbs stand for, for use in claims.
pub spec fn value(limbs: [u64]) -> Int {
  claim result >= 0

  top = limbs.last() else return 0
  value(limbs[..limbs.size - 1]) + top * place(limbs.size - 1)
}

// What a 1 is worth in the limb at this index.
pub spec fn place(index: Int) -> Int { pow2(64 * index) }

// Adds `other` to `sum`, and returns the carry out of its top limb.
pub fn add(edit sum: [u64], other: [u64]) -> u64 {
  require other.size <= sum.size
  claim value(sum) + result * place(sum.size) == value(old sum) + value(other)

  var carry = u64(0)
  for i, limb in other {
    invariant carry <= 1
    invariant value(sum) + carry * place(i) == value(old sum) + value(other[..i])

    wide = i128(sum[i]) + limb + carry
    proof setting_a_limb(sum, i, u64.wrap(wide))
    sum[i] = u64.wrap(wide)
    carry = u64(wide >> 64)
  }

  if carry == 0 { return 0 }
  for i in other.size..sum.size {
    invariant value(sum) + place(i) == value(old sum) + value(other)

    proof setting_a_limb(sum, i, sum[i] +% 1)
    sum[i] = sum[i] +% 1
    if sum[i] != 0 { return 0 }
  }

  1
}

// Subtracts `other` from `difference`, and returns the borrow out of its top limb.
pub fn subtract(edit difference: [u64], other: [u64]) -> u64 {
  require other.size <= difference.size
  claim value(difference) - result * place(difference.size) == value(old difference) - value(other)

  var borrow = u64(0)
  for i, limb in other {
    invariant borrow <= 1
    invariant value(difference) - borrow * place(i) == value(old difference) - value(other[..i])

    wide = i128(difference[i]) - limb - borrow
    proof setting_a_limb(difference, i, u64.wrap(wide))
    difference[i] = u64.wrap(wide)
    borrow = if wide < 0 { 1 } else { 0 }
  }

  if borrow == 0 { return 0 }
  for i in other.size..difference.size {
    invariant value(difference) - place(i) == value(old difference) - value(other)

    proof setting_a_limb(difference, i, difference[i] -% 1)
    difference[i] = difference[i] -% 1
    if difference[i] != u64.max_value() { return 0 }
  }

  1
}

// Sets `product` to a * b, in time proportional to a.size * b.size. It's quickest if a is the
// longer.
pub fn schoolbook(edit product: [u64], a: [u64], b: [u64]) {
  require product.size == a.size + b.size

  product[..a.size].fill(0)
  for i, factor in b {
    product[i + a.size] = add_multiple(edit product[i..i + a.size], a, factor)
  }
}

// Adds other * factor to `sum`, and returns the limb that carries out of it.
fn add_multiple(edit sum: [u64], other: [u64], factor: u64) -> u64 {
  require other.size == sum.size

  var carry = u64(0)
  for i, limb in other {
    // Nothing wraps, since (2^64 - 1)^2 + 2 * (2^64 - 1) is 2^128 - 1.
    wide =
      mul_wide(limb, factor).wrapping_add(U128 { low: sum[i] }).wrapping_add(U128 { low: carry })
    sum[i] = wide.low
    carry = wide.high
  }

  carry
}

// Divides `number` by a single limb, and returns the remainder.
pub fn divide(edit number: [u64], divisor: u64) -> u64 {
  require divisor > 0

  var remainder = u64(0)
  for i in reverse 0..number.size {
    (number[i], remainder) = remainder.div_wide(number[i], divisor)
  }

  remainder
}

// Removes the zero limbs at the top, which doesn't change the number.
pub fn trim(edit number: List<u64>) {
  claim number.is_empty() or number[number.size - 1] != 0
  claim value(number) == value(old number)

  while number.last() == 0 { _ = number.pop() }
}

// A number has no more bits than its lower limbs and its top limb have between them.
pub proof fn top_limb_bounds(limbs: [u64], top_bits: Int) {
  require limbs.size > 0, top_bits >= 0, limbs[limbs.size - 1] < pow2(top_bits)
  claim value(limbs) < pow2(64 * (limbs.size - 1) + top_bits)
  decreases limbs.size

  lower = limbs.size - 1
  if lower > 0 { top_limb_bounds(limbs[..lower], 64) }
  pow2_of_sum(64 * lower, top_bits)
}

proof fn setting_a_limb(limbs: [u64], index: Int, limb: u64) {
  require 0 <= index < limbs.size
  claim value(limbs.with_item_at(index, limb))
    == value(limbs) + (limb - limbs[index]) * place(index)
  claim place(index + 1) == (1 << 64) * place(index)
  decreases limbs.size

  pow2_of_sum(64 * index, 64)
  lower = limbs[..limbs.size - 1]
  if index < lower.size { setting_a_limb(lower, index, limb) }
}

pub proof fn under_next_place(limbs: [u64]) {
  claim value(limbs) < place(limbs.size)

  if limbs.size > 0 { top_limb_bounds(limbs, 64) }
}
