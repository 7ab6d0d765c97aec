// Arithmetic in place on limbs, which are a number's digits in base 2^64, with the lowest first.
import u128 { U128, mul_wide }

// The number that the limbs stand for, for use in claims.
pub spec fn value(limbs: [u64]) -> Int {
  claim result >= 0

  top = limbs.last() else return 0
  value(limbs[..limbs.size - 1]) + top * place(limbs.size - 1)
}

// What a 1 is worth in the limb at this index.
pub spec fn place(index: Int) -> Int { pow2(64 * index) }

// Adds `other` to `sum`, and returns the carry out of its top limb.
pub fn add(edit sum: [u64], other: [u64]) -> u64 {
  require other.size <= sum.size
  claim value(sum) + result * place(sum.size) == value(old sum) + value(other)

  var carry = u64(0)
  for i, limb in other {
    invariant carry <= 1
    invariant value(sum) + carry * place(i) == value(old sum) + value(other[..i])

    wide = i128(sum[i]) + limb + carry
    proof setting_a_limb(sum, i, u64.wrap(wide))
    sum[i] = u64.wrap(wide)
    carry = u64(wide >> 64)
  }

  if carry == 0 { return 0 }
  for i in other.size..sum.size {
    invariant value(sum) + place(i) == value(old sum) + value(other)

    proof setting_a_limb(sum, i, sum[i] +% 1)
    sum[i] = sum[i] +% 1
    if sum[i] != 0 { return 0 }
  }

  1
}

// Subtracts `other` from `difference`, and returns the borrow out of its top limb.
pub fn subtract(edit difference: [u64], other: [u64]) -> u64 {
  require other.size <= difference.size
  claim value(difference) - result * place(difference.size) == value(old difference) - value(other)

  var borrow = u64(0)
  for i, limb in other {
    invariant borrow <= 1
    invariant value(difference) - borrow * place(i) == value(old difference) - value(other[..i])

    wide = i128(difference[i]) - limb - borrow
    proof setting_a_limb(difference, i, u64.wrap(wide))
    difference[i] = u64.wrap(wide)
    borrow = if wide < 0 { 1 } else { 0 }
  }

  if borrow == 0 { return 0 }
  for i in other.size..difference.size {
    invariant value(difference) - place(i) == value(old difference) - value(other)

    proof setting_a_limb(difference, i, difference[i] -% 1)
    difference[i] = difference[i] -% 1
    if difference[i] != u64.max_value() { return 0 }
  }

  1
}

// Sets `product` to a * b, in time proportional to a.size * b.size. It's quickest if a is the
// longer.
pub fn schoolbook(edit product: [u64], a: [u64], b: [u64]) {
  require product.size == a.size + b.size
  claim value(product) == value(a) * value(b)

  product[..a.size].fill(0)
  for i, factor in b {
    invariant value(product[..i + a.size]) == value(a) * value(b[..i])

    spec (low, high) = (product[..i], product[i..i + a.size])
    proof joining(product[..i + a.size], low, high)
    product[i + a.size] = add_multiple(edit product[i..i + a.size], a, factor)

    spec row = product[i..i + a.size + 1]
    prove value(row) == value(high) + value(a) * factor
    proof joining(product[..i + a.size + 1], low, row)
  }
}

// Adds other * factor to `sum`, and returns the limb that carries out of it.
fn add_multiple(edit sum: [u64], other: [u64], factor: u64) -> u64 {
  require other.size == sum.size
  claim value(sum) + result * place(sum.size) == value(old sum) + value(other) * factor

  var carry = u64(0)
  for i, limb in other {
    invariant value(sum) + carry * place(i) == value(old sum) + value(other[..i]) * factor

    // Nothing wraps, since (2^64 - 1)^2 + 2 * (2^64 - 1) is 2^128 - 1.
    wide =
      mul_wide(limb, factor).wrapping_add(U128 { low: sum[i] }).wrapping_add(U128 { low: carry })
    prove wide.low + (1 << 64) * wide.high == limb * factor + sum[i] + carry
    proof setting_a_limb(sum, i, wide.low)
    sum[i] = wide.low
    carry = wide.high
  }

  carry
}

// Removes the zero limbs at the top, which doesn't change the number.
pub fn trim(edit number: List<u64>) {
  claim number.is_empty() or number[number.size - 1] != 0
  claim value(number) == value(old number)

  while number.last() == 0 { _ = number.pop() }
}

// A number has no more bits than its lower limbs and its top limb have between them.
pub proof fn top_limb_bounds(limbs: [u64], top_bits: Int) {
  require limbs.size > 0, top_bits >= 0, limbs[limbs.size - 1] < pow2(top_bits)
  claim value(limbs) < pow2(64 * (limbs.size - 1) + top_bits)
  decreases limbs.size

  lower = limbs.size - 1
  if lower > 0 { top_limb_bounds(limbs[..lower], 64) }
  pow2_of_sum(64 * lower, top_bits)
}

pub proof fn setting_a_limb(limbs: [u64], index: Int, limb: u64) {
  require 0 <= index < limbs.size
  claim value(limbs.with_item_at(index, limb))
    == value(limbs) + (limb - limbs[index]) * place(index)
  claim place(index + 1) == (1 << 64) * place(index)
  decreases limbs.size

  pow2_of_sum(64 * index, 64)
  lower = limbs[..limbs.size - 1]
  if index < lower.size { setting_a_limb(lower, index, limb) }
}

pub proof fn under_next_place(limbs: [u64]) {
  claim value(limbs) < place(limbs.size)

  if limbs.size > 0 { top_limb_bounds(limbs, 64) }
}

pub proof fn joining(whole: [u64], low: [u64], high: [u64]) {
  require whole == low + high
  claim value(whole) == value(low) + place(low.size) * value(high)
  decreases high.size

  if high.size > 0 {
    joining(whole[..whole.size - 1], low, high[..high.size - 1])
    places_multiply(low.size, high.size - 1)
  }
}

pub proof fn cutting(limbs: [u64], at: Int) {
  require 0 <= at <= limbs.size
  claim value(limbs) == value(limbs[..at]) + place(at) * value(limbs[at..])

  joining(limbs, limbs[..at], limbs[at..])
}

pub proof fn places_multiply(i: Int, j: Int) {
  require i >= 0, j >= 0
  claim place(i + j) == place(i) * place(j)

  pow2_of_sum(64 * i, 64 * j)
}

pub proof fn zeros_are_nothing(limbs: [u64]) {
  require every limb in limbs { limb == 0 }
  claim value(limbs) == 0
  decreases limbs.size

  if limbs.size > 0 { zeros_are_nothing(limbs[..limbs.size - 1]) }
}

pub proof fn product_fits(a: [u64], b: [u64]) {
  claim value(a) * value(b) < place(a.size + b.size)

  under_next_place(a)
  places_multiply(a.size, b.size)
}
