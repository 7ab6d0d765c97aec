// Why the slots of a product are its coefficients.
part of kronecker

proof fn convolution_fits(
  a: [Natural],
  b: [Natural],
  k: Int,
  a_bits: Int,
  b_bits: Int,
  term_bits: Int,
) {
  require a_bits >= 0, b_bits >= 0, term_bits >= 0, min(a.size, b.size) <= pow2(term_bits)
  require every x in a { x.value() < pow2(a_bits) }
  require every y in b { y.value() < pow2(b_bits) }
  claim convolution_at(a, b, k) < pow2(a_bits + b_bits + term_bits)

  indexes = range_list(max(0, k - b.size + 1), min(k + 1, a.size))
  largest = pow2(a_bits + b_bits) - 1
  prove every i in indexes { 0 <= a[i].value() * b[k - i].value() <= largest } by {
    product_fits(a[i].value(), b[k - i].value(), a_bits, b_bits)
  }

  // There are at most 2^term_bits terms, and none of them is over `largest`.
  sum_bounds(indexes, i => a[i].value() * b[k - i].value(), 0, largest)
  pow2_of_sum(a_bits + b_bits, term_bits)
}

proof fn product_fits(x: Int, y: Int, x_bits: Int, y_bits: Int) {
  require x_bits >= 0, y_bits >= 0, 0 <= x < pow2(x_bits), 0 <= y < pow2(y_bits)
  claim 0 <= x * y < pow2(x_bits + y_bits)

  pow2_of_sum(x_bits, y_bits)
}

proof fn place_of_slot(slot: Int, width: Int) {
  require slot >= 0, width >= 0
  claim pow2(slot * width) == pow2(width).power(slot)
  decreases slot

  if slot > 0 {
    place_of_slot(slot - 1, width)
    pow2_of_sum((slot - 1) * width, width)
  }
}

// Dividing by two numbers in turn is dividing by their product.
proof fn dividing_twice(n: Int, a: Int, b: Int) {
  require n >= 0, a > 0, b > 0
  claim n / (a * b) == n / a / b and n % (a * b) == n % a + a * (n / a % b)
}

proof fn fields_join(number: Int, first_bit: Int, low: Int, high: Int) {
  require number >= 0, first_bit >= 0, low >= 0, high >= 0
  claim field(number, first_bit, low + high)
    == field(number, first_bit, low) + pow2(low) * field(number, first_bit + low, high)

  pow2_of_sum(low, high)
  pow2_of_sum(first_bit, low)
  dividing_twice(number, pow2(first_bit), pow2(low))
  dividing_twice(number / pow2(first_bit), pow2(low), pow2(high))
}

// A number that's made of three parts has the middle one as a field.
proof fn middle_is_field(
  number: Int,
  first_bit: Int,
  width: Int,
  low: Int,
  middle: Int,
  high: Int,
) {
  require 0 <= low < pow2(first_bit), 0 <= middle < pow2(width), high >= 0
  require number == low + pow2(first_bit) * (middle + pow2(width) * high)
  claim field(number, first_bit, width) == middle
}

proof fn field_of_field(number: Int, first_bit: Int, width: Int, skipped: Int, kept: Int) {
  require number >= 0, first_bit >= 0, skipped >= 0, kept >= 0, skipped + kept <= width
  claim field(field(number, first_bit, width), skipped, kept)
    == field(number, first_bit + skipped, kept)

  (start, rest) = (first_bit + skipped, width - skipped - kept)
  fields_join(number, first_bit, skipped, kept + rest)
  fields_join(number, start, kept, rest)
  (low, high) = (field(number, first_bit, skipped), field(number, start + kept, rest))
  middle_is_field(
    field(number, first_bit, width),
    skipped,
    kept,
    low,
    field(number, start, kept),
    high,
  )
}

proof fn limbs_are_fields(limbs: [u64], index: Size) {
  claim field(long.value(limbs), 64 * index, 64) == (limbs.get(index) else 0)

  if index < limbs.size {
    long.cutting(limbs, index)
    long.joining(limbs[index..], [limbs[index]], limbs[index + 1..])
    long.under_next_place(limbs[..index])
    (low, high) = (long.value(limbs[..index]), long.value(limbs[index + 1..]))
    middle_is_field(long.value(limbs), 64 * index, 64, low, limbs[index], high)
  } else {
    pow2_grows(64 * limbs.size, 64 * index)
  }
}

proof fn slots_make_up(number: Int, width: Int, found: [Natural]) {
  require number >= 0, width >= 0
  require every slot, coefficient in found {
    coefficient.value() == field(number, slot * width, width)
  }

  claim value_at(found, pow2(width)) == field(number, 0, found.size * width)
  decreases found.size

  if found.size > 0 {
    slots_make_up(number, width, found[..found.size - 1])
    fields_join(number, 0, (found.size - 1) * width, width)
    place_of_slot(found.size - 1, width)
  }
}

// Two sets of digits in base x that make the same number are the same digits.
pub proof fn digits_are_unique(found: [Natural], expected: fn(Int) -> Int, terms: Int, x: Int) {
  require terms >= 0, x > 0
  require every k in 0..terms { term(found, k) < x and 0 <= expected(k) < x }

  spec found_at = value_at(found[..min(terms, found.size)], x)
  spec expected_at = range_list(0, terms).sum(k => expected(k) * x.power(k))
  claim 0 <= found_at < x.power(terms) and 0 <= expected_at < x.power(terms)
  claim if found_at == expected_at {
    every k in 0..terms { term(found, k) == expected(k) }
  }

  decreases terms

  if terms > 0 {
    digits_are_unique(found, expected, terms - 1, x)
    (digit, other, place) = (term(found, terms - 1), expected(terms - 1), x.power(terms - 1))
    prove found_at == value_at(found[..min(terms - 1, found.size)], x) + digit * place
    mul_monotonic(digit + 1, x, place)
    mul_monotonic(other + 1, x, place)
    if digit < other { mul_monotonic(digit + 1, other, place) }
    if other < digit { mul_monotonic(other + 1, digit, place) }
  }
}
