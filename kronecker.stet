// Kronecker substitution. Putting each coefficient of a polynomial in its own slot of `width` bits
// gives the polynomial's value at 2^width. The product of two such numbers is the value there of
// the polynomials' product, so its slots are that product's coefficients, if each of them fits.
part proofs/kronecker

import ./long/limbs as long
import ./natural { Natural }

// The polynomial's value at x.
pub spec fn value_at(coefficients: [Natural], x: Int) -> Int {
  range_list(0, coefficients.size).sum(k => coefficients[k].value() * x.power(k))
}

// The coefficient of x^k, which is 0 for a power that the polynomial lacks.
pub spec fn term(coefficients: [Natural], k: Int) -> Int {
  if 0 <= k < coefficients.size { coefficients[k].value() } else { 0 }
}

// The coefficient of x^k in the product, term by term. It's 0 for a power that the product lacks.
pub spec fn convolution_at(a: [Natural], b: [Natural], k: Int) -> Int {
  range_list(max(0, k - b.size + 1), min(k + 1, a.size)).sum(i => a[i].value() * b[k - i].value())
}

// Returns a width in bits that holds every coefficient of a, of b and of their product.
pub fn width_for(a: [Natural], b: [Natural]) -> Size {
  require not a.is_empty(), not b.is_empty()

  // Nothing carries into its neighbour, either in the factors or in their product.
  claim every coefficient in a + b { coefficient.bit_width() <= result }
  claim every k: Int { convolution_at(a, b, k) < pow2(result) } by {
    convolution_fits(a, b, k, widest(a), widest(b), u64(min(a.size, b.size) - 1).bit_width())
  }

  // A coefficient of the product is a sum of at most this many terms, each of them a coefficient
  // of a times one of b.
  terms = min(a.size, b.size)
  proof pow2_is_shift(u64(terms - 1).bit_width())
  widest(a) + widest(b) + u64(terms - 1).bit_width()
}

fn widest(coefficients: [Natural]) -> Size {
  claim every coefficient in coefficients { coefficient.bit_width() <= result }
  claim every coefficient in coefficients { coefficient.value() < pow2(result) }

  var width: Size = 0
  for coefficient in coefficients { width = max(width, coefficient.bit_width()) }
  prove every coefficient in coefficients { coefficient.value() < pow2(width) } by {
    pow2_grows(coefficient.bit_width(), width)
  }

  width
}

type Shift = Int where 0 <= it < 64

// Slots are packed bit against bit, so most begin partway through a limb.
pub fn pack(coefficients: [Natural], width: Size) -> Natural {
  require coefficients.all(coefficient => coefficient.bit_width() <= width)
  claim result.value() == value_at(coefficients, pow2(width))

  // With a spare limb, the last slot needs no special case.
  var packed = List.filled((coefficients.size * width).ceil_div(64) + 1, u64(0))
  for slot, coefficient in coefficients {
    invariant long.value(packed) == value_at(coefficients[..slot], pow2(width))

    write_slot(edit packed, slot * width, coefficient.limbs)
    proof place_of_slot(slot, width)
  }

  Natural.from_limbs(packed)
}

fn write_slot(edit packed: [u64], first_bit: Size, limbs: [u64]) {
  claim long.value(packed) == long.value(old packed) + long.value(limbs) * pow2(first_bit)

  for i, limb in limbs {
    write_limb(edit packed, first_bit / 64 + i, first_bit % 64, limb)
    proof pow2_of_sum(first_bit, 64 * i)
  }
}

// The bits that it lands on are zeros, so neither sum overflows.
inline fn write_limb(edit packed: [u64], index: Size, shift: Shift, limb: u64) {
  claim long.value(packed) == long.value(old packed) + limb * pow2(64 * index + shift)

  (low, high) = (limb <<% shift, limb >> 1 >> (63 - shift))
  prove low + (1 << 64) * high == limb * pow2(shift)
  proof pow2_of_sum(64 * index, shift)

  (lower, upper) = (packed[index] + low, packed[index + 1] + high)
  proof long.setting_a_limb(packed, index, lower)
  packed[index] = lower
  proof long.setting_a_limb(packed, index + 1, upper)
  packed[index + 1] = upper
}

// Returns what's in each slot, up to the last that isn't zero.
pub fn unpack(packed: Natural, width: Size) -> List<Natural> {
  require width > 0
  claim value_at(result, pow2(width)) == packed.value()
  claim every coefficient in result { coefficient.value() < pow2(width) }

  count = packed.bit_width().ceil_div(width)
  coefficients = List.filled_by(count, slot => read_slot(packed, slot * width, width))
  proof slots_make_up(packed.value(), width, coefficients)
  proof pow2_grows(packed.bit_width(), count * width)
  coefficients
}

// The number that `width` of a number's bits make, from `first_bit` on.
spec fn field(number: Int, first_bit: Int, width: Int) -> Int {
  number / pow2(first_bit) % pow2(width)
}

fn read_slot(packed: Natural, first_bit: Size, width: Size) -> Natural {
  claim result.value() == field(packed.value(), first_bit, width)

  var limbs = List<u64>()
  limbs.reserve_exact(width.ceil_div(64))
  for i in 0..width.ceil_div(64) {
    invariant long.value(limbs) == field(packed.value(), first_bit, min(64 * i, width))

    // The top limb mustn't pick up the start of the next slot.
    bits = min(width - 64 * i, 64)
    limbs.push(read_limb(packed, first_bit / 64 + i, first_bit % 64, bits))
    proof fields_join(packed.value(), first_bit, 64 * i, bits)
  }

  Natural.from_limbs(limbs)
}

inline fn read_limb(packed: Natural, index: Size, shift: Shift, bits: Size) -> u64 {
  require 1 <= bits <= 64
  claim result == field(packed.value(), 64 * index + shift, bits)

  (low, high) = (limb_at(packed, index), limb_at(packed, index + 1))
  limb = (low >> shift) | (high <<% 1 <<% (63 - shift))
  prove limb == field(low + (1 << 64) * high, shift, 64)
  proof fields_join(packed.value(), 64 * index, 64, 64)
  proof field_of_field(packed.value(), 64 * index, 128, shift, 64)
  proof field_of_field(packed.value(), 64 * index + shift, 64, 0, bits)

  kept = limb & (u64.max_value() >> (64 - bits))
  prove kept == field(limb, 0, bits) by { cases bits }
  kept
}

// A number doesn't store the zeros above its top limb.
fn limb_at(number: Natural, index: Size) -> u64 {
  claim result == field(number.value(), 64 * index, 64) by { limbs_are_fields(number.limbs, index) }

  number.limbs.get(index) else 0
}
