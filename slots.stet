// Kronecker substitution. Putting each coefficient of a polynomial in its own slot of `width` bits
// gives the polynomial's value at 2^width. The product of two such numbers is the value there of
// the polynomials' product, so its slots are that product's coefficients, if each of them fits.
import ./natural { Natural }

// The coefficient of x^k in the product, term by term. It's 0 for a power that the product lacks.
pub spec fn convolution_at(a: [Natural], b: [Natural], k: Int) -> Int {
  range_list(max(0, k - b.size + 1), min(k + 1, a.size)).sum(i => a[i].value() * b[k - i].value())
}

// Returns a width in bits that holds every coefficient of a, of b and of their product.
pub fn width_for(a: [Natural], b: [Natural]) -> Size {
  require not a.is_empty(), not b.is_empty()

  // Nothing carries into its neighbour, either in the factors or in their product.
  claim every coefficient in a + b { coefficient.bit_width() <= result }
  claim every k: Int { convolution_at(a, b, k) < pow2(result) } by {
    convolution_fits(a, b, k, widest(a), widest(b), u64(min(a.size, b.size) - 1).bit_width())
  }

  // A coefficient of the product is a sum of at most this many terms, each of them a coefficient
  // of a times one of b.
  terms = min(a.size, b.size)
  proof pow2_is_shift(u64(terms - 1).bit_width())
  widest(a) + widest(b) + u64(terms - 1).bit_width()
}

fn widest(coefficients: [Natural]) -> Size {
  claim every coefficient in coefficients { coefficient.bit_width() <= result }
  claim every coefficient in coefficients { coefficient.value() < pow2(result) }

  var width: Size = 0
  for coefficient in coefficients { width = max(width, coefficient.bit_width()) }
  prove every coefficient in coefficients { coefficient.value() < pow2(width) } by {
    pow2_grows(coefficient.bit_width(), width)
  }

  width
}

// Slots are packed bit against bit, so most begin partway through a limb.
pub fn pack(coefficients: [Natural], width: Size) -> Natural {
  require coefficients.all(coefficient => coefficient.bit_width() <= width)

  // With a spare limb, the last slot needs no special case.
  var packed = List.filled((coefficients.size * width).ceil_div(64) + 1, u64(0))
  for slot, coefficient in coefficients {
    first = slot * width / 64
    shift = slot * width % 64
    for i, limb in coefficient.limbs {
      packed[first + i] |= limb <<% shift
      if shift > 0 { packed[first + i + 1] |= limb >> (64 - shift) }
    }
  }

  Natural.from_limbs(packed)
}

// Returns what's in each slot, up to the last that isn't zero.
pub fn unpack(packed: Natural, width: Size) -> List<Natural> {
  require width > 0

  List.filled_by(packed.bit_width().ceil_div(width), slot => read_slot(packed, slot * width, width))
}

fn read_slot(packed: Natural, first_bit: Size, width: Size) -> Natural {
  first = first_bit / 64
  shift = first_bit % 64
  var limbs = List.filled_by(width.ceil_div(64), i => {
    low = limb_at(packed, first + i) >> shift
    if shift > 0 { low | (limb_at(packed, first + i + 1) <<% (64 - shift)) } else { low }
  })

  // The top limb may have picked up the start of the next slot.
  if width % 64 > 0 { limbs[limbs.size - 1] &= (u64(1) << (width % 64)) - 1 }
  Natural.from_limbs(limbs)
}

// A number doesn't store the zeros above its top limb.
fn limb_at(number: Natural, index: Size) -> u64 { number.limbs.get(index) else 0 }

proof fn convolution_fits(
  a: [Natural],
  b: [Natural],
  k: Int,
  a_bits: Int,
  b_bits: Int,
  term_bits: Int,
) {
  require a_bits >= 0, b_bits >= 0, term_bits >= 0, min(a.size, b.size) <= pow2(term_bits)
  require every x in a { x.value() < pow2(a_bits) }
  require every y in b { y.value() < pow2(b_bits) }
  claim convolution_at(a, b, k) < pow2(a_bits + b_bits + term_bits)

  indexes = range_list(max(0, k - b.size + 1), min(k + 1, a.size))
  largest = pow2(a_bits + b_bits) - 1
  prove every i in indexes { 0 <= a[i].value() * b[k - i].value() <= largest } by {
    product_fits(a[i].value(), b[k - i].value(), a_bits, b_bits)
  }

  // There are at most 2^term_bits terms, and none of them is over `largest`.
  sum_bounds(indexes, i => a[i].value() * b[k - i].value(), 0, largest)
  pow2_of_sum(a_bits + b_bits, term_bits)
}

proof fn product_fits(x: Int, y: Int, x_bits: Int, y_bits: Int) {
  require x_bits >= 0, y_bits >= 0, 0 <= x < pow2(x_bits), 0 <= y < pow2(y_bits)
  claim 0 <= x * y < pow2(x_bits + y_bits)

  pow2_of_sum(x_bits, y_bits)
}
