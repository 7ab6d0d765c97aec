// Kronecker substitution. Putting each coefficient of a polynomial in its own slot of `width` bits
// gives the polynomial's value at 2^width. The product of two such numbers is the value there of
// the polynomials' product, so its slots are that product's coefficients, if each of them fits.
import ./natural { Natural }

// Returns a width in bits that holds every coefficient of a, of b and of their product.
pub fn width_for(a: [Natural], b: [Natural]) -> Size {
  require not a.is_empty(), not b.is_empty()

  // A coefficient of the product is a sum of at most this many terms, each of them a coefficient
  // of a times one of b.
  terms = min(a.size, b.size)
  widest(a) + widest(b) + u64(terms - 1).bit_width()
}

fn widest(coefficients: [Natural]) -> Size {
  var width: Size = 0
  for coefficient in coefficients { width = max(width, coefficient.bit_width()) }
  width
}

// Slots are packed bit against bit, so most begin partway through a limb.
pub fn pack(coefficients: [Natural], width: Size) -> Natural {
  require coefficients.all(coefficient => coefficient.bit_width() <= width)

  // With a spare limb, the last slot needs no special case.
  var packed = List.filled((coefficients.size * width).ceil_div(64) + 1, u64(0))
  for slot, coefficient in coefficients {
    first = slot * width / 64
    shift = slot * width % 64
    for i, limb in coefficient.limbs {
      packed[first + i] |= limb <<% shift
      if shift > 0 { packed[first + i + 1] |= limb >> (64 - shift) }
    }
  }

  Natural.from_limbs(packed)
}

// Returns what's in each slot, up to the last that isn't zero.
pub fn unpack(packed: Natural, width: Size) -> List<Natural> {
  require width > 0

  List.filled_by(packed.bit_width().ceil_div(width), slot => read_slot(packed, slot * width, width))
}

fn read_slot(packed: Natural, first_bit: Size, width: Size) -> Natural {
  first = first_bit / 64
  shift = first_bit % 64
  var limbs = List.filled_by(width.ceil_div(64), i => {
    low = limb_at(packed, first + i) >> shift
    if shift > 0 { low | (limb_at(packed, first + i + 1) <<% (64 - shift)) } else { low }
  })

  // The top limb may have picked up the start of the next slot.
  if width % 64 > 0 { limbs[limbs.size - 1] &= (u64(1) << (width % 64)) - 1 }
  Natural.from_limbs(limbs)
}

// A number doesn't store the zeros above its top limb.
fn limb_at(number: Natural, index: Size) -> u64 { number.limbs.get(index) else 0 }
