// Whole numbers of any size, which are never negative.
import ./long/karatsuba
import ./long/limbs as long

// The limbs are the number's digits in base 2^64, with the lowest first. The last is never 0, so
// zero has none, and `==` compares values.
pub data Natural { limbs: List<u64> } where limbs.is_empty() or limbs[limbs.size - 1] != 0

pub fn Natural.new(number: u64) -> Natural { Natural.from_limbs([number]) }

// Returns the number with these digits in base 2^64, lowest first. There may be zeros at the top.
pub fn Natural.from_limbs(take limbs: List<u64>) -> Natural {
  long.trim(edit limbs)
  Natural { limbs }
}

pub fn Natural.is_zero(self) -> Bool { @limbs.is_empty() }

// Returns how many binary digits the number has, which is 0 for zero.
pub fn Natural.bit_width(self) -> Size {
  top = @limbs.last() else return 0
  64 * (@limbs.size - 1) + top.bit_width()
}

pub fn Natural.sum(terms: [Natural]) -> Natural {
  // One spare limb holds every carry, since a list has fewer than 2^64 terms.
  var size: Size = 1
  for term in terms { size = max(size, term.limbs.size + 1) }

  var total = List.filled(size, u64(0))
  for term in terms { _ = long.add(edit total, term.limbs) }
  Natural.from_limbs(total)
}

pub fn Natural.times(self, other: Natural) -> Natural {
  Natural.from_limbs(karatsuba.multiply(@limbs, other.limbs))
}

pub fn Natural.squared(self) -> Natural { @times(self) }

// Anything to the power 0 is 1.
pub fn Natural.power(self, exponent: Size) -> Natural {
  var power = Natural(1)
  for bit in reverse 0..u64(exponent).bit_width() {
    power = power.squared()
    if (exponent >> bit) & 1 == 1 { power = power.times(self) }
  }

  power
}

// The largest power of ten that fits in a limb has this many zeros.
const digits_per_group = 19

// A Natural is shown in decimal.
pub Natural is Shown {
  fn text(self) -> Text {
    var rest = copy @limbs, groups = List<u64>()
    while not rest.is_empty() {
      groups.push(long.divide(edit rest, u64(10).pow(digits_per_group)))
      long.trim(edit rest)
    }

    top = groups.pop() else return "0"
    var text = "{top}"
    for group in reverse groups { text.add(group.zero_pad(digits_per_group)) }
    text
  }
}
