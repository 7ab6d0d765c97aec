// Long integers in the form that the Fourier transform takes and gives.
//
// A word is a digit in base 2^width, with the lowest first. It has a sign and some spare bits, so
// words can be added side by side in vectors, and carried later. A word is balanced if it's within
// about half the base of zero.
import ./limbs as long

// The transform cuts each word into this many digits.
pub const digits_per_word = 4

pub type DigitBits = Int where 4 <= it <= 15
pub type Width = Int where 16 <= it <= 60

pub inline fn width_of(bits: DigitBits) -> Width { digits_per_word * bits }

// The number that the words stand for, for use in claims.
pub spec fn value(words: [Int], width: Int) -> Int {
  top = words.last() else return 0
  value(words[..words.size - 1], width) + top * pow2((words.size - 1) * width)
}

// Returns the nearest whole number of bases, and what's left over, which is balanced.
pub inline fn carry_of(word: Int, width: Width) -> Int { ((word >> (width - 1)) + 1) >> 1 }

pub inline fn rest_of(word: Int, width: Width) -> Int { (word <<% (64 - width)) >> (64 - width) }

// Returns the number in balanced words.
pub fn from_limbs(limbs: [u64], width: Width) -> List<Int> {
  var carry = 0
  List.filled_by((64 * limbs.size).ceil_div(width) + 1, i => {
    word = bits_at(limbs, i * width, width) + carry
    carry = carry_of(word, width)
    rest_of(word, width)
  })
}

// A number doesn't store the zeros above its top limb.
pub inline fn bits_at(limbs: [u64], first_bit: Size, width: Width) -> Int {
  (index, shift) = (first_bit / 64, first_bit % 64)
  (low, high) = (limbs.get(index) else 0, limbs.get(index + 1) else 0)
  Int((low >> shift | high <<% 1 <<% (63 - shift)) & ((u64(1) << width) - 1))
}

// Returns the number that the words add up to, which has to be from 0 to under base^words.size.
// There may be zeros at the top.
pub fn to_limbs(words: [Int], width: Width) -> List<u64> {
  claim long.value(result) == value(words, width)

  var limbs = List<u64>(), carry = 0, limb = u64(0), filled = 0
  limbs.reserve_exact(words.size * width / 64 + 1)
  for i, word in words {
    invariant 0 <= filled < 64 and limb < 1 << filled and 64 * limbs.size + filled == i * width
    invariant long.value(limbs) + (limb + carry * pow2(filled)) * long.place(limbs.size)
      == value(words[..i], width)

    sum = word + carry
    spec unwritten = limb + sum * pow2(filled)
    prove long.value(limbs) + unwritten * long.place(limbs.size)
        == value(words[..i + 1], width) by {
      pow2_of_sum(64 * limbs.size, filled)
    }

    bits = u64(sum & ((1 << width) - 1))
    carry = sum >> width
    proof putting_a_word_in(limb, filled, sum, width)

    limb |= bits <<% filled
    filled += width
    if filled >= 64 {
      proof long.places_multiply(limbs.size, 1)
      limbs.push(limb)
      filled -= 64
      limb = bits >> (width - filled)
    }
  }

  if carry != 0 { panic("a number doesn't fit in its words") }
  limbs.push(limb)
  limbs
}

// In a lemma, a plain Int has no limits.
type Word = Int where Int.min_value() <= it <= Int.max_value()

// A word's low bits go into the limb, and on into the next if that's full. The rest are carried.
proof fn putting_a_word_in(limb: u64, filled: Size, word: Word, width: Width) {
  require filled < 64, limb < 1 << filled

  spec bits = u64(word & ((1 << width) - 1))
  spec (joined, end) = (limb | (bits <<% filled), filled + width)
  spec next = bits >> 1 >> (63 - filled)
  claim if end < 64 {
    joined < 1 << end
  } else {
    next < 1 << (end - 64) and next == bits >> (64 - filled)
  }

  claim limb + word * pow2(filled)
    == if end < 64 {
      joined + (word >> width) * pow2(end)
    } else {
      joined + (1 << 64) * (next + (word >> width) * pow2(end - 64))
    }

  prove word == bits + (word >> width) * pow2(width)
  prove limb & (bits <<% filled) == 0
  prove joined == limb + (bits <<% filled)
  prove (bits <<% filled) + (1 << 64) * next == bits * pow2(filled) by { cases filled }
  prove if end < 64 { next == 0 }
  pow2_of_sum(filled, width)
  if end >= 64 { pow2_of_sum(64, end - 64) }
}

// Returns the square in twice as many balanced words. A column's sum has to fit in an i128, which
// it does for up to 256 balanced words.
pub fn schoolbook_square(number: [Int], width: Width) -> List<Int> {
  var sums = List.filled(2 * number.size, i128(0))
  for i, word in number {
    // Over half the words of a packed polynomial are zeros.
    if word == 0 { continue }
    sums[2 * i] += i128(word) * word
    for j in i + 1..number.size { sums[i + j] += i128(2 * word) * number[j] }
  }

  var carry = i128(0)
  sums.map(sum => {
    rest = rest_of(Int.wrap(sum + carry), width)
    carry = (sum + carry - rest) >> width
    rest
  })
}
