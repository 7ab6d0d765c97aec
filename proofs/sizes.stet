// README.md's rule for the size of a count, for use in claims. The code reckons it separately, by
// `Die.roll_bits` and `natural.bytes_for`, so that one slip can't change both.
import ../die { Die }
import ../pool/product { product_of_sides }

// There would be 2 to this power rolls, if each die's sides were rounded up to a power of two.
pub spec fn bits_of(dice: [(Die, Size)]) -> Int {
  dice.sum(((die, count)) => count * u64(die.sides() - 1).bit_width())
}

// The most that these dice's number of rolls can take, and so any count of them.
pub spec fn bytes_per_count(dice: [(Die, Size)]) -> Int { 32 + 8 * (bits_of(dice) / 64) }

pub proof fn sides_are_within_bits(dice: [(Die, Size)]) {
  claim bits_of(dice) >= 0 and 0 <= product_of_sides(dice) <= pow2(bits_of(dice))
  decreases dice.size

  if dice.last() is some((die, count)) {
    (others, bits) = (dice[..dice.size - 1], u64(die.sides() - 1).bit_width())
    sides_are_within_bits(others)
    pow2_is_shift(bits)
    shift_is_power(bits)
    pow2_is_shift(bits * count)
    shift_is_power(bits * count)
    power_of_power(2, bits, count)
    power_grows_with_base(Int(die.sides()), pow2(bits), count)
    prove 0 <= Int(die.sides()).power(count) <= pow2(count * bits)
    prove bits_of(dice) == bits_of(others) + count * bits
    pow2_of_sum(bits_of(others), count * bits)
  }
}
