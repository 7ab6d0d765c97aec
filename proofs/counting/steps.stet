// Why a step's slots hold all that lands in them, and the steps end with the whole pool.
part of counting

// No count is more than the rolls, so a fold's slot is within three times the rolls of zero.
proof fn everything_fits(step: Step, stride: Int, width: Int) {
  require slot_holds(stride, width, 4 * (pow2(step.count_bits) - 1))
  claim step.fits(stride, width)

  (half, dice) = (step.squared_dice, step.dice())
  prove every k: Int { slot_holds(stride, width, ways_to_roll(half, k)) } by {
    count_is_small(step, half.size, k)
  }

  prove every k: Int { slot_holds(stride, width, square_at(half, k)) } by {
    square_is_small(step, k)
  }

  // A fold's slot has two of the square's counts, and neither is negative.
  prove every k: Int {
    every fold: Int {
      slot_holds(stride, width, square_at(half, k) - 3 * square_at(half, k + fold))
    }
  } by {
    square_is_small(step, k)
    square_is_small(step, k + fold)
  }

  prove every added in 0..=step.odd_dice.size {
    every k: Int {
      slot_holds(stride, width, ways_to_roll(half + half + step.odd_dice[..added], k))
    }
  } by {
    count_is_small(step, 2 * half.size + added, k)
  }
}

proof fn square_is_small(step: Step, k: Int) {
  claim 0 <= square_at(step.squared_dice, k) < pow2(step.count_bits)

  ways.squaring_doubles_the_dice(step.squared_dice, k)
  count_is_small(step, 2 * step.squared_dice.size, k)
}

// This is for the first `size` of a step's dice.
proof fn count_is_small(step: Step, size: Int, total: Int) {
  require 0 <= size <= step.dice().size
  claim 0 <= ways_to_roll(step.dice()[..size], total) < pow2(step.count_bits)

  ways.ways_are_within_rolls(step.dice()[..size], total)
  ways.rolls_grow(step.dice(), size)
}

proof fn wider_slots_hold(stride: Int, wider: Int, width: Int, number: Int) {
  require stride <= wider, width > 0, slot_holds(stride, width, number)
  claim slot_holds(wider, width, number)

  pow2_grows(width * stride, width * wider)
  pow2_grows(width * (stride - 1), width * (wider - 1))
}

proof fn no_dice_are_left(kinds: [Kind], most: Size, halvings: Int) {
  require u64(most).bit_width() <= halvings < 64, every kind in kinds { kind.count <= most }
  claim has_dice([], kinds, halvings)
}

proof fn doubling_undoes_a_halving(dice: [Factor], odd_dice: [Factor], kinds: [Kind], bit: Int) {
  require 0 <= bit < 63, has_dice(dice, kinds, bit + 1)
  require every die: Factor {
    odd_dice.count_of(die)
      == kinds.sum(kind => if kind.die == die { (kind.count >> bit) & 1 } else { 0 })
  }

  claim has_dice(dice + dice + odd_dice, kinds, bit)

  prove every kind in kinds {
    kind.count >> bit == 2 * (kind.count >> (bit + 1)) + ((kind.count >> bit) & 1)
  }
}
