// What a pool's counts mean, for use in claims. None of this is built.
import ../../factor { Factor }

// The product of the dice's side counts.
pub spec fn rolls_of(dice: [Factor]) -> Int {
  claim result >= 0

  die = dice.last() else return 1
  rolls_of(dice[..dice.size - 1]) * die.faces().size
}

// The dice's highest total, if their faces are sorted.
pub spec fn span_of(dice: [Factor]) -> Int { dice.sum(die => die.faces().last() else 0) }

// How many rolls give this total. Whichever face the last die shows, the others make up the rest.
pub spec fn ways_to_roll(dice: [Factor], total: Int) -> Int {
  decreases dice.size

  die = dice.last() else return if total == 0 { 1 } else { 0 }
  die.faces().sum(face => ways_to_roll(dice[..dice.size - 1], total - face))
}

// The coefficient of x^k in the square of the dice's polynomial, term by term.
pub spec fn square_at(dice: [Factor], k: Int) -> Int { product_at(dice, dice, k, k + 1) }

spec fn product_at(a: [Factor], b: [Factor], k: Int, terms: Int) -> Int {
  range_list(0, terms).sum(i => ways_to_roll(a, i) * ways_to_roll(b, k - i))
}

// No count is negative, or more than the number of rolls.
pub proof fn ways_are_within_rolls(dice: [Factor], total: Int) {
  claim 0 <= ways_to_roll(dice, total) <= rolls_of(dice)
  claim if total < 0 { ways_to_roll(dice, total) == 0 }
  decreases dice.size

  if dice.last() is some(die) {
    others = dice[..dice.size - 1]
    faces = die.faces()
    most = if total < 0 { 0 } else { rolls_of(others) }
    prove every face in faces { 0 <= ways_to_roll(others, total - face) <= most } by {
      ways_are_within_rolls(others, total - face)
    }
  }
}

pub proof fn rolls_multiply(a: [Factor], b: [Factor]) {
  claim rolls_of(a + b) == rolls_of(a) * rolls_of(b)
  decreases b.size

  if b.size > 0 { rolls_multiply(a, b[..b.size - 1]) }
}

// Some of a pool's dice have no more rolls than all of them do.
pub proof fn rolls_grow(dice: [Factor], size: Int) {
  require 0 <= size <= dice.size, rolls_of(dice) > 0
  claim rolls_of(dice[..size]) <= rolls_of(dice)
}

// Squaring a pool's polynomial gives the counts of twice its dice.
pub proof fn squaring_doubles_the_dice(dice: [Factor], k: Int) {
  claim square_at(dice, k) == ways_to_roll(dice + dice, k)

  product_joins_the_dice(dice, dice, k, k + 1)
}

proof fn product_joins_the_dice(a: [Factor], b: [Factor], k: Int, terms: Int) {
  require k < terms
  claim product_at(a, b, k, terms) == ways_to_roll(a + b, k)
  decreases b.size

  if b.last() is some(die) {
    others = b[..b.size - 1]
    faces = die.faces()
    prove every face in faces {
      ways_to_roll(a + others, k - face) == product_at(a, others, k - face, terms)
    } by {
      product_joins_the_dice(a, others, k - face, terms)
    }

    sum_by_rows_or_columns(
      range_list(0, terms),
      faces,
      (i, face) => ways_to_roll(a, i) * ways_to_roll(others, k - face - i),
      i => ways_to_roll(a, i) * ways_to_roll(b, k - i),
      face => ways_to_roll(a + others, k - face),
    )
  } else {
    ways_are_within_rolls(a, k)
    product_with_no_dice(a, b, k, terms)
  }
}

proof fn product_with_no_dice(a: [Factor], b: [Factor], k: Int, terms: Int) {
  require b.is_empty()
  claim product_at(a, b, k, terms) == if 0 <= k < terms { ways_to_roll(a, k) } else { 0 }
  decreases max(terms, 0)

  if terms > 0 { product_with_no_dice(a, b, k, terms - 1) }
}
