// Multiplies a pool's dice together: their polynomials for its counts, and their sides for its
// number of rolls. Nothing here limits the work, so the pool checks its size first.
import ../chosen { Chosen }
import ../counting { Kind, kinds_at }
import ../die { Die }
import ../long/transform
import ../natural { Natural }
import ../polynomial { Polynomial, product_at }

// The product of the dice's polynomials, at x.
pub spec fn dice_at(dice: [(Die, Size)], x: Int) -> Int {
  (die, count) = dice.last() else return 1
  dice_at(dice[..dice.size - 1], x) * die.at(x).power(count)
}

// The product of the terms' polynomials, at x.
pub spec fn terms_at(terms: [Chosen], x: Int) -> Int {
  term = terms.last() else return 1
  terms_at(terms[..terms.size - 1], x) * term.at(x)
}

pub spec fn product_of_sides(dice: [(Die, Size)]) -> Int {
  (die, count) = dice.last() else return 1
  product_of_sides(dice[..dice.size - 1]) * Int(die.sides()).power(count)
}

// These two parts are only tested.
pub spec fn tested_parts_are_right() -> Bool {
  transform.multiplies_exactly() and counting.counts_exactly()
}

// Working by halves keeps a long product from being passed over once for each kind of die.
// allow(deep-input): each level has half the kinds.
pub fn multiply_sides(dice: [(Die, Size)]) -> Natural {
  claim if transform.multiplies_exactly() { result.value() == product_of_sides(dice) }
  decreases dice.size

  if dice.size > 1 {
    (first, rest) = (dice[..dice.size / 2], dice[dice.size / 2..])
    proof sides_multiply(first, rest)
    return multiply_sides(first).times(multiply_sides(rest))
  }

  (die, count) = dice.first() else return Natural(1)
  die.rolls(count)
}

// Returns the product of the plain dice's polynomials and the terms'.
pub fn multiply_dice(dice: Map<Die, Size>, terms: [Chosen]) -> Polynomial {
  spec plain_dice = dice.entry_list().map(entry => (entry.key, entry.value))
  claim if tested_parts_are_right() {
    every x: Int { result.at(x) == dice_at(plain_dice, x) * terms_at(terms, x) }
  }

  groups = groups_of(dice)
  var parts = List<Polynomial>()
  for i, group in groups {
    proof joining_multiplies(joined(groups[..i]), group)
    parts.push(polynomial_of(group))
  }

  for i, term in terms {
    invariant if tested_parts_are_right() {
      every x: Int {
        product_at(parts, x) == dice_at(joined(groups), x) * terms_at(terms[..i], x)
      }
    }

    parts.push(term.polynomial())
  }

  Polynomial.product(parts)
}

// Some kinds of dice, and how many there are of each.
type Group = List<(Die, Size)>

// Adding an odd die to a square takes a pass over it for each listed face, or about two for a run
// of faces. With more passes than this, it's quicker to count the dice in groups and multiply
// those.
const max_passes = 200

fn groups_of(dice: Map<Die, Size>) -> List<Group> {
  claim joined(result) == dice.entry_list().map(entry => (entry.key, entry.value))

  var groups = List<Group>(), room = 0
  for MapEntry { key: die, value: count } in dice.entry_list() {
    if passes_for(die) > room {
      groups.push([])
      room = max_passes
    }

    groups[groups.size - 1].push((die, count))
    room -= passes_for(die)
  }

  groups
}

spec fn joined(groups: [Group]) -> [(Die, Size)] {
  group = groups.last() else return []
  joined(groups[..groups.size - 1]) + group
}

fn passes_for(die: Die) -> Size {
  if die.factor() is :listed(faces) { faces.size } else { 2 }
}

fn polynomial_of(group: Group) -> Polynomial {
  claim if tested_parts_are_right() {
    every x: Int { result.at(x) == dice_at(group, x) }
  }

  if group.all(((die, _)) => passes_for(die) <= max_passes) {
    if counting.counts_of(kinds_of(group)) is some(counts) { return Polynomial(counts) }
  }

  // This is slower for most pools, but it suits any die, and any size.
  var powers = List<Polynomial>()
  for i, (die, count) in group {
    invariant if transform.multiplies_exactly() {
      every x: Int { product_at(powers, x) == dice_at(group[..i], x) }
    }

    powers.push(die.polynomial().power(count))
  }

  Polynomial.product(powers)
}

fn kinds_of(group: Group) -> List<Kind> {
  claim result.all(kind => kind.die.is_valid())
  claim every x: Int { kinds_at(result, x) == dice_at(group, x) }

  var kinds = List<Kind>()
  for (die, count) in group { kinds.push(Kind { die: die.factor(), count }) }

  kinds
}

proof fn joining_multiplies(a: [(Die, Size)], b: [(Die, Size)]) {
  claim every x: Int { dice_at(a + b, x) == dice_at(a, x) * dice_at(b, x) }
  decreases b.size

  if b.size > 0 { joining_multiplies(a, b[..b.size - 1]) }
}

proof fn sides_multiply(a: [(Die, Size)], b: [(Die, Size)]) {
  claim product_of_sides(a + b) == product_of_sides(a) * product_of_sides(b)
  decreases b.size

  if b.size > 0 { sides_multiply(a, b[..b.size - 1]) }
}
