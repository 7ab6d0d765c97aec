// A pool of dice that are rolled together and added up.
import ./counting { Kind }
import ./die { Die }
import ./distribution { Distribution }
import ./natural { Natural }
import ./polynomial { Polynomial }

// `counts` holds the limit in bytes that they would pass.
pub type TooLarge = total | dice | counts(Size)

TooLarge is Shown {
  fn text(self) -> Text {
    match self {
      :total => "the pool could roll a total that doesn't fit in 64 bits"
      :dice => "the pool has over 2^56 dice of one kind"
      :counts(max_bytes) => "the pool's counts could take more than max_bytes, which is {max_bytes}"
    }
  }
}

// `lowest` and `highest` are the least and the most that the pool can roll.
pub type Pool { dice: Map<Die, Size>, pub readonly lowest: Int, pub readonly highest: Int }
  where lowest <= highest

// An empty pool has one roll, whose total is 0.
pub fn Pool.new() -> Pool { Pool { dice: Map(), lowest: 0, highest: 0 } }

// Adds `count` dice of one kind. To add a fixed bonus, add a die with one face.
pub fn Pool.add(edit self, count: Size, die: Die) fails TooLarge {
  claim if fails { identical(self, old self) }

  if count == 0 { return }

  lowest = Int.of(i128(count) * die.lowest + @lowest) else fail :total
  highest = Int.of(i128(count) * die.highest + @highest) else fail :total
  @dice[die] = Size.of((@dice.get(die) else 0) + count) else fail :dice
  (@lowest, @highest) = (lowest, highest)
}

// Returns the product of the dice's side counts.
pub fn Pool.rolls(self) -> Natural {
  var rolls = Natural(1)
  for die, count in @dice {
    sides = Natural.from_limbs([u64.wrap(die.sides()), u64(die.sides() >> 64)])
    rolls = rolls.times(sides.power(count))
  }

  rolls
}

// Counts the rolls that give each total. It fails, before doing any work, if those counts could
// take more than `max_bytes`. Working them out takes from five to fifteen times what they do. The
// default only refuses what no machine could hold, so pass a limit if the pool comes from someone
// else.
pub fn Pool.distribution(self, max_bytes: Size = Size.max_items()) -> Distribution fails TooLarge {
  // No roll is lost or counted twice. This holds because it's checked on every call.
  claim if succeeds { result.sum_of_counts() == @rolls().value() }

  limit = min(max_bytes, Size.max_items())
  if not @counts_fit_in(limit) { fail :counts(limit) }

  Polynomial { coefficients } = Polynomial.product(@groups().map(group => polynomial_of(group)))
  Distribution.checked(@lowest, coefficients, @rolls())
}

// Adding an odd die to a square takes a pass over it for each listed face, or about two for a run
// of faces. With more passes than this, it's quicker to count the dice in groups and multiply
// those.
const max_passes = 200

type Group = List<(Die, Size)>

fn Pool.groups(self) -> List<Group> {
  var groups = List<Group>(), room = 0
  for die, count in @dice {
    if passes_for(die) > room {
      groups.push([])
      room = max_passes
    }

    groups[groups.size - 1].push((die, count))
    room -= passes_for(die)
  }

  groups
}

fn passes_for(die: Die) -> Size {
  if die.factor() is :listed(faces) { faces.size } else { 2 }
}

fn polynomial_of(group: Group) -> Polynomial {
  if group.all(((die, _)) => passes_for(die) <= max_passes) {
    kinds = group.map(((die, count)) => Kind { die: die.factor(), count })
    if counting.counts_of(kinds) is some(counts) { return Polynomial(counts) }
  }

  // This is slower for most pools, but it suits any die, and any size.
  Polynomial.product(group.map(((die, count)) => die.polynomial().power(count)))
}

// Every total from the lowest to the highest has a count, even one that can't be rolled.
fn Pool.counts_fit_in(self, max_bytes: Size) -> Bool {
  // No count is more than the number of rolls, and that's at most 2^bits.
  var bits = i128(0)
  for die, count in @dice { bits += i128(count) * u64(die.sides() - 1).bit_width() }

  bytes_per_count = list_header_bytes + 8 * (bits / 64 + 1)
  bytes_per_count <= max_bytes / (i128(@highest) - @lowest + 1)
}

// A List takes this much besides its items: a pointer, a size and a capacity.
const list_header_bytes = 24
