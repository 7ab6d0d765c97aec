// A pool of dice that are rolled together and added up.
import ./chosen { Choice, Chosen }
import ./die { Die }
import ./distribution { Distribution }
import ./long/transform
import ./natural { Natural }
import ./polynomial { Polynomial }
import ./pool/product { dice_at, multiply_dice, multiply_sides, product_of_sides, terms_at }
import ./slots { value_at }

// `counts`, `work` and `rolls` hold the limit in bytes that doesn't allow for them.
pub type TooLarge = total | dice | counts(Size) | work(Size) | rolls(Size)

TooLarge is Shown {
  fn text(self) -> Text {
    match self {
      :total => "the pool could roll a total that doesn't fit in 64 bits"
      :dice => "the pool has over 2^56 dice of one kind"
      :counts(max_bytes) => "the pool's counts could take more than max_bytes, which is {max_bytes}"
      :work(max_bytes) => "choosing the dice is too much work for max_bytes, which is {max_bytes}"
      :rolls(max_bytes) =>
        "the pool's number of rolls could take more than max_bytes, which is {max_bytes}"
    }
  }
}

pub type Pool {
  // Every one of these is added up.
  dice: Map<Die, Size>,

  // These terms drop some of their dice. Each chooses among its own, so no two are ever merged.
  terms: List<Chosen>,

  // These are the least and the most that the pool can roll.
  pub readonly lowest: Int,
  pub readonly highest: Int,
} where lowest <= highest
  claim @lowest
    == @dice.entry_list().sum(entry => entry.value * entry.key.lowest)
      + @terms.sum(term => term.kept() * term.die.lowest)
  claim @highest
    == @dice.entry_list().sum(entry => entry.value * entry.key.highest)
      + @terms.sum(term => term.kept() * term.die.highest)

spec fn Pool.plain_dice(self) -> [(Die, Size)] {
  @dice.entry_list().map(entry => (entry.key, entry.value))
}

// These are all the dice that are rolled, whether they're kept or dropped.
spec fn Pool.all_dice(self) -> [(Die, Size)] {
  @plain_dice() + @terms.map(term => (term.die, term.rolled))
}

// There would be 2 to this power rolls, if each die's sides were rounded up to a power of two.
spec fn Pool.most_bits(self) -> Int {
  @dice.entry_list().sum(entry => entry.value * u64(entry.key.sides() - 1).bit_width())
    + @terms.sum(term => term.rolled * u64(term.die.sides() - 1).bit_width())
}

// That number takes a list's 24 bytes, and its limbs.
spec fn Pool.most_roll_bytes(self) -> Int { 24 + 8 * (@most_bits() + 1).ceil_div(64) }

// Each total's count may take as much.
spec fn Pool.most_bytes(self) -> Int { (@highest - @lowest + 1) * @most_roll_bytes() }

spec fn Pool.most_work(self) -> Int { @terms.sum(term => term.most_work()) }

// An empty pool has one roll, whose total is 0.
pub fn Pool.new() -> Pool {
  claim result.dice.is_empty() and result.terms.is_empty()

  Pool { dice: Map(), terms: [], lowest: 0, highest: 0 }
}

// Adds `count` dice of one kind. To add a fixed bonus, add a die with one face.
pub fn Pool.add(edit self, count: Size, die: Die) fails TooLarge {
  // It refuses just the dice that it has no room for.
  spec totals_fit = Int.min_value() <= old @lowest + count * die.lowest
    and old @highest + count * die.highest <= Int.max_value()
  claim succeeds == (totals_fit and ((old @dice).get(die) else 0) + count <= 1 << 56)

  claim if fails { identical(self, old self) }
  claim @terms == old @terms
  claim if succeeds {
    every kind: Die {
      (@dice.get(kind) else 0)
        == ((old @dice).get(kind) else 0) + if kind == die { count } else { 0 }
    }
  }

  if count == 0 { return }

  (lowest, highest) = @range_with(count, die)
  @dice[die] = Size.of((@dice.get(die) else 0) + count) else fail :dice
  (@lowest, @highest) = (lowest, highest)
}

// Rolls `count` dice of one kind, and adds just those that the choice keeps. So the best three of
// four is `add_chosen(4, Die.numbered(6), :keep_highest(3))`.
pub fn Pool.add_chosen(edit self, count: Size, die: Die, choice: Choice) fails TooLarge {
  // It refuses just the terms whose kept dice it has no room for.
  spec kept_dice = choice.kept_of(count)
  spec totals_fit = Int.min_value() <= old @lowest + kept_dice * die.lowest
    and old @highest + kept_dice * die.highest <= Int.max_value()
  spec plain_dice = (old @dice).get(die) else 0
  claim succeeds == (totals_fit and (kept_dice < count or plain_dice + count <= 1 << 56))

  claim if fails { identical(self, old self) }

  // A term that keeps all its dice is the plain term. Any other is a term of its own.
  claim if succeeds and kept_dice == count {
    @terms == old @terms and every kind: Die {
      (@dice.get(kind) else 0)
        == ((old @dice).get(kind) else 0) + if kind == die { count } else { 0 }
    }
  }

  claim if succeeds and kept_dice < count {
    identical(@dice, old @dice) and @terms == old @terms + [Chosen { die, rolled: count, choice }]
  }

  kept = choice.kept_of(count)
  if kept == count { return @add(count, die) }

  (lowest, highest) = @range_with(kept, die)
  @terms.push(Chosen { die, rolled: count, choice })
  (@lowest, @highest) = (lowest, highest)
}

// Returns what the lowest and highest totals would be with these dice added.
fn Pool.range_with(self, count: Size, die: Die) -> (Int, Int) fails TooLarge {
  lowest = Int.of(i128(count) * die.lowest + @lowest) else fail :total
  highest = Int.of(i128(count) * die.highest + @highest) else fail :total
  (lowest, highest)
}

const default_max_bytes = 256 << 20

// Returns the product of the dice's side counts. Dropped dice count too. It fails, before doing any
// work, if that number could take more than `max_bytes`, which is 256 MiB unless it's given. Allow
// as much memory as for `distribution`. Here too, a higher limit is at your own risk.
pub fn Pool.rolls(self, max_bytes: Size = default_max_bytes) -> Natural fails TooLarge {
  // It refuses just the pools that are over the limit, and does no work on those.
  spec applied = min(max_bytes, 1 << 48)
  claim if @most_roll_bytes() > applied { fails TooLarge.rolls(applied) } else { succeeds }
  claim if fails { multiply_sides never called }

  claim if succeeds and transform.multiplies_exactly() {
    result.value() == product_of_sides(@all_dice())
  }

  // However many dice there are, it never gives a number that's larger than the caller allowed.
  claim if succeeds and transform.multiplies_exactly() {
    24 + 8 * result.limbs.size <= max_bytes
  } by {
    sides_are_within_bits(@all_dice())
    prove bits_of(@all_dice()) == @most_bits()
    natural.bits_bound_limbs(result, @most_bits())
  }

  limit = min(max_bytes, Size.max_items())
  if @roll_bytes() > limit { fail :rolls(limit) }

  plain_dice = @dice.entry_list().map(entry => (entry.key, entry.value))
  multiply_sides(plain_dice + @terms.map(term => (term.die, term.rolled)))
}

// Counts the rolls that give each total. It fails, before doing any work, if those counts could
// take more than `max_bytes`, which is 256 MiB unless it's given, or if choosing its dice is more
// work than that limit allows. Allow 24 times the limit for working them out, or 28 in an isolated
// task with a memory limit (see README.md). A higher limit is at your own risk, since a pool that's
// too large for the machine ends the program.
pub fn Pool.distribution(self, max_bytes: Size = default_max_bytes) -> Distribution fails TooLarge {
  // It refuses just the pools that are over the limit.
  spec applied = min(max_bytes, 1 << 48)
  claim if @most_bytes() > applied {
    fails TooLarge.counts(applied)
  } else if @most_work() > 128 * applied {
    fails TooLarge.work(applied)
  } else {
    succeeds
  }

  // A pool that can be counted isn't refused its number of rolls, under the same limit.
  claim if succeeds { @most_roll_bytes() <= applied }

  // A pool that's refused has had no work done on it.
  claim if fails { multiply_dice never called and Pool.rolls never called }

  // The counts are the coefficients of the product of the plain dice's polynomials and the terms',
  // from the lowest total.
  claim if succeeds { result.lowest == @lowest }
  claim if succeeds and product.tested_parts_are_right() {
    every x: Int {
      value_at(result.counts, x) == dice_at(@plain_dice(), x) * terms_at(@terms, x)
    }
  }

  // No roll is lost or counted twice. This holds because it's checked on every call.
  claim if succeeds { result.sum_of_counts() == @rolls(max_bytes).value() }

  // No real pool fails that check, so this is how a test notices if it's left out.
  tested claim if succeeds { Distribution.checked returned _ }

  limit = min(max_bytes, Size.max_items())
  if not @counts_fit_in(limit) { fail :counts(limit) }
  if not @work_fits_in(limit) { fail :work(limit) }

  Polynomial { coefficients } = multiply_dice(@dice, @terms)
  Distribution.checked(@lowest, coefficients, @rolls(max_bytes))
}

// A caller who gives no limit has one of 256 MiB, and a refusal names it. A claim can't see a
// parameter's default, so this makes the call.
pub fn distribution_by_default(pool: Pool) -> Distribution fails TooLarge {
  claim if pool.most_bytes() > 268_435_456 {
    fails TooLarge.counts(268_435_456)
  } else if pool.most_work() > 128 * 268_435_456 {
    fails TooLarge.work(268_435_456)
  } else {
    succeeds
  }

  pool.distribution()
}

// The same goes for the number of rolls.
pub fn rolls_by_default(pool: Pool) -> Natural fails TooLarge {
  claim if pool.most_roll_bytes() > 268_435_456 {
    fails TooLarge.rolls(268_435_456)
  } else {
    succeeds
  }

  pool.rolls()
}

// The default limit admits up to 300 of the usual dice, however they're split into terms, and
// whatever those keep or drop.
pub proof fn usual_pools_are_admitted(pool: Pool) {
  require every (die, _) in pool.all_dice() { chosen.is_usual(die) }
  require pool.all_dice().sum(((_, count)) => count) <= 300
  claim pool.most_bytes() <= 268_435_456 and pool.most_work() <= 128 * 268_435_456

  (entries, terms) = (pool.dice.entry_list(), pool.terms)
  (plain, rolled) = (entries.sum(entry => entry.value), terms.sum(term => term.rolled))
  prove plain + rolled <= 300
  prove every i, entry in entries {
    pool.all_dice()[i].0 == entry.key and chosen.is_usual(entry.key)
  }

  prove every i, term in terms {
    pool.all_dice()[entries.size + i].0 == term.die and chosen.is_usual(term.die)
  }

  prove every term in terms { term.most_work() <= 113_000_000 * term.rolled } by {
    chosen.usual_work_is_small(term)
  }

  prove pool.most_work() <= 113_000_000 * rolled
  prove every entry in entries {
    entry.value * entry.key.highest - entry.value * entry.key.lowest <= 100 * entry.value
  }

  prove every term in terms {
    term.kept() * term.die.highest - term.kept() * term.die.lowest <= 100 * term.rolled
  }

  prove entries.sum(entry => entry.value * entry.key.highest)
      - entries.sum(entry => entry.value * entry.key.lowest)
    <= 100 * plain
  prove terms.sum(term => term.kept() * term.die.highest)
      - terms.sum(term => term.kept() * term.die.lowest)
    <= 100 * rolled
  prove pool.highest - pool.lowest <= 30_000
  prove every entry in entries {
    0 <= entry.value * u64(entry.key.sides() - 1).bit_width() <= 7 * entry.value
  }

  prove every term in terms {
    0 <= term.rolled * u64(term.die.sides() - 1).bit_width() <= 7 * term.rolled
  }

  prove entries.sum(entry => entry.value * u64(entry.key.sides() - 1).bit_width()) <= 7 * plain
  prove terms.sum(term => term.rolled * u64(term.die.sides() - 1).bit_width()) <= 7 * rolled
}

// Every total from the lowest to the highest has a count, even one that can't be rolled.
fn Pool.counts_fit_in(self, max_bytes: Size) -> Bool {
  claim result == (@most_bytes() <= max_bytes)

  // No count is more than the number of rolls.
  @roll_bytes() <= max_bytes / (i128(@highest) - @lowest + 1)
}

fn Pool.roll_bytes(self) -> i128 {
  claim result == @most_roll_bytes() and result > 0

  var bits = i128(0)
  for die, count in @dice { bits += die.roll_bits(count) }
  spec plain_bits = bits
  prove plain_bits
    == @dice.entry_list().sum(entry => entry.value * u64(entry.key.sides() - 1).bit_width())
  for i, term in @terms {
    invariant bits
      == plain_bits + @terms[..i].sum(seen => seen.rolled * u64(seen.die.sides() - 1).bit_width())

    bits += term.die.roll_bits(term.rolled)
  }

  natural.bytes_for(bits)
}

// This is just enough for the default limit to admit 300d101dl1. Using it all takes up to 10 s.
const work_per_byte = 128

fn Pool.work_fits_in(self, max_bytes: Size) -> Bool {
  claim result == (@most_work() <= 128 * max_bytes)

  var room = i128(max_bytes) * work_per_byte
  for i, term in @terms {
    invariant 0 <= room == 128 * max_bytes - @terms[..i].sum(seen => seen.most_work())

    work = term.work() else return false
    if work > room { return false }
    room -= work
  }

  true
}

spec fn bits_of(dice: [(Die, Size)]) -> Int {
  dice.sum(((die, count)) => count * u64(die.sides() - 1).bit_width())
}

proof fn sides_are_within_bits(dice: [(Die, Size)]) {
  claim bits_of(dice) >= 0 and 0 <= product_of_sides(dice) <= pow2(bits_of(dice))
  decreases dice.size

  if dice.last() is some((die, count)) {
    (others, bits) = (dice[..dice.size - 1], u64(die.sides() - 1).bit_width())
    sides_are_within_bits(others)
    pow2_is_shift(bits)
    shift_is_power(bits)
    pow2_is_shift(bits * count)
    shift_is_power(bits * count)
    power_of_power(2, bits, count)
    power_grows_with_base(Int(die.sides()), pow2(bits), count)
    prove 0 <= Int(die.sides()).power(count) <= pow2(count * bits)
    prove bits_of(dice) == bits_of(others) + count * bits
    pow2_of_sum(bits_of(others), count * bits)
  }
}
