// A pool of dice that are rolled together and added up. This file builds one, and has the two calls
// that answer for it. pool/limits.stet says when they refuse, and pool/product.stet does their
// work.
part pool/limits, proofs/pool/limits

import ./chosen { Choice, Chosen }
import ./die { Die }
import ./distribution { Distribution }
import ./kronecker { value_at }
import ./long/transform
import ./natural { Natural }
import ./polynomial { Polynomial }
import ./pool/product { dice_at, multiply_dice, multiply_sides, product_of_sides, terms_at }
import ./proofs/sizes

// `counts`, `work` and `rolls` hold the limit in bytes that doesn't allow for them.
pub type TooLarge = total | dice | counts(Size) | work(Size) | rolls(Size)

TooLarge is Shown {
  fn text(self) -> Text {
    match self {
      :total => "the pool could roll a total that doesn't fit in 64 bits"
      :dice => "the pool has over 2^56 dice of one kind"
      :counts(max_bytes) => "the pool's counts could take more than max_bytes, which is {max_bytes}"
      :work(max_bytes) => "choosing the dice is too much work for max_bytes, which is {max_bytes}"
      :rolls(max_bytes) =>
        "the pool's number of rolls could take more than max_bytes, which is {max_bytes}"
    }
  }
}

pub type Pool {
  // Every one of these is added up.
  dice: Map<Die, Size>,

  // These terms drop some of their dice. Each chooses among its own, so no two are ever merged.
  terms: List<Chosen>,

  // These are the least and the most that the pool can roll.
  pub readonly lowest: Int,
  pub readonly highest: Int,
} where lowest <= highest
  claim @lowest
    == @dice.entry_list().sum(entry => entry.value * entry.key.lowest)
      + @terms.sum(term => term.kept() * term.die.lowest)
  claim @highest
    == @dice.entry_list().sum(entry => entry.value * entry.key.highest)
      + @terms.sum(term => term.kept() * term.die.highest)

spec fn Pool.plain_dice(self) -> [(Die, Size)] {
  @dice.entry_list().map(entry => (entry.key, entry.value))
}

// These are all the dice that are rolled, whether they're kept or dropped.
spec fn Pool.all_dice(self) -> [(Die, Size)] {
  @plain_dice() + @terms.map(term => (term.die, term.rolled))
}

// An empty pool has one roll, whose total is 0.
pub fn Pool.new() -> Pool {
  claim result.dice.is_empty() and result.terms.is_empty()

  Pool { dice: Map(), terms: [], lowest: 0, highest: 0 }
}

// Adds `count` dice of one kind. To add a fixed bonus, add a die with one face.
pub fn Pool.add(edit self, count: Size, die: Die) fails TooLarge {
  // It refuses just the dice that it has no room for.
  spec totals_fit = Int.min_value() <= old @lowest + count * die.lowest
    and old @highest + count * die.highest <= Int.max_value()
  claim succeeds == (totals_fit and ((old @dice).get(die) else 0) + count <= 1 << 56)

  claim if fails { identical(self, old self) }
  claim @terms == old @terms
  claim if succeeds {
    every kind: Die {
      (@dice.get(kind) else 0)
        == ((old @dice).get(kind) else 0) + if kind == die { count } else { 0 }
    }
  }

  if count == 0 { return }

  (lowest, highest) = @range_with(count, die)
  @dice[die] = Size.of((@dice.get(die) else 0) + count) else fail :dice
  (@lowest, @highest) = (lowest, highest)
}

// Rolls `count` dice of one kind, and adds just those that the choice keeps. So the best three of
// four is `add_chosen(4, Die.numbered(6), :keep_highest(3))`.
pub fn Pool.add_chosen(edit self, count: Size, die: Die, choice: Choice) fails TooLarge {
  // It refuses just the terms whose kept dice it has no room for.
  spec kept_dice = choice.kept_of(count)
  spec totals_fit = Int.min_value() <= old @lowest + kept_dice * die.lowest
    and old @highest + kept_dice * die.highest <= Int.max_value()
  spec plain_dice = (old @dice).get(die) else 0
  claim succeeds == (totals_fit and (kept_dice < count or plain_dice + count <= 1 << 56))

  claim if fails { identical(self, old self) }

  // A term that keeps all its dice is the plain term. Any other is a term of its own.
  claim if succeeds and kept_dice == count {
    @terms == old @terms and every kind: Die {
      (@dice.get(kind) else 0)
        == ((old @dice).get(kind) else 0) + if kind == die { count } else { 0 }
    }
  }

  claim if succeeds and kept_dice < count {
    identical(@dice, old @dice) and @terms == old @terms + [Chosen { die, rolled: count, choice }]
  }

  kept = choice.kept_of(count)
  if kept == count { return @add(count, die) }

  (lowest, highest) = @range_with(kept, die)
  @terms.push(Chosen { die, rolled: count, choice })
  (@lowest, @highest) = (lowest, highest)
}

// Returns what the lowest and highest totals would be with these dice added.
fn Pool.range_with(self, count: Size, die: Die) -> (Int, Int) fails TooLarge {
  lowest = Int.of(i128(count) * die.lowest + @lowest) else fail :total
  highest = Int.of(i128(count) * die.highest + @highest) else fail :total
  (lowest, highest)
}

// Returns the product of the dice's side counts. Dropped dice count too. It fails, before doing any
// work, if that number could take more than `max_bytes`, which is 256 MiB unless it's given. Allow
// as much memory as for `distribution`. Here too, a higher limit is at your own risk.
pub fn Pool.rolls(self, max_bytes: Size = default_max_bytes) -> Natural fails TooLarge {
  // It refuses just the pools that are over the limit, and does no work on those.
  spec applied = min(max_bytes, 1 << 48)
  claim if @most_roll_bytes() > applied { fails TooLarge.rolls(applied) } else { succeeds }
  claim if fails { multiply_sides never called }

  claim if succeeds and transform.multiplies_exactly() {
    result.value() == product_of_sides(@all_dice())
  }

  // However many dice there are, it never gives a number that's larger than the caller allowed.
  claim if succeeds and transform.multiplies_exactly() {
    24 + 8 * result.limbs.size <= max_bytes
  } by {
    sizes.sides_are_within_bits(@all_dice())
    natural.bits_bound_limbs(result, sizes.bits_of(@all_dice()))
  }

  limit = min(max_bytes, Size.max_items())
  if @roll_bytes() > limit { fail :rolls(limit) }

  plain_dice = @dice.entry_list().map(entry => (entry.key, entry.value))
  multiply_sides(plain_dice + @terms.map(term => (term.die, term.rolled)))
}

// Counts the rolls that give each total. It fails, before doing any work, if those counts could
// take more than `max_bytes`, which is 256 MiB unless it's given, or if choosing its dice is more
// work than that limit allows. Allow 24 times the limit for working them out, or 28 in an isolated
// task with a memory limit (see README.md). A higher limit is at your own risk, since a pool that's
// too large for the machine ends the program.
pub fn Pool.distribution(self, max_bytes: Size = default_max_bytes) -> Distribution fails TooLarge {
  // It refuses just the pools that are over the limit.
  spec applied = min(max_bytes, 1 << 48)
  claim if @most_bytes() > applied {
    fails TooLarge.counts(applied)
  } else if @most_work() > 128 * applied {
    fails TooLarge.work(applied)
  } else {
    succeeds
  }

  // A pool that can be counted isn't refused its number of rolls, under the same limit.
  claim if succeeds { @most_roll_bytes() <= applied }

  // A pool that's refused has had no work done on it.
  claim if fails { multiply_dice never called and Pool.rolls never called }

  // The counts are the coefficients of the product of the plain dice's polynomials and the terms',
  // from the lowest total.
  claim if succeeds { result.lowest == @lowest }
  claim if succeeds and product.tested_parts_are_right() {
    every x: Int {
      value_at(result.counts, x) == dice_at(@plain_dice(), x) * terms_at(@terms, x)
    }
  }

  // No roll is lost or counted twice. This holds because it's checked on every call.
  claim if succeeds { result.sum_of_counts() == @rolls(max_bytes).value() }

  // No real pool fails that check, so this is how a test notices if it's left out.
  tested claim if succeeds { Distribution.checked returned _ }

  limit = min(max_bytes, Size.max_items())
  if not @counts_fit_in(limit) { fail :counts(limit) }
  if not @work_fits_in(limit) { fail :work(limit) }

  Polynomial { coefficients } = multiply_dice(@dice, @terms)
  Distribution.checked(@lowest, coefficients, @rolls(max_bytes))
}
