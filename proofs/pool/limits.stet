// What the default limit refuses and admits.
part of pool

// A caller who gives no limit has one of 256 MiB, and a refusal names it. A function's claims can't
// see its parameter's default, so this makes the call only to carry the claim. Nothing calls it.
pub fn claim_default_limit_on_counts(pool: Pool) fails TooLarge {
  claim if pool.most_bytes() > 268_435_456 {
    fails TooLarge.counts(268_435_456)
  } else if pool.most_work() > 128 * 268_435_456 {
    fails TooLarge.work(268_435_456)
  } else {
    succeeds
  }

  _ = pool.distribution()
}

// The same goes for the number of rolls.
pub fn claim_default_limit_on_rolls(pool: Pool) fails TooLarge {
  claim if pool.most_roll_bytes() > 268_435_456 {
    fails TooLarge.rolls(268_435_456)
  } else {
    succeeds
  }

  _ = pool.rolls()
}

// The default limit admits up to 300 of the usual dice, however they're split into terms, and
// whatever those keep or drop.
pub proof fn usual_pools_are_admitted(pool: Pool) {
  require every (die, _) in pool.all_dice() { chosen.is_usual(die) }
  require pool.all_dice().sum(((_, count)) => count) <= 300
  claim pool.most_bytes() <= 268_435_456 and pool.most_work() <= 128 * 268_435_456

  (entries, terms) = (pool.dice.entry_list(), pool.terms)
  (plain, rolled) = (entries.sum(entry => entry.value), terms.sum(term => term.rolled))
  prove plain + rolled <= 300

  // The plain dice are usual, and so are the terms'.
  prove every i, entry in entries {
    pool.all_dice()[i].0 == entry.key and chosen.is_usual(entry.key)
  }

  prove every i, term in terms {
    pool.all_dice()[entries.size + i].0 == term.die and chosen.is_usual(term.die)
  }

  // Each die that's rolled adds only so much work.
  prove every term in terms { term.most_work() <= 113_000_000 * term.rolled } by {
    chosen.usual_work_is_small(term)
  }

  prove pool.most_work() <= 113_000_000 * rolled

  // Each adds at most 100 totals.
  prove every entry in entries {
    entry.value * entry.key.highest - entry.value * entry.key.lowest <= 100 * entry.value
  }

  prove every term in terms {
    term.kept() * term.die.highest - term.kept() * term.die.lowest <= 100 * term.rolled
  }

  prove entries.sum(entry => entry.value * entry.key.highest)
      - entries.sum(entry => entry.value * entry.key.lowest)
    <= 100 * plain
  prove terms.sum(term => term.kept() * term.die.highest)
      - terms.sum(term => term.kept() * term.die.lowest)
    <= 100 * rolled

  // That's at most 30,001 counts, of 7 bits for each die.
  prove pool.highest - pool.lowest <= 30_000
  usual_bits_are_few(pool.all_dice())
}

proof fn usual_bits_are_few(dice: [(Die, Size)]) {
  require every (die, _) in dice { chosen.is_usual(die) }
  claim 0 <= sizes.bits_of(dice) <= 7 * dice.sum(((_, count)) => count)

  prove every (die, count) in dice { 0 <= count * u64(die.sides() - 1).bit_width() <= 7 * count }
}
