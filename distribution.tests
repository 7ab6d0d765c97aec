import big { Nat }
import sim
import tasks
import ./long/samples { Pattern, sample }

fn from_counts(lowest: Int, counts: [u8]) -> Distribution {
  Distribution(lowest, counts.map(count => Natural(count)))
}

test "the chances for two three-sided dice" {
  totals = from_counts(2, [1, 2, 3, 2, 1])
  expect totals.highest() == 6 and totals.rolls() == Natural(9)
  expect "{totals.above(4)} {totals.at_least(4)} {totals.exactly(4)}" == "3/9 6/9 3/9"
  expect "{totals.under(3)} {totals.at_most(3)}" == "1/9 3/9"
  expect totals.above(4).to_float() == 1.0 / 3.0
}

test "totals at the ends of Int" {
  (least, most) = (Int.min_value(), Int.max_value())
  low = from_counts(least, [1, 2])
  expect "{low.above(least)} {low.at_least(least)} {low.under(least)}" == "2/3 3/3 0/3"
  expect "{low.above(most)} {low.exactly(most)} {low.at_most(most)}" == "0/3 0/3 3/3"

  high = from_counts(most - 1, [1, 2])
  expect high.highest() == most
  expect "{high.above(most)} {high.exactly(most)} {high.at_most(most)}" == "0/3 2/3 3/3"
  expect "{high.above(least)} {high.exactly(least)} {high.under(least)}" == "3/3 0/3 0/3"
}

test "each chance counts just the rolls that it names" (lowest: i8, first_counts: List<u8>) {
  counts = first_counts + [1]
  totals = from_counts(lowest, counts)
  for asked in Int(lowest) - 2..Int(lowest) + counts.size + 2 {
    var under = u64(0), equal = u64(0), above = u64(0)
    for k, count in counts {
      total = k + lowest
      if total < asked {
        under += count
      } else if total == asked {
        equal += count
      } else {
        above += count
      }
    }

    rolls = under + equal + above
    expect "{totals.under(asked)}" == "{under}/{rolls}"
    expect "{totals.at_most(asked)}" == "{under + equal}/{rolls}"
    expect "{totals.exactly(asked)}" == "{equal}/{rolls}"
    expect "{totals.at_least(asked)}" == "{equal + above}/{rolls}"
    expect "{totals.above(asked)}" == "{above}/{rolls}"
  }
}

test "chances are right on each side of every running sum" {
  size = each(spacing - 1, spacing, spacing + 1, 3 * spacing, 4 * spacing + 5)
  full = Natural(u64.max_value())
  totals = Distribution(1, List.filled(size, full))
  for total in 0..=size {
    expect totals.at_most(total).ways == full.times(Natural(u64(total)))
    expect totals.above(total).ways == full.times(Natural(u64(size - total)))
  }
}

fn band(first: Int, last: Int) -> Band { Band { first, last } }

// Every pair of these is tried, so they nest, touch, repeat, run backward and miss the range.
test "two bands count each of their totals once" {
  // Each total has a bit of its own, so the ways say which were counted, and how often.
  totals = from_counts(1, [1, 2, 4, 8])
  one = band(each(-1..=6), each(-1..=6))
  for first in -1..=6 {
    for last in -1..=6 {
      var ways = 0
      for total in 1..=4 {
        if one.first <= total <= one.last or first <= total <= last { ways += 1 << (total - 1) }
      }

      expect "{totals.in_bands([one, band(first, last)])}" == "{ways}/15"
    }
  }
}

test "bands count just the rolls that are in one of them, in any order" (
  lowest: i8,
  first_counts: List<u8>,
  ends: List<(i8, i8)>,
) {
  // The padding makes bands that are long enough to use the running sums.
  counts = first_counts + List.filled_by(4 * spacing, k => u8(k + 1))
  var ways = 0, rolls = 0
  for k, count in counts {
    rolls += count
    if ends.any(((first, last)) => first <= k + lowest <= last) { ways += count }
  }

  (totals, bands) = (from_counts(lowest, counts), ends.map(((first, last)) => band(first, last)))
  expect "{totals.in_bands(bands)}" == "{ways}/{rolls}"
  expect totals.in_bands(bands.reversed()) == totals.in_bands(bands)
  expect totals.in_bands(bands + bands) == totals.in_bands(bands)
}

test "a single band agrees with the other five questions" {
  (least, most, size) = (Int.min_value(), Int.max_value(), 3 * spacing)
  lowest = each(least, -5, most - size + 1)
  totals = from_counts(lowest, List.filled_by(size, k => u8(k % 7)))
  for total in List.filled_by(size, k => lowest + k) + [least, -6, size - 5, most] {
    expect totals.in_bands([band(total, most)]) == totals.at_least(total)
    expect totals.in_bands([band(total, total)]) == totals.exactly(total)
    expect totals.in_bands([band(least, total)]) == totals.at_most(total)
    if total < most {
      expect totals.in_bands([band(total + 1, most)]) == totals.above(total)
    }

    if total > least {
      expect totals.in_bands([band(least, total - 1)]) == totals.under(total)
    }
  }
}

test "counts that don't add up to the rolls are never returned" {
  sim.allow_panics(1)
  counts = [Natural(1), Natural(2), Natural(1)].list()
  expect Distribution.checked(2, counts, Natural(4)) == from_counts(2, [1, 2, 1])

  wrong = each(Natural(3), Natural(5), Natural.from_limbs([4, 1]))
  expect tasks.isolated(() => Distribution.checked(2, counts, wrong)) fails tasks.StopReport { .. }
}

// Returns the chance of one of `ways`, where `misses` are the other rolls.
fn chance(ways: Natural, misses: Natural) -> Chance { Distribution(0, [misses, ways]).above(0) }

test "small chances compare as their shares of 60 rolls do" {
  (rolls, other_rolls) = (each(1..=6), each(1..=6))
  for ways in 0..=rolls {
    for other_ways in 0..=other_rolls {
      first = chance(Natural(u64(ways)), Natural(u64(rolls - ways)))
      second = chance(Natural(u64(other_ways)), Natural(u64(other_rolls - other_ways)))
      lead = 60 / rolls * ways - 60 / other_rolls * other_ways
      expect first.compare(second) == Likelihood.all[lead.sign() + 1]
    }
  }
}

test "comparisons match the reference" (first: Chance, second: Chance) {
  ways = Nat { limbs: first.ways.limbs }.mul(Nat { limbs: second.rolls.limbs })
  other_ways = Nat { limbs: second.ways.limbs }.mul(Nat { limbs: first.rolls.limbs })
  expect first.compare(second) == Likelihood.all[ways.compare(other_ways) + 1]
}

// The sizes are on each side of every change in the method of multiplying.
test "one roll in very many decides a comparison, and a common factor doesn't" {
  pattern = each(Pattern.all)
  for size in [1, 30, 250] {
    ways = Natural.from_limbs(sample(size, pattern, 1) + [1])
    misses = Natural.from_limbs(sample(size, pattern, 2) + [2])
    factor = Natural.from_limbs(sample(size, pattern, 3) + [3])
    (first, one) = (chance(ways, misses), Natural(1))
    (more_ways, more_misses) = (ways.times(factor), misses.times(factor))
    expect first.compare(chance(more_ways, more_misses)) == :as_likely
    expect first.compare(chance(more_ways.plus(one), more_misses)) == :less_likely
    expect first.compare(chance(more_ways, more_misses.plus(one))) == :more_likely
  }
}

// A product would allocate many times its factors' size.
test "comparing with what's impossible or certain takes no long product" {
  (zero, long) = (Natural(0), Natural.from_limbs(List.filled(1000, 7)))
  (sure, even) = (each(chance(zero, long), chance(long, zero)), chance(long, long))
  (first, second) = each((sure, even), (even, sure), (sure, sure))
  expect sim.bytes_allocated(() => { _ = first.compare(second) }) < 2 * 8 * 1000
}
