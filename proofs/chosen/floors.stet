// Why raising a floor, as chosen_sums.stet does, gives the counts that listing.stet describes. None
// of this is built.
import ./listing { Places, are_up_to, is_in_order, kept_sum, sorted, ways_at, ways_to_keep }

// The sum of the last dice, if any that's under the floor counts as the floor.
spec fn floored_sum(dice: [Int], kept: Int, floor: Int) -> Int {
  decreases dice.size

  last = dice.last() else return 0
  if kept <= 0 {
    0
  } else {
    floored_sum(dice[..dice.size - 1], kept - 1, floor) + max(last, floor)
  }
}

// The polynomial that counts those sums, at x, for all the ways to finish this roll.
pub spec fn floored_at(faces: [Int], roll: [Int], left: Int, kept: Int, floor: Int, x: Int) -> Int {
  decreases max(left, 0)

  if left <= 0 { return x.power(floored_sum(sorted(roll), kept, floor)) }
  faces.sum(face => floored_at(faces, roll + [face], left - 1, kept, floor, x))
}

proof fn floors_at_the_ends(dice: [Int], kept: Int, top: Int) {
  require 0 <= kept <= dice.size, are_up_to(dice, top)
  claim floored_sum(dice, kept, 0) == dice[dice.size - kept..].sum()
  claim floored_sum(dice, kept, top) == top * kept
  decreases kept

  if kept > 0 { floors_at_the_ends(dice[..dice.size - 1], kept - 1, top) }
}

pub proof fn highest_floor_has_one_total(
  faces: [Int],
  roll: [Int],
  left: Int,
  kept: Int,
  top: Int,
  x: Int,
) {
  require left >= 0, 0 <= kept <= roll.size + left, are_up_to(faces, top), are_up_to(roll, top)
  claim floored_at(faces, roll, left, kept, top, x) == faces.size.power(left) * x.power(top * kept)
  decreases left

  if left == 0 {
    floors_at_the_ends(sorted(roll), kept, top)
  } else {
    each_face = faces.size.power(left - 1) * x.power(top * kept)
    prove every face in faces {
      floored_at(faces, roll + [face], left - 1, kept, top, x) == each_face
    } by {
      highest_floor_has_one_total(faces, roll + [face], left - 1, kept, top, x)
    }
  }
}

proof fn one_roll_is_one_term(faces: [Int], roll: [Int], kept: Places, terms: Int, x: Int) {
  require terms >= 0
  claim ways_at(faces, roll, 0, kept, terms, x)
    == if 0 <= kept_sum(roll, kept) < terms { x.power(kept_sum(roll, kept)) } else { 0 }
  decreases terms

  if terms > 0 { one_roll_is_one_term(faces, roll, kept, terms - 1, x) }
}

pub proof fn lowest_floor_changes_nothing(
  faces: [Int],
  roll: [Int],
  left: Int,
  kept: Int,
  top: Int,
  terms: Int,
  x: Int,
) {
  require left >= 0, 0 <= kept <= roll.size + left, are_up_to(faces, top), are_up_to(roll, top)
  require terms > top * kept, terms >= 0

  spec places = Places { from: roll.size + left - kept, to: roll.size + left }
  claim floored_at(faces, roll, left, kept, 0, x) == ways_at(faces, roll, left, places, terms, x)

  decreases left

  if left == 0 {
    floors_at_the_ends(sorted(roll), kept, top)
    one_roll_is_one_term(faces, roll, places, terms, x)
  } else {
    totals = range_list(0, terms)
    prove every face in faces {
      floored_at(faces, roll + [face], left - 1, kept, 0, x)
        == ways_at(faces, roll + [face], left - 1, places, terms, x)
    } by {
      lowest_floor_changes_nothing(faces, roll + [face], left - 1, kept, top, terms, x)
    }

    sum_by_rows_or_columns(
      faces,
      totals,
      (face, k) => ways_to_keep(faces, roll + [face], left - 1, places, k) * x.power(k),
      face => floored_at(faces, roll + [face], left - 1, kept, 0, x),
      k => ways_to_keep(faces, roll, left, places, k) * x.power(k),
    )
  }
}

// The number of ways for just k of `count` dice to be picked out, when the others each have
// `low_sides` faces. With one of those, it's the binomial coefficient.
pub spec fn picked(count: Int, k: Int, low_sides: Int) -> Int {
  decreases max(count, 0)

  if count <= 0 {
    return if k == 0 { 1 } else { 0 }
  }

  low_sides * picked(count - 1, k, low_sides) + picked(count - 1, k - 1, low_sides)
}

pub proof fn picked_is_a_binomial(count: Int, k: Int, low_sides: Int) {
  require count >= 0
  claim picked(count, k, low_sides)
    == if 0 <= k <= count { picked(count, k, 1) * low_sides.power(count - k) } else { 0 }
  claim if not (0 <= k <= count) { picked(count, k, 1) == 0 }
  claim picked(count, 0, 1) == 1
  decreases count

  if count > 0 {
    picked_is_a_binomial(count - 1, k, low_sides)
    picked_is_a_binomial(count - 1, k - 1, low_sides)
    picked_is_a_binomial(count - 1, -1, low_sides)
  }
}

pub proof fn next_binomial(count: Int, k: Int) {
  require count >= 0
  claim picked(count, k + 1, 1) * (k + 1) == picked(count, k, 1) * (count - k)
  decreases count

  if count > 0 {
    next_binomial(count - 1, k)
    next_binomial(count - 1, k - 1)
  }
}

// The first terms of (a + b)^count.
pub spec fn expansion(a: Int, b: Int, count: Int, terms: Int) -> Int {
  decreases max(terms, 0)

  if terms <= 0 {
    0
  } else {
    expansion(a, b, count, terms - 1) + picked(count, terms - 1, a) * b.power(terms - 1)
  }
}

proof fn expansion_step(a: Int, b: Int, count: Int, terms: Int) {
  require count >= 0, terms >= 0
  claim expansion(a, b, count, terms)
    == if count == 0 {
      min(terms, 1)
    } else {
      a * expansion(a, b, count - 1, terms) + b * expansion(a, b, count - 1, terms - 1)
    }

  decreases terms

  if terms > 0 { expansion_step(a, b, count, terms - 1) }
  if count > 0 { picked_is_a_binomial(count - 1, -1, a) }
}

pub proof fn binomial_theorem(a: Int, b: Int, count: Int, terms: Int) {
  require 0 <= count < terms
  claim expansion(a, b, count, terms) == (a + b).power(count)
  decreases count

  expansion_step(a, b, count, terms)
  if count > 0 {
    binomial_theorem(a, b, count - 1, terms)
    binomial_theorem(a, b, count - 1, terms - 1)
  }
}

// A rise of the floor, at some x. `high` is the polynomial of the faces above the floor, counted
// from it, and `lift` is x to the power of the rise.
pub spec data Rise { low_sides: Int, high: Int, lift: Int }

spec fn low_count(dice: [Int], floor: Int) -> Int { dice.count(face => face <= floor) }

spec fn excess(dice: [Int], floor: Int) -> Int {
  claim result >= 0

  dice.sum(face => max(face - floor, 0))
}

pub spec fn high_at(faces: [Int], floor: Int, x: Int) -> Int {
  faces.sum(face => if face > floor { x.power(face - floor) } else { 0 })
}

pub spec fn rise_of(faces: [Int], floor: Int, next: Int, x: Int) -> Rise {
  Rise {
    low_sides: low_count(faces, floor),
    high: high_at(faces, floor, x),
    lift: x.power(next - floor),
  }
}

// What the rise adds to the rolls with k or more dice above the floor, in Horner's form.
pub spec fn Rise.added(self, rolled: Int, kept: Int, k: Int) -> Int {
  decreases max(kept - k, 0)

  if k >= kept { return 0 }
  picked(rolled, k, @low_sides) * (@lift.power(kept - k) - 1) + @high * @added(rolled, kept, k + 1)
}

proof fn added_with_no_dice(rise: Rise, kept: Int, k: Int) {
  require k >= 0
  claim rise.added(0, kept, k) == if k == 0 < kept { rise.lift.power(kept) - 1 } else { 0 }
  decreases max(kept - k, 0)

  if k < kept { added_with_no_dice(rise, kept, k + 1) }
}

proof fn added_with_a_die_more(rise: Rise, rolled: Int, kept: Int, k: Int) {
  require rolled > 0
  claim rise.added(rolled, kept, k)
    == rise.low_sides * rise.added(rolled - 1, kept, k) + rise.added(rolled - 1, kept - 1, k - 1)
  decreases max(kept - k, 0)

  if k < kept { added_with_a_die_more(rise, rolled, kept, k + 1) }
}

// The next die is either low, or takes one of the kept places.
proof fn next_die_is_low_or_high(rise: Rise, rolled: Int, kept: Int) {
  require rolled > 0
  claim rise.added(rolled, kept, 0)
    == rise.low_sides * rise.added(rolled - 1, kept, 0)
      + rise.high * rise.added(rolled - 1, kept - 1, 0)

  added_with_a_die_more(rise, rolled, kept, 0)
  picked_is_a_binomial(rolled - 1, -1, rise.low_sides)
}

pub spec fn skips(faces: [Int], floor: Int, next: Int) -> Bool {
  0 <= floor < next and every face in faces { face <= floor or face >= next }
}

// A rise lifts just the kept dice that aren't above the floor, however many tie.
proof fn rise_in_sorted_dice(dice: [Int], kept: Int, floor: Int, next: Int) {
  require 0 <= kept <= dice.size, is_in_order(dice), skips(dice, floor, next)

  spec lifted = kept - (dice.size - low_count(dice, floor))
  claim floored_sum(dice, kept, next)
    == floored_sum(dice, kept, floor) + (next - floor) * max(lifted, 0)
  claim if lifted > 0 {
    floored_sum(dice, kept, floor) == floor * kept + excess(dice, floor)
  }

  claim if dice.size == low_count(dice, floor) { floored_sum(dice, kept, floor) == floor * kept }

  decreases dice.size

  if kept > 0 {
    rest = dice[..dice.size - 1]
    rise_in_sorted_dice(rest, kept - 1, floor, next)
  }
}

proof fn low_and_high_faces(faces: [Int], floor: Int, x: Int, low: Int, high: Int) {
  claim faces.sum(face => if face > floor { x.power(face - floor) * high } else { low })
    == low_count(faces, floor) * low + high_at(faces, floor, x) * high
  decreases faces.size

  if faces.size > 0 {
    low_and_high_faces(faces[..faces.size - 1], floor, x, low, high)
  }
}

pub proof fn a_rise_adds(
  faces: [Int],
  roll: [Int],
  left: Int,
  kept: Int,
  floor: Int,
  next: Int,
  x: Int,
) {
  require left >= 0,
    0 <= kept <= roll.size + left,
    skips(faces, floor, next),
    skips(roll, floor, next)

  spec rise = rise_of(faces, floor, next, x)
  spec open = kept - (roll.size - low_count(roll, floor))
  spec base = x.power(floor * kept + excess(roll, floor))
  claim floored_at(faces, roll, left, kept, next, x) - floored_at(faces, roll, left, kept, floor, x)
    == base * rise.added(left, open, 0)

  decreases left

  if left == 0 {
    prove low_count(sorted(roll), floor) == low_count(roll, floor)
    prove excess(sorted(roll), floor) == excess(roll, floor)
    rise_in_sorted_dice(sorted(roll), kept, floor, next)
    added_with_no_dice(rise, open, 0)
    if open > 0 {
      power_of_sum(x, floor * kept + excess(roll, floor), (next - floor) * open)
      power_of_power(x, next - floor, open)
    }
  } else {
    (low, high) = (base * rise.added(left - 1, open, 0), base * rise.added(left - 1, open - 1, 0))
    prove every face in faces {
      floored_at(faces, roll + [face], left - 1, kept, next, x)
          - floored_at(faces, roll + [face], left - 1, kept, floor, x)
        == if face > floor { x.power(face - floor) * high } else { low }
    } by {
      a_rise_adds(faces, roll + [face], left - 1, kept, floor, next, x)
      prove low_count(roll + [face], floor)
        == low_count(roll, floor) + if face > floor { 0 } else { 1 }
      power_of_sum(x, floor * kept + excess(roll, floor), max(face - floor, 0))
    }

    prove floored_at(faces, roll, left, kept, next, x)
        - floored_at(faces, roll, left, kept, floor, x)
      == faces.sum(face => if face > floor { x.power(face - floor) * high } else { low })
    low_and_high_faces(faces, floor, x, low, high)
    next_die_is_low_or_high(rise, left, open)
  }
}
