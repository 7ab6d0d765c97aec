// What it means to list every roll, sort it and add up some of its dice. This is for use in claims,
// and none of it is built.

pub spec fn is_in_order(dice: [Int]) -> Bool {
  every i in 0..dice.size {
    every j in i..dice.size { dice[i] <= dice[j] }
  }
}

// A list's own `sorted` is code, so it can't take the numbers and lists of a proof.
pub spec fn sorted(roll: [Int]) -> [Int] {
  claim is_permutation(result, roll) and is_in_order(result)
  decreases roll.size

  face = roll.last() else return []
  inserted(sorted(roll[..roll.size - 1]), face)
}

spec fn inserted(dice: [Int], face: Int) -> [Int] {
  claim is_permutation(result, dice + [face])
  claim if is_in_order(dice) { is_in_order(result) }
  decreases dice.size

  last = dice.last() else return [face]
  if last <= face { dice + [face] } else { inserted(dice[..dice.size - 1], face) + [last] }
}

// The dice that are added up, by their places in a sorted roll. The lowest is at 0, and `to` is
// left out.
pub spec data Places { from: Int, to: Int }

pub spec fn kept_sum(roll: [Int], kept: Places) -> Int {
  if 0 <= kept.from <= kept.to <= roll.size { sorted(roll)[kept.from..kept.to].sum() } else { 0 }
}

// Of all the ways to finish this roll with `left` more dice, how many have this total.
pub spec fn ways_to_keep(faces: [Int], roll: [Int], left: Int, kept: Places, total: Int) -> Int {
  decreases max(left, 0)

  if left <= 0 {
    return if kept_sum(roll, kept) == total { 1 } else { 0 }
  }

  faces.sum(face => ways_to_keep(faces, roll + [face], left - 1, kept, total))
}

// The first terms of the polynomial that has those counts, at x.
pub spec fn ways_at(faces: [Int], roll: [Int], left: Int, kept: Places, terms: Int, x: Int) -> Int {
  range_list(0, terms).sum(k => ways_to_keep(faces, roll, left, kept, k) * x.power(k))
}

// No count is negative, or more than the number of rolls.
pub proof fn ways_are_within_rolls(faces: [Int], roll: [Int], left: Int, kept: Places, total: Int) {
  require left >= 0
  claim 0 <= ways_to_keep(faces, roll, left, kept, total) <= faces.size.power(left)
  decreases left

  if left > 0 {
    most = faces.size.power(left - 1)
    prove every face in faces {
      0 <= ways_to_keep(faces, roll + [face], left - 1, kept, total) <= most
    } by {
      ways_are_within_rolls(faces, roll + [face], left - 1, kept, total)
    }
  }
}

pub spec fn are_up_to(faces: [Int], top: Int) -> Bool {
  every face in faces { 0 <= face <= top }
}

pub proof fn sum_is_in_range(roll: [Int], kept: Places, top: Int) {
  require are_up_to(roll, top), 0 <= kept.from <= kept.to <= roll.size
  claim 0 <= kept_sum(roll, kept) <= top * (kept.to - kept.from)

  sum_bounds(sorted(roll)[kept.from..kept.to], face => face, 0, top)
}

pub proof fn totals_are_in_range(
  faces: [Int],
  roll: [Int],
  left: Int,
  kept: Places,
  total: Int,
  top: Int,
) {
  require left >= 0, are_up_to(faces, top), are_up_to(roll, top)
  require 0 <= kept.from <= kept.to <= roll.size + left
  require total < 0 or total > top * (kept.to - kept.from)
  claim ways_to_keep(faces, roll, left, kept, total) == 0
  decreases left

  if left == 0 {
    sum_is_in_range(roll, kept, top)
  } else {
    prove every face in faces {
      ways_to_keep(faces, roll + [face], left - 1, kept, total) == 0
    } by {
      totals_are_in_range(faces, roll + [face], left - 1, kept, total, top)
    }
  }
}

pub proof fn top_total_can_be_rolled(faces: [Int], roll: [Int], left: Int, kept: Places, top: Int) {
  require left >= 0, faces.has(top), every face in roll { face == top }
  require 0 <= kept.from <= kept.to <= roll.size + left

  spec total = top * (kept.to - kept.from)
  claim ways_to_keep(faces, roll, left, kept, total) > 0

  decreases left

  if left == 0 {
    sum_bounds(sorted(roll)[kept.from..kept.to], face => face, top, top)
  } else {
    top_total_can_be_rolled(faces, roll + [top], left - 1, kept, top)
    prove every face in faces {
      ways_to_keep(faces, roll + [face], left - 1, kept, total) >= 0
    } by {
      ways_are_within_rolls(faces, roll + [face], left - 1, kept, total)
    }
  }
}

pub proof fn every_roll_has_the_only_total(
  faces: [Int],
  roll: [Int],
  left: Int,
  kept: Places,
  top: Int,
) {
  require left >= 0, are_up_to(faces, top), are_up_to(roll, top)
  require 0 <= kept.from <= kept.to <= roll.size + left, top * (kept.to - kept.from) == 0
  claim ways_to_keep(faces, roll, left, kept, 0) == faces.size.power(left)
  decreases left

  if left > 0 {
    ways = faces.size.power(left - 1)
    prove every face in faces {
      ways_to_keep(faces, roll + [face], left - 1, kept, 0) == ways
    } by {
      every_roll_has_the_only_total(faces, roll + [face], left - 1, kept, top)
    }
  }
}

pub spec fn turned(faces: [Int], top: Int) -> [Int] { faces.map(face => top - face) }

proof fn turning_reverses_a_sort(roll: [Int], top: Int) {
  claim sorted(turned(roll, top)) == turned(sorted(roll), top).reversed()

  (a, b) = (turned(roll, top), turned(sorted(roll), top))
  permutation_sorted(sorted(a), b.reversed(), (p, q) => p < q)
}

proof fn turning_a_sum(dice: [Int], count: Int, top: Int) {
  require 0 <= count <= dice.size
  claim turned(dice, top).reversed()[dice.size - count..].sum() == top * count - dice[..count].sum()
  decreases count

  if count > 0 { turning_a_sum(dice, count - 1, top) }
}

// The lowest dice are the highest when the faces are counted down from the top.
pub proof fn lowest_are_highest_when_turned(
  faces: [Int],
  roll: [Int],
  left: Int,
  count: Int,
  total: Int,
  top: Int,
) {
  require left >= 0, 0 <= count <= roll.size + left

  spec size = roll.size + left
  claim ways_to_keep(faces, roll, left, Places { from: 0, to: count }, total) == ways_to_keep(
    turned(faces, top).reversed(),
    turned(roll, top),
    left,
    Places { from: size - count, to: size },
    top * count - total,
  )

  decreases left

  if left == 0 {
    turning_reverses_a_sort(roll, top)
    turning_a_sum(sorted(roll), count, top)
  } else {
    (low, high) = (Places { from: 0, to: count }, Places { from: size - count, to: size })
    (others, start, rest) = (turned(faces, top).reversed(), turned(roll, top), top * count - total)
    prove every face in faces {
      ways_to_keep(faces, roll + [face], left - 1, low, total)
        == ways_to_keep(others, start + [top - face], left - 1, high, rest)
    } by {
      lowest_are_highest_when_turned(faces, roll + [face], left - 1, count, total, top)
      prove turned(roll + [face], top) == start + [top - face]
    }
  }
}
