// Counts the rolls for each sum of the highest few dice, without listing them.
//
// Give a roll a floor, so that any die under it counts as the floor, and raise that a face at a
// time. At the lowest face the kept dice have their true sum, and at the highest they all show that
// face. A rise only changes a roll that has fewer dice above the floor than are kept, and it lifts
// just enough dice to make up the number, so it never matters which of some tied dice are kept.
//
// So the polynomial that counts the sums is the one at the highest floor, less what each rise adds.
// That's worked out as a long integer, at an x so large that the answer's digits are the counts.
// proofs/chosen/floors.stet says why that works.
part proofs/chosen/sums

import ./factor { Factor }
import ./kronecker { term, value_at }
import ./long/limbs as long
import ./long/transform { multiplies_exactly }
import ./natural { Natural }
import ./polynomial { Polynomial }
import ./proofs/chosen/floors { Rise, expansion, floored_at, high_at, picked, rise_of }
import ./proofs/chosen/listing { Places, ways_to_keep }

// picks[k] is the number of ways to pick k of the rolled dice, and a slot has `stride` limbs.
type Plan { rolled: Size, kept: Size, stride: Size, picks: List<Natural> }
  where 0 < kept <= rolled, stride > 0, picks.size == kept
  claim if multiplies_exactly() { are_binomials(@picks, @rolled) }

spec fn Plan.x(self) -> Int { long.place(@stride) }

// Whether there's a count for each total up to the highest, and it's the number of rolls whose kept
// dice have that total.
pub spec fn counts_the_rolls(counts: [Natural], die: Factor, rolled: Int, kept: Places) -> Bool {
  counts.size == die.span() * (kept.to - kept.from) + 1 and every total, count in counts {
    count.value() == ways_to_keep(die.faces(), [], rolled, kept, total)
  }
}

// The coefficient of x^k is the number of rolls whose `kept` highest dice add up to k.
pub fn highest_of(die: Factor, rolled: Size, kept: Size) -> Polynomial {
  require 0 < kept <= rolled
  claim if multiplies_exactly() and die.is_valid() {
    counts_the_rolls(result.coefficients, die, rolled, Places { from: rolled - kept, to: rolled })
  }

  // No count is more than the number of rolls, so a slot that holds that holds any of them.
  rolls = Natural(u64(die.sides())).power(rolled)
  plan = Plan { rolled, kept, stride: rolls.limbs.size, picks: binomials(rolled, kept - 1) }
  rises = match die {
    :run(sides) => plan.run_rises(sides)
    :listed(faces) => plan.listed_rises(faces)
  }

  var packed = Natural(0)
  plan.add_term(edit packed, rolls, die.span() * kept)
  packed.subtract(rises)

  sums = Polynomial(kronecker.unpack(packed, 64 * plan.stride))
  spec counts = sums.coefficients
  proof long.under_next_place(rolls.limbs)
  prove if multiplies_exactly() and die.is_valid() {
    counts_the_rolls(counts, die, rolled, Places { from: rolled - kept, to: rolled })
  } by {
    faces_are_up_to_the_span(die)
    floors.highest_floor_has_one_total(die.faces(), [], rolled, kept, die.span(), plan.x())
    slots_are_the_counts(counts, die, rolled, kept, plan.x())
  }

  sums
}

// The same for the lowest dice, which are the highest when the faces are counted down from the top.
pub fn lowest_of(die: Factor, rolled: Size, kept: Size) -> Polynomial {
  require 0 < kept <= rolled
  claim if multiplies_exactly() and die.is_valid() {
    counts_the_rolls(result.coefficients, die, rolled, Places { from: 0, to: kept })
  }

  var counts = highest_of(die.mirrored(), rolled, kept).coefficients
  spec mirrored = counts
  counts.reverse()
  prove if multiplies_exactly() and die.is_valid() {
    counts_the_rolls(counts, die, rolled, Places { from: 0, to: kept })
  } by {
    mirroring_turns_the_faces(die, die.mirrored())
    reversing_counts_the_lowest(mirrored, die, die.mirrored(), rolled, kept)
  }

  Polynomial { coefficients: counts }
}

// Returns the number of ways to pick k of `count` things, for each k up to `most`.
fn binomials(count: Size, most: Size) -> List<Natural> {
  require most <= count
  claim result.size == most + 1
  claim if multiplies_exactly() { are_binomials(result, count) }

  var row: List<Natural> = [Natural(1)]
  proof floors.picked_is_a_binomial(count, 0, 1)
  for k in 0..most {
    invariant row.size == k + 1
    invariant if multiplies_exactly() { are_binomials(row, count) }

    proof floors.next_binomial(count, k)
    next = row[k].times(Natural(u64(count - k))).over(k + 1)
    prove if multiplies_exactly() { next.value() == picked(count, k + 1, 1) }
    row.push(next)
  }

  row
}

fn Plan.add_term(self, edit sum: Natural, coefficient: Natural, exponent: Size) {
  claim sum.value() == (old sum).value() + coefficient.value() * @x().power(exponent) by {
    places_are_powers(@stride, exponent)
  }

  sum.add_at(exponent * @stride, coefficient)
}

// Returns the number of ways to pick k of the dice, and roll the others on `low_sides` faces each.
// `low_rolls` counts the others' rolls, and gains a die here, so k has to count down.
fn Plan.next_ways(self, edit low_rolls: Natural, low_sides: Size, k: Size) -> Natural {
  require k < @kept
  claim if multiplies_exactly()
      and (old low_rolls).value() == Int(low_sides).power(@rolled - k - 1) {
    low_rolls.value() == Int(low_sides).power(@rolled - k)
      and result.value() == picked(@rolled, k, low_sides)
  } by {
    floors.picked_is_a_binomial(@rolled, k, low_sides)
  }

  low_rolls = low_rolls.times(Natural(u64(low_sides)))
  @picks[k].times(low_rolls)
}

// Returns what all the rises add, for a die with these sorted faces.
fn Plan.listed_rises(self, faces: [Size]) -> Natural {
  require not faces.is_empty()
  spec all = faces.map(face => Int(face))
  claim if multiplies_exactly() and faces.is_sorted() {
    result.value() == @floored(all, faces[faces.size - 1]) - @floored(all, faces[0])
  }

  var sum = Natural(0)
  for i in 1..faces.size {
    floor = faces[i - 1]
    if floor == faces[i] { continue }

    prove if faces.is_sorted() {
      @floored(all, faces[i]) - @floored(all, floor)
        == @listed_rise(i, floor, faces[i..]).added(@rolled, @kept, 0) * @x().power(floor * @kept)
    } by {
      a_listed_rise_adds(self, faces, i)
    }

    @add_term(edit sum, @rise(i, floor, faces[i..]), floor * @kept)
  }

  sum
}

// Returns what raising the floor to the first of the `high_faces` adds, over x^(floor * kept). The
// die has `low_sides` other faces, none of them above the floor.
//
// With k dice above the floor, there are picks[k] ways to say which, and the others have low_sides
// faces each. The k dice are a power of the high faces' polynomial, which Horner's rule builds up.
fn Plan.rise(self, low_sides: Size, floor: Size, high_faces: [Size]) -> Natural {
  require high_faces.first() is some(first) and first > floor
  spec rise = @listed_rise(low_sides, floor, high_faces)
  claim if multiplies_exactly() { result.value() == rise.added(@rolled, @kept, 0) }

  var sum = Natural(0), low_rolls = Natural(u64(low_sides)).power(@rolled - @kept)
  for k in reverse 0..@kept {
    invariant if multiplies_exactly() {
      low_rolls.value() == Int(low_sides).power(@rolled - k)
        and sum.value() == rise.added(@rolled, @kept, k)
    }

    ways = @next_ways(edit low_rolls, low_sides, k)
    sum = @times_faces(sum, floor, high_faces)
    proof power_of_power(@x(), high_faces[0] - floor, @kept - k)
    @add_term(edit sum, ways, (high_faces[0] - floor) * (@kept - k))
    sum.subtract(ways)
  }

  sum
}

// Multiplies by the polynomial of these faces, counted from the floor.
fn Plan.times_faces(self, number: Natural, floor: Size, faces: [Size]) -> Natural {
  claim result.value() == faces.sum(face => @x().power(face - floor)) * number.value()

  var product = Natural(0)
  for face in reverse faces { @add_term(edit product, number, face - floor) }

  product
}

// Returns what all the rises add, for a die whose faces run from 0 to sides - 1.
//
// The faces above a floor have the polynomial (x^sides - x^(floor + 1)) / (x - 1). A power of the
// top of that has few terms, and the bottom is the same for every floor. So one use of Horner's
// rule serves for all the floors, where listed faces need one for each.
fn Plan.run_rises(self, sides: Size) -> Natural {
  require sides > 0
  claim if multiplies_exactly() {
    result.value() == @floored(range_list(0, sides), sides - 1) - @floored(range_list(0, sides), 0)
  } by {
    run_rises_add_up(self, sides, sides - 1)
  }

  var low_rolls = List.filled_by(sides - 1, floor => Natural(u64(floor + 1)).power(@rolled - @kept))
  var sum = Natural(0)
  proof run_parts_start_at_nothing(self, sides, sides - 1)
  for k in reverse 0..@kept {
    invariant if multiplies_exactly() {
      are_low_rolls(low_rolls, @rolled - k) and sum.value() == @run_parts(sides, sides - 1, k)
    }

    quotient = sum.over_ones(@stride)
    sum = @with_run_terms(quotient, edit low_rolls, k)
    prove if multiplies_exactly() { sum.value() == @run_parts(sides, sides - 1, k) } by {
      run_parts_step(self, sides, sides - 1, k)
      prove @x() > 1
    }
  }

  sum
}

// A sum of terms of either sign.
type Terms { added: Natural, taken: Natural }

spec fn Terms.value(self) -> Int { @added.value() - @taken.value() }

// Adds each floor's terms for the rolls with k dice above it.
fn Plan.with_run_terms(self, take sum: Natural, edit low_rolls: [Natural], k: Size) -> Natural {
  require k < @kept
  spec is_ready = multiplies_exactly() and are_low_rolls(old low_rolls, @rolled - k - 1)
  claim if is_ready {
    are_low_rolls(low_rolls, @rolled - k)
      and result.value() == (old sum).value() + @run_terms(low_rolls.size + 1, low_rolls.size, k)
  }

  (row, sides) = (binomials(k, k), low_rolls.size + 1)
  var terms = Terms { added: sum, taken: Natural(0) }
  for floor in 0..low_rolls.size {
    invariant if is_ready {
      terms.value() == (old sum).value() + @run_terms(sides, floor, k)
    }

    invariant if is_ready {
      every i in 0..low_rolls.size {
        low_rolls[i].value() == (i + 1).power(if i < floor { @rolled - k } else { @rolled - k - 1 })
      }
    }

    ways = @next_ways(edit low_rolls[floor], floor + 1, k)
    @expand(edit terms, ways, row, floor, sides)
  }

  terms.added.subtract(terms.taken)
  terms.added
}

// Adds `ways` times the `run_term`, by the binomial theorem. `row` is the k + 1 binomials of k.
fn Plan.expand(self, edit terms: Terms, ways: Natural, row: [Natural], floor: Size, sides: Size) {
  require 0 < row.size <= @kept
  spec is_ready = multiplies_exactly() and are_binomials(row, row.size - 1)
  claim if is_ready {
    terms.value() == (old terms).value() + ways.value() * @run_term(sides, floor, row.size - 1)
  }

  k = row.size - 1
  lifted = @kept - k
  spec (a, b) = (@x().power(sides), -@x().power(floor + 1))
  spec lift = @x().power(floor * lifted) * (@x().power(lifted) - 1)
  for i, binomial in row {
    invariant if is_ready {
      terms.value() == (old terms).value() + ways.value() * lift * expansion(a, b, k, i)
    }

    before = sides * (k - i) + (floor + 1) * i + floor * lifted
    (plus, minus) = if i % 2 == 0 { (before + lifted, before) } else { (before, before + lifted) }
    part = ways.times(binomial)
    prove if is_ready {
      part.value() * (@x().power(plus) - @x().power(minus))
        == ways.value() * lift * picked(k, i, a) * b.power(i)
    } by {
      a_binomial_term(@x(), sides, floor, lifted, k, i, plus, minus, ways.value(), part.value())
    }

    @add_difference(edit terms, part, plus, minus)
  }

  proof floors.binomial_theorem(a, b, k, k + 1)
}

fn Plan.add_difference(self, edit terms: Terms, coefficient: Natural, plus: Size, minus: Size) {
  claim terms.value()
    == (old terms).value() + coefficient.value() * (@x().power(plus) - @x().power(minus))

  @add_term(edit terms.added, coefficient, plus)
  @add_term(edit terms.taken, coefficient, minus)
}

// The top of the high faces' polynomial to the power k, times what lifting the other kept dice
// adds.
spec fn Plan.run_term(self, sides: Int, floor: Int, k: Int) -> Int {
  lift = @x().power(floor * (@kept - k)) * (@x().power(@kept - k) - 1)
  lift * (@x().power(sides) - @x().power(floor + 1)).power(k)
}
