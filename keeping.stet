// Counts the rolls for each sum of the highest few dice, without listing them.
//
// Give a roll a floor, so that any die under it counts as the floor, and raise that a face at a
// time. At the lowest face the kept dice have their true sum, and at the highest they all show that
// face. A rise only changes a roll that has fewer dice above the floor than are kept, and it lifts
// just enough dice to make up the number, so it never matters which of some tied dice are kept.
//
// So the polynomial that counts the sums is the one at the highest floor, less what each rise adds.
// That's worked out as a long integer, at an x so large that the answer's digits are the counts.
import ./natural { Natural }
import ./packed { Factor }
import ./polynomial { Polynomial }
import ./slots

// x is 2^64 to the power of `stride`. picks[k] is the number of ways to pick k of the rolled dice,
// and there's one for each k under `kept`.
type Plan { rolled: Size, kept: Size, stride: Size, picks: List<Natural> }
  where 0 < kept <= rolled, stride > 0, picks.size == kept

// The coefficient of x^k is the number of rolls whose `kept` highest dice add up to k.
pub fn highest_of(die: Factor, rolled: Size, kept: Size) -> Polynomial {
  require 0 < kept <= rolled

  // No count is more than the number of rolls, so a slot that holds that holds any of them.
  rolls = Natural(u64(die.sides())).power(rolled)
  plan = Plan { rolled, kept, stride: rolls.limbs.size, picks: binomials(rolled, kept - 1) }
  rises = match die {
    :run(sides) => plan.run_rises(sides)
    :listed(faces) => plan.listed_rises(faces)
  }

  var counts = Natural(0)
  counts.add_at(die.span() * kept * plan.stride, rolls)
  counts.subtract(rises)
  Polynomial(slots.unpack(counts, 64 * plan.stride))
}

// The same for the lowest dice, which are the highest when the faces are counted down from the top.
pub fn lowest_of(die: Factor, rolled: Size, kept: Size) -> Polynomial {
  require 0 < kept <= rolled

  var counts = highest_of(die.mirrored(), rolled, kept).coefficients
  counts.reverse()
  Polynomial(counts)
}

// Returns the number of ways to pick k of `count` things, for each k up to `most`.
fn binomials(count: Size, most: Size) -> List<Natural> {
  require most <= count

  var row: List<Natural> = [Natural(1)]
  for k in 0..most { row.push(row[k].times(Natural(u64(count - k))).over(k + 1)) }
  row
}

// Returns what all the rises add, for a die with these sorted faces.
fn Plan.listed_rises(self, faces: [Size]) -> Natural {
  var sum = Natural(0)
  for i in 1..faces.size {
    floor = faces[i - 1]
    if floor < faces[i] {
      sum.add_at(floor * @kept * @stride, @rise(i, floor, faces[i..]))
    }
  }

  sum
}

// Returns what's added by raising the floor to the first of the `high_faces`, over x^(floor *
// kept). The die has `low_sides` other faces, none of them above the floor.
//
// With k dice above the floor, there are picks[k] ways to say which, and the others have low_sides
// faces each. The k dice are a power of the high faces' polynomial, which Horner's rule builds up.
fn Plan.rise(self, low_sides: Size, floor: Size, high_faces: [Size]) -> Natural {
  var sum = Natural(0), low_rolls = Natural(u64(low_sides)).power(@rolled - @kept)
  for k in reverse 0..@kept {
    low_rolls = low_rolls.times(Natural(u64(low_sides)))
    ways = @picks[k].times(low_rolls)

    var next = Natural(0)
    for face in reverse high_faces { next.add_at((face - floor) * @stride, sum) }
    next.add_at((high_faces[0] - floor) * (@kept - k) * @stride, ways)
    next.subtract(ways)
    sum = next
  }

  sum
}

// Returns what all the rises add, for a die whose faces run from 0 to sides - 1.
//
// The faces above a floor have the polynomial (x^sides - x^(floor + 1)) / (x - 1). A power of the
// top of that has few terms, and the bottom is the same for every floor. So one use of Horner's
// rule serves for all the floors, where listed faces need one for each.
fn Plan.run_rises(self, sides: Size) -> Natural {
  var low_rolls = List.filled_by(sides - 1, floor => Natural(u64(floor + 1)).power(@rolled - @kept))
  var sum = Natural(0)
  for k in reverse 0..@kept {
    var terms = Terms { added: sum.over_ones(@stride), taken: Natural(0) }
    row = binomials(k, k)
    for floor, edit rolls in low_rolls {
      rolls = rolls.times(Natural(u64(floor + 1)))
      @expand(edit terms, @picks[k].times(rolls), row, floor, sides)
    }

    terms.added.subtract(terms.taken)
    sum = terms.added
  }

  sum
}

// A sum of terms of either sign.
type Terms { added: Natural, taken: Natural }

// Adds ways * (x^sides - x^(floor + 1))^k * (x^((floor + 1) * lifted) - x^(floor * lifted)), by the
// binomial theorem. `row` is the k + 1 binomials of k, and `lifted` is kept - k.
fn Plan.expand(self, edit terms: Terms, ways: Natural, row: [Natural], floor: Size, sides: Size) {
  k = row.size - 1
  lifted = @kept - k
  for i, binomial in row {
    term = ways.times(binomial)
    before = (sides * (k - i) + (floor + 1) * i + floor * lifted) * @stride
    after = before + lifted * @stride
    terms.added.add_at(if i % 2 == 0 { after } else { before }, term)
    terms.taken.add_at(if i % 2 == 0 { before } else { after }, term)
  }
}
