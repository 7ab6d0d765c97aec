// How many rolls give each total, and the chances that follow from that.
import parallel
import ./long/transform
import ./natural { Natural }

// Of `rolls` equally likely rolls, `ways` succeed. The fraction isn't reduced, and `==` compares
// its form, so use `compare` to ask whether two are as likely.
pub type Chance { pub readonly ways: Natural, pub readonly rolls: Natural }
  where not rolls.is_zero()
  // Nothing is more than certain.
  claim @ways.value() <= @rolls.value()

pub Chance is Equal

pub Chance is Shown {
  fn text(self) -> Text { "{@ways}/{@rolls}" }
}

// Returns the chance from 0 to 1, to about 15 digits. One that's under 10^-308 has fewer digits,
// or comes out as 0, so ask `ways` whether something can happen at all.
pub fn Chance.to_float(self) -> F64 { @ways.ratio_to(@rolls) }

pub type Likelihood = less_likely | as_likely | more_likely

// Says how likely this chance is beside `other`, exactly. They may be from different pools.
pub fn Chance.compare(self, other: Chance) -> Likelihood {
  // Over a common number of rolls, the likelier chance has more ways.
  spec lead = @ways.value() * other.rolls.value() - other.ways.value() * @rolls.value()
  claim if max(@rolls.limbs.size, other.rolls.limbs.size) < 200 or transform.multiplies_exactly() {
    result.has_sign_of(lead)
  }

  // The longest numbers come from pools with one total, whose chances are all impossible or
  // certain. Their products would take nearly twice the memory that README.md allows.
  if @ways.is_zero() or other.ways.is_zero() { return compare_ways(@ways, other.ways) }
  if @ways == @rolls { return compare_ways(other.rolls, other.ways) }
  if other.ways == other.rolls { return compare_ways(@ways, @rolls) }

  compare_ways(@ways.times(other.rolls), other.ways.times(@rolls))
}

spec fn Likelihood.has_sign_of(self, lead: Int) -> Bool {
  match self {
    :less_likely => lead < 0
    :as_likely => lead == 0
    :more_likely => lead > 0
  }
}

// Compares two chances that are out of the same number of rolls.
fn compare_ways(ways: Natural, other_ways: Natural) -> Likelihood {
  claim result.has_sign_of(ways.value() - other_ways.value())

  lead = ways.minus(other_ways) else return :less_likely
  if lead.is_zero() { :as_likely } else { :more_likely }
}

// The totals from `first` to `last`, both included. There are none if `first` is above `last`.
pub data Band { first: Int, last: Int }

pub spec fn is_in_a_band(bands: [Band], total: Int) -> Bool {
  any band in bands { band.first <= total <= band.last }
}

// A running sum is kept for one count in this many.
const spacing = 16

pub type Distribution {
  pub readonly lowest: Int,

  // counts[k] is the number of rolls whose total is lowest + k.
  pub readonly counts: List<Natural>,

  // below[k] is the sum of the first k * spacing counts, so no question has to add up many. The
  // last is the sum of them all.
  below: List<Natural>,
} where below.size == counts.size.ceil_div(spacing) + 1, not below[below.size - 1].is_zero()
  claim every k in 0..@below.size { @below[k].value() == sum_of_first(@counts, k * spacing) }
  // Every total fits in an Int, so a band can reach it.
  claim @lowest + @counts.size - 1 <= Int.max_value()

spec fn sum_of_first(counts: [Natural], size: Int) -> Int {
  range_list(0, min(size, counts.size)).sum(k => counts[k].value())
}

pub spec fn Distribution.sum_of_counts(self) -> Int { sum_of_first(@counts, @counts.size) }

// Whether a chance is out of all the rolls, and its ways are just those whose total passes the
// test.
pub spec fn Distribution.is_chance_of(self, chance: Chance, passes: fn(Int) -> Bool) -> Bool {
  indexes = range_list(0, @counts.size)
  chance.rolls.value() == indexes.sum(k => @counts[k].value())
    and chance.ways.value()
      == indexes.sum(k => if passes(@lowest + k) { @counts[k].value() } else { 0 })
}

// Takes the counts of `lowest` and of each total after it. At least one mustn't be zero.
pub fn Distribution.new(lowest: Int, take counts: List<Natural>) -> Distribution {
  require counts.any(count => not count.is_zero())
  require i128(lowest) + counts.size - 1 <= Int.max_value()
  claim result.lowest == lowest and result.counts == old counts

  var below = parallel.filled_by(counts.size.ceil_div(spacing) + 1, k => {
    sum_between(counts, max(k - 1, 0) * spacing, min(k * spacing, counts.size))
  })

  for k in 1..below.size { below[k].add(below[k - 1]) }
  Distribution { lowest, counts, below }
}

// The same as `new`, but it panics unless the counts add up to `rolls`. Any carry between slots
// would change their sum, so this is a cheap check on a whole product.
internal fn Distribution.checked(
  lowest: Int,
  take counts: List<Natural>,
  rolls: Natural,
) -> Distribution {
  claim result.lowest == lowest and result.counts == old counts
  claim result.sum_of_counts() == rolls.value()

  totals = Distribution(lowest, counts)
  if totals.rolls() != rolls { panic("the counts don't add up to the number of rolls") }
  totals
}

fn sum_between(counts: [Natural], from: Size, to: Size) -> Natural {
  require from <= to <= counts.size
  claim result.value() == sum_of_first(counts, to) - sum_of_first(counts, from)

  var sum = Natural(0)
  for k in from..to { sum.add(counts[k]) }
  sum
}

pub fn Distribution.highest(self) -> Int { @lowest + (@counts.size - 1) }

// Returns the number of possible rolls.
pub fn Distribution.rolls(self) -> Natural {
  claim result.value() == @sum_of_counts()

  @below[@below.size - 1]
}

// Returns the chance of beating `total`. A tie doesn't beat it.
pub fn Distribution.above(self, total: Int) -> Chance {
  claim @is_chance_of(result, rolled => rolled > total)

  @chance_of(@totals_up_to(total), @counts.size)
}

pub fn Distribution.at_least(self, total: Int) -> Chance {
  claim @is_chance_of(result, rolled => rolled >= total)

  @chance_of(@totals_under(total), @counts.size)
}

pub fn Distribution.exactly(self, total: Int) -> Chance {
  claim @is_chance_of(result, rolled => rolled == total)

  @chance_of(@totals_under(total), @totals_up_to(total))
}

pub fn Distribution.at_most(self, total: Int) -> Chance {
  claim @is_chance_of(result, rolled => rolled <= total)

  @chance_of(0, @totals_up_to(total))
}

pub fn Distribution.under(self, total: Int) -> Chance {
  claim @is_chance_of(result, rolled => rolled < total)

  @chance_of(0, @totals_under(total))
}

// Returns the chance of a total that's in any of the bands, which may come in any order. A total
// that's in several of them counts once.
pub fn Distribution.in_bands(self, bands: [Band]) -> Chance {
  claim @is_chance_of(result, rolled => is_in_a_band(bands, rolled))

  var in_order = copy bands
  in_order.sort_by_int(band => band.first)

  // In this order, whatever a band shares with earlier ones is in counts[..counted].
  var ways = Natural(0), counted: Size = 0
  for at, band in in_order {
    invariant counted <= @counts.size
    invariant ways.value() == @ways_in(in_order[..at], @counts.size)
    invariant every k in counted..@counts.size { not is_in_a_band(in_order[..at], @lowest + k) }
    invariant counted == 0
      or any earlier in in_order[..at] { @lowest + counted - 1 <= earlier.last }

    (from, to) = (max(@totals_under(band.first), counted), @totals_up_to(band.last))
    proof adding_a_band(self, in_order[..at], in_order[..at + 1], from, max(from, to), @counts.size)
    if from < to {
      ways.add(@ways_between(from, to))
      counted = to
    }
  }

  proof range_sum(@counts, 0, @counts.size, @counts.size)
  prove every total: Int { is_in_a_band(in_order, total) == is_in_a_band(bands, total) }
  Chance { ways, rolls: @rolls() }
}

// Neither the order of the bands nor a repeat of one makes a difference.
pub proof fn band_order_is_ignored(totals: Distribution, a: [Band], b: [Band]) {
  require every band in a { b.has(band) }
  require every band in b { a.has(band) }
  claim totals.in_bands(a).has_counts_of(totals.in_bands(b))
}

// A single band that asks the same thing as another question gets the same answer.
pub proof fn one_band_agrees(totals: Distribution, band: Band, total: Int) {
  spec (least, most) = (Int.min_value(), Int.max_value())
  spec (ends, chance) = ((band.first, band.last), totals.in_bands([band]))
  claim if ends == (total + 1, most) { chance.has_counts_of(totals.above(total)) }
  claim if ends == (total, most) { chance.has_counts_of(totals.at_least(total)) }
  claim if ends == (total, total) { chance.has_counts_of(totals.exactly(total)) }
  claim if ends == (least, total) { chance.has_counts_of(totals.at_most(total)) }
  claim if ends == (least, total - 1) { chance.has_counts_of(totals.under(total)) }
}

spec fn Chance.has_counts_of(self, other: Chance) -> Bool {
  @ways.value() == other.ways.value() and @rolls.value() == other.rolls.value()
}

// Returns how many of the counts are for totals under this one.
fn Distribution.totals_under(self, total: Int) -> Size {
  Int((i128(total) - @lowest).clamp(0, @counts.size))
}

// Returns how many of the counts are for this total or a lower one.
fn Distribution.totals_up_to(self, total: Int) -> Size {
  Int((i128(total) - @lowest + 1).clamp(0, @counts.size))
}

// Returns the chance of a roll that's counted in counts[from..to].
fn Distribution.chance_of(self, from: Size, to: Size) -> Chance {
  require from <= to <= @counts.size
  claim @is_chance_of(result, rolled => from <= rolled - @lowest < to)

  proof range_sum(@counts, from, to, @counts.size)
  Chance { ways: @ways_between(from, to), rolls: @rolls() }
}

// Returns the sum of counts[from..to].
fn Distribution.ways_between(self, from: Size, to: Size) -> Natural {
  require from <= to <= @counts.size
  claim result.value() == sum_of_first(@counts, to) - sum_of_first(@counts, from)

  if to - from <= spacing { return sum_between(@counts, from, to) }
  @ways_before(to).minus(@ways_before(from)) else panic("a running sum never falls")
}

// Returns the sum of counts[..end].
fn Distribution.ways_before(self, end: Size) -> Natural {
  require end <= @counts.size
  claim result.value() == sum_of_first(@counts, end)

  if end == @counts.size { return @rolls() }
  var ways = sum_between(@counts, end / spacing * spacing, end)
  ways.add(@below[end / spacing])
  ways
}

// The counts from `from` to `to` add up to the difference of two running sums.
proof fn range_sum(counts: [Natural], from: Int, to: Int, end: Int) {
  require 0 <= from <= to, 0 <= end <= counts.size
  claim range_list(0, end).sum(k => if from <= k < to { counts[k].value() } else { 0 })
    == sum_of_first(counts, min(to, end)) - sum_of_first(counts, min(from, end))
  decreases end

  if end > 0 { range_sum(counts, from, to, end - 1) }
}

// The sum of those of the first `end` counts whose totals are in a band.
spec fn Distribution.ways_in(self, bands: [Band], end: Int) -> Int {
  range_list(0, min(end, @counts.size))
    .sum(k => if is_in_a_band(bands, @lowest + k) { @counts[k].value() } else { 0 })
}

// If `more` holds just the totals of counts[from..to] besides those of `bands`, it adds just their
// ways.
proof fn adding_a_band(
  totals: Distribution,
  bands: [Band],
  more: [Band],
  from: Int,
  to: Int,
  end: Int,
) {
  require 0 <= from <= to, 0 <= end <= totals.counts.size
  require every k in 0..end {
    if from <= k < to {
      is_in_a_band(more, totals.lowest + k) and not is_in_a_band(bands, totals.lowest + k)
    } else {
      is_in_a_band(more, totals.lowest + k) == is_in_a_band(bands, totals.lowest + k)
    }
  }

  claim totals.ways_in(more, end) - totals.ways_in(bands, end)
    == sum_of_first(totals.counts, min(to, end)) - sum_of_first(totals.counts, min(from, end))
  decreases end

  if end > 0 { adding_a_band(totals, bands, more, from, to, end - 1) }
}
