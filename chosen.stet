// A term that rolls more dice than it adds up, such as the best three of four. It's counted by
// chosen_sums.stet, and proofs/chosen/listing.stet says what its counts have to be.
import ./chosen_sums
import ./die { Die }
import ./long/transform
import ./natural { Natural }
import ./polynomial { Polynomial }
import ./proofs/chosen/listing { Places }
import ./proofs/sizes

// It may be more than the number of dice that were rolled.
pub type Amount = Int where it >= 0

pub type Choice =
  | keep_highest(Amount)
  | keep_lowest(Amount)
  | drop_highest(Amount)
  | drop_lowest(Amount)

// Returns how many of the dice are added up.
pub fn Choice.kept_of(self, rolled: Size) -> Size {
  match self {
    :keep_highest(amount) | :keep_lowest(amount) => min(amount, rolled)
    :drop_highest(amount) | :drop_lowest(amount) => max(rolled - amount, 0)
  }
}

table Choice.keeps_highest(self) -> Bool {
  :keep_highest(_) or :drop_lowest(_) => true
  :keep_lowest(_) or :drop_highest(_) => false
}

pub data Chosen { die: Die, rolled: Size, choice: Choice }

// Where the dice that are added up stand, once the roll is sorted from lowest to highest.
spec fn Chosen.places(self) -> Places {
  match @choice {
    :keep_highest(amount) => Places { from: max(@rolled - amount, 0), to: @rolled }
    :keep_lowest(amount) => Places { from: 0, to: min(amount, @rolled) }
    :drop_highest(amount) => Places { from: 0, to: max(@rolled - amount, 0) }
    :drop_lowest(amount) => Places { from: min(amount, @rolled), to: @rolled }
  }
}

// The term's polynomial at x, as it's found by listing every roll, sorting it and adding up the
// kept dice. Totals are counted from the lowest.
pub spec fn Chosen.at(self, x: Int) -> Int {
  listing.ways_at(@die.offsets(), [], @rolled, @places(), @totals(), x)
}

pub fn Chosen.kept(self) -> Size {
  claim result == @places().to - @places().from

  @choice.kept_of(@rolled)
}

// The coefficient of x^k is the number of rolls whose kept dice add up to k more than their least.
pub fn Chosen.polynomial(self) -> Polynomial {
  claim if transform.multiplies_exactly() {
    every x: Int { result.at(x) == @at(x) }
  }

  if @has_one_total() {
    proof listing.every_roll_has_the_only_total(
      @die.offsets(),
      [],
      @rolled,
      @places(),
      @die.highest - @die.lowest,
    )
    prove @totals() == 1
    return Polynomial([@die.rolls(@rolled)])
  }

  counts = if @choice.keeps_highest() {
    chosen_sums.highest_of(@die.factor(), @rolled, @kept())
  } else {
    chosen_sums.lowest_of(@die.factor(), @rolled, @kept())
  }

  prove if transform.multiplies_exactly() {
    counts.coefficients.size == @totals() and every total, count in counts.coefficients {
      count.value() == listing.ways_to_keep(@die.offsets(), [], @rolled, @places(), total)
    }
  }

  counts
}

// There's nothing to choose in such a term, however many dice or sides it has.
fn Chosen.has_one_total(self) -> Bool { @kept() == 0 or @die.lowest == @die.highest }

// README.md's rule for the work of choosing: the bytes of the term's own counts, for each kept die
// and each pass.
pub spec fn Chosen.most_work(self) -> Int {
  claim result >= 0

  if @totals() == 1 { 0 } else { @totals() * @bytes_per_total() * @kept() * @most_passes() }
}

spec fn Chosen.totals(self) -> Int { @kept() * (@die.highest - @die.lowest) + 1 }

spec fn Chosen.bytes_per_total(self) -> Int { sizes.bytes_per_count([(@die, @rolled)]) }

spec fn Chosen.most_passes(self) -> Int {
  faces = @die.listed_faces() else return 10 + @kept() / 100
  2 + 2 * faces_ahead(faces, faces.size, @choice.keeps_highest()) / 5
}

// For each different number on a die, it counts the faces that would be kept before that number.
// This covers the first `end` of its sorted faces.
spec fn faces_ahead(faces: [Int], end: Int, keeps_highest: Bool) -> Int {
  claim if 1 <= end <= faces.size {
    0 <= 2 * result <= (end - 1) * if keeps_highest { 2 * faces.size - end } else { end }
  }

  decreases max(end, 0)

  if not (1 < end <= faces.size) { return 0 }
  ahead = if keeps_highest { faces.size - (end - 1) } else { end - 1 }
  faces_ahead(faces, end - 1, keeps_highest)
    + if faces[end - 2] < faces[end - 1] { ahead } else { 0 }
}

// Returns none if there's more than an i128 can hold.
pub fn Chosen.work(self) -> i128? {
  claim if result is some(work) { work == @most_work() } else { @most_work() >= 1 << 127 }

  if @has_one_total() { return 0 }

  totals = @kept() * (i128(@die.highest) - @die.lowest) + 1
  per_total = natural.bytes_for(@die.roll_bits(@rolled))
  prove totals == @totals() and totals > 1 and per_total == @bytes_per_total()
  checked_product(totals, per_total, @kept(), @passes())
}

// Listed faces are added in for each floor that they're ahead of. A run's floors share their
// passes, but its binomials grow with the number of dice kept. The constants are from timings.
fn Chosen.passes(self) -> i128 {
  claim result == @most_passes() and result > 0

  faces = @die.listed_faces() else return 10 + @kept() / 100
  var ahead = i128(0)
  for i in 1..faces.size {
    if faces[i - 1] < faces[i] {
      ahead += if @choice.keeps_highest() { faces.size - i } else { i }
    }
  }

  2 + 2 * ahead / 5
}

fn checked_product(a: i128, b: i128, c: i128, d: i128) -> i128? {
  require a > 0, b > 0, c > 0, d > 0
  claim if result is some(product) { product == a * b * c * d } else { a * b * c * d >= 1 << 127 }

  try a.checked_mul(b)?.checked_mul(c)?.checked_mul(d)
}

// The default limit has to admit any choice from a few hundred of such dice.
pub spec fn is_usual(die: Die) -> Bool {
  faces = die.listed_faces() else return die.sides() <= 101
  faces.size <= 20 and die.highest - die.lowest <= 20
}

pub proof fn usual_work_is_small(term: Chosen) {
  require is_usual(term.die), term.rolled <= 300
  claim term.most_work() <= 113_000_000 * term.rolled

  (totals, bytes, passes) = (term.totals(), term.bytes_per_total(), term.most_passes())
  if term.die.listed_faces() is some(faces) {
    prove 0 < totals <= 6001 and 0 < bytes <= 216 and 0 < passes <= 82
  } else {
    prove 0 < totals <= 30_001 and 0 < bytes <= 288 and 0 < passes <= 13
  }

  mul_monotonic(totals * bytes * passes, 113_000_000, term.kept())
}
