// A term that rolls more dice than it adds up, such as the best three of four.
import ./die { Die }
import ./keeping
import ./natural { Natural }
import ./polynomial { Polynomial }

// It may be more than the number of dice that were rolled.
pub type Amount = Int where it >= 0

pub type Choice =
  | keep_highest(Amount)
  | keep_lowest(Amount)
  | drop_highest(Amount)
  | drop_lowest(Amount)

// Returns how many of the dice are added up.
pub fn Choice.kept_of(self, rolled: Size) -> Size {
  match self {
    :keep_highest(amount) | :keep_lowest(amount) => min(amount, rolled)
    :drop_highest(amount) | :drop_lowest(amount) => max(rolled - amount, 0)
  }
}

pub data Chosen { die: Die, rolled: Size, choice: Choice }

pub fn Chosen.kept(self) -> Size { @choice.kept_of(@rolled) }

// The coefficient of x^k is the number of rolls whose kept dice add up to k more than their least.
pub fn Chosen.polynomial(self) -> Polynomial {
  if @has_one_total() { return Polynomial([@die.rolls(@rolled)]) }

  match @choice {
    :keep_highest(_) | :drop_lowest(_) => keeping.highest_of(@die.factor(), @rolled, @kept())
    :keep_lowest(_) | :drop_highest(_) => keeping.lowest_of(@die.factor(), @rolled, @kept())
  }
}

// There's nothing to choose in such a term, however many dice or sides it has.
fn Chosen.has_one_total(self) -> Bool { @kept() == 0 or @die.lowest == @die.highest }

// README.md's rule for the work of choosing: the term's own counts, in bytes, for each kept die and
// each pass.
pub spec fn Chosen.most_work(self) -> Int {
  claim result >= 0

  totals = @kept() * (@die.highest - @die.lowest) + 1
  bits = @rolled * u64(@die.sides() - 1).bit_width()
  passes = match @die.listed_faces() {
    some(faces) => 2 + faces.size * faces.chunks_by(face => face).size / 5
    none => 10 + @kept() / 100
  }

  if totals == 1 {
    0
  } else {
    totals * (24 + 8 * (bits + 1).ceil_div(64)) * @kept() * passes
  }
}

// Returns none if there's more than an i128 can hold.
pub fn Chosen.work(self) -> i128? {
  claim if result is some(work) { work == @most_work() } else { @most_work() >= 1 << 127 }

  if @has_one_total() { return 0 }

  totals = @kept() * (i128(@die.highest) - @die.lowest) + 1
  bytes = try totals.checked_mul(natural.bytes_for(@die.roll_bits(@rolled)))
  (try bytes.checked_mul(@kept())).checked_mul(@passes())
}

// Listed faces are each added in for each floor. A run's floors share their passes, but its
// binomials grow with the number of dice kept. The constants are from timings.
fn Chosen.passes(self) -> i128 {
  faces = @die.listed_faces() else return 10 + @kept() / 100
  2 + i128(faces.size) * faces.chunks_by(face => face).size / 5
}
