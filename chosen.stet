// A term that rolls more dice than it adds up, such as the best three of four.
import ./die { Die }
import ./keeping
import ./natural { Natural }
import ./polynomial { Polynomial }

// It may be more than the number of dice that were rolled.
pub type Amount = Int where it >= 0

pub type Choice =
  | keep_highest(Amount)
  | keep_lowest(Amount)
  | drop_highest(Amount)
  | drop_lowest(Amount)

// Returns how many of the dice are added up.
pub fn Choice.kept_of(self, rolled: Size) -> Size {
  match self {
    :keep_highest(amount) | :keep_lowest(amount) => min(amount, rolled)
    :drop_highest(amount) | :drop_lowest(amount) => max(rolled - amount, 0)
  }
}

pub data Chosen { die: Die, rolled: Size, choice: Choice }

pub fn Chosen.kept(self) -> Size { @choice.kept_of(@rolled) }

// The coefficient of x^k is the number of rolls whose kept dice add up to k more than their least.
pub fn Chosen.polynomial(self) -> Polynomial {
  if @has_one_total() { return Polynomial([@die.rolls(@rolled)]) }

  match @choice {
    :keep_highest(_) | :drop_lowest(_) => keeping.highest_of(@die.factor(), @rolled, @kept())
    :keep_lowest(_) | :drop_highest(_) => keeping.lowest_of(@die.factor(), @rolled, @kept())
  }
}

// There's nothing to choose in such a term, however many dice or sides it has.
fn Chosen.has_one_total(self) -> Bool { @kept() == 0 or @die.lowest == @die.highest }
