// Slow and obvious versions to compare with. They use Stet's own big integers, and none of the
// package's arithmetic.
import big { Nat }
import ./factor { Factor }
import ./natural { Natural }

pub fn as_reference(numbers: [Natural]) -> List<Nat> {
  numbers.map(number => Nat { limbs: number.limbs })
}

pub fn all_faces(die: Factor) -> List<Int> {
  match die {
    :run(sides) => List.filled_by(sides, face => face)
    :listed(faces) => faces.map(face => Int(face))
  }
}

// Returns how many of the die's faces show each number, from 0 to its highest.
pub fn face_counts(die: Factor) -> List<u64> {
  var counts = List.filled(die.span() + 1, u64(0))
  for face in all_faces(die) { counts[face] += 1 }
  counts
}

// Multiplies two polynomials term by term.
pub fn convolution(a: [Nat], b: [Nat]) -> List<Nat> {
  if a.is_empty() or b.is_empty() { return [] }

  var product = List.filled(a.size + b.size - 1, Nat.zero())
  for i, x in a {
    for j, y in b { product[i + j] = product[i + j].add(x.mul(y)) }
  }

  product
}

// Returns how many rolls of these dice give each total, by adding one die at a time.
pub fn roll_counts(dice: [List<Int>]) -> Map<Int, Nat> {
  var counts = Map.of_pairs([(0, Nat.from_u64(1))])
  for faces in dice {
    var next = Map<Int, Nat>()
    for total, count in counts {
      for face in faces {
        next[total + face] = (next.get(total + face) else Nat.zero()).add(count)
      }
    }

    counts = next
  }

  counts
}

// Returns how many rolls of `rolled` dice with these faces give each total, by listing every roll,
// sorting it, and adding up the dice at the places that `is_kept` picks. The lowest is at place 0.
pub fn kept_counts(faces: [Int], rolled: Size, is_kept: fn(Int) -> Bool) -> Map<Int, Nat> {
  var rolls: List<List<Int>> = [[]], counts = Map<Int, Nat>()
  for _ in 0..rolled {
    rolls = rolls.flat_map(roll => faces.map(face => roll + [face]))
  }

  for roll in rolls {
    var total = 0
    for place, face in roll.sorted() {
      if is_kept(place) { total += face }
    }

    counts[total] = (counts.get(total) else Nat.zero()).add(Nat.from_u64(1))
  }

  counts
}

// Returns the counts that aren't zero, by their totals.
pub fn by_total(lowest: Int, counts: [Natural]) -> Map<Int, Nat> {
  var found = Map<Int, Nat>()
  for k, count in counts {
    if not count.is_zero() { found[lowest + k] = Nat { limbs: count.limbs } }
  }

  found
}

// Returns the counts of the sum of two totals that are rolled apart.
pub fn summed(a: Map<Int, Nat>, b: Map<Int, Nat>) -> Map<Int, Nat> {
  var counts = Map<Int, Nat>()
  for first, x in a {
    for second, y in b {
      counts[first + second] = (counts.get(first + second) else Nat.zero()).add(x.mul(y))
    }
  }

  counts
}
