// Slow and obvious versions to compare with. They use Stet's own big integers, and none of the
// package's arithmetic.
import big { Nat }
import ./natural { Natural }

pub fn as_reference(numbers: [Natural]) -> List<Nat> {
  numbers.map(number => Nat { limbs: number.limbs })
}

// Multiplies two polynomials term by term.
pub fn convolution(a: [Nat], b: [Nat]) -> List<Nat> {
  if a.is_empty() or b.is_empty() { return [] }

  var product = List.filled(a.size + b.size - 1, Nat.zero())
  for i, x in a {
    for j, y in b { product[i + j] = product[i + j].add(x.mul(y)) }
  }

  product
}

// Returns how many rolls of these dice give each total, by adding one die at a time.
pub fn roll_counts(dice: [List<Int>]) -> Map<Int, Nat> {
  var counts = Map.of_pairs([(0, Nat.from_u64(1))])
  for faces in dice {
    var next = Map<Int, Nat>()
    for total, count in counts {
      for face in faces {
        next[total + face] = (next.get(total + face) else Nat.zero()).add(count)
      }
    }

    counts = next
  }

  counts
}
