// Slow and obvious versions to compare with. They use Stet's own big integers, and none of the
// package's arithmetic.
import big { Nat }
import ./natural { Natural }

pub fn as_reference(numbers: [Natural]) -> List<Nat> {
  numbers.map(number => Nat { limbs: number.limbs })
}

// Multiplies two polynomials term by term.
pub fn convolution(a: [Nat], b: [Nat]) -> List<Nat> {
  if a.is_empty() or b.is_empty() { return [] }

  var product = List.filled(a.size + b.size - 1, Nat.zero())
  for i, x in a {
    for j, y in b { product[i + j] = product[i + j].add(x.mul(y)) }
  }

  product
}
