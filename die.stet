// A die, whose faces are equally likely, and the polynomial that counts them.
import ./packed { Factor }
import ./polynomial { Polynomial }

pub type Sides = Int where it >= 1

// A run of faces isn't written out, so a die of any size can be named, and refused, at no cost.
type Faces = each_once | listed(List<Int>)

pub type Die { pub readonly lowest: Int, pub readonly highest: Int, faces: Faces }
  where lowest <= highest,
    faces is not :listed(list) or list.min() == lowest and list.max() == highest

pub Die is Equal

// Returns an ordinary die, numbered from 1.
pub fn Die.numbered(sides: Sides) -> Die { Die.from_range(1, sides) }

// Returns a die with one face for each number from `lowest` to `highest`, both included.
pub fn Die.from_range(lowest: Int, highest: Int) -> Die {
  require lowest <= highest

  Die { lowest, highest, faces: :each_once }
}

// Returns a die with these faces. They may repeat, skip numbers, be negative and be in any order.
pub fn Die.custom(faces: [Int]) -> Die {
  require not faces.is_empty()

  // Once they're sorted, dice with the same faces are equal, and so are squared together.
  sorted = faces.sorted()
  Die { lowest: sorted[0], highest: sorted[sorted.size - 1], faces: :listed(sorted) }
}

// A die that runs through every Int has more sides than an Int can count.
pub fn Die.sides(self) -> i128 {
  match @faces {
    :each_once => i128(@highest) - @lowest + 1
    :listed(faces) => faces.size
  }
}

// The coefficient of x^k is the number of faces that show lowest + k.
pub fn Die.polynomial(self) -> Polynomial {
  require i128(@highest) - @lowest < Size.max_items()

  var counts = List.filled(@highest - @lowest + 1, u64(0))
  match @faces {
    :each_once => counts.fill(1)
    :listed(faces) => for face in faces { counts[face - @lowest] += 1 }
  }

  Polynomial.from_counts(counts)
}

internal fn Die.factor(self) -> Factor {
  require i128(@highest) - @lowest < Size.max_items()

  match @faces {
    :each_once => :run(@highest - @lowest + 1)
    :listed(faces) => :listed(faces.map(face => Size(face - @lowest)))
  }
}
