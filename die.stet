// A die, whose faces are equally likely, and the polynomial that counts them.
import ./factor { Factor }
import ./long/transform
import ./natural { Natural }
import ./polynomial { Point, Polynomial }
import ./proofs/chosen/listing

pub type Sides = Int where it >= 1

// A run of faces isn't written out, so a die of any size can be named, and refused, at no cost.
type Faces = each_once | listed(List<Int>)

pub type Die { pub readonly lowest: Int, pub readonly highest: Int, faces: Faces }
  where lowest <= highest,
    faces is not :listed(list) or list.min() == lowest and list.max() == highest
  claim @faces is not :listed(list) or list.is_sorted()

pub Die is Equal

// Returns an ordinary die, numbered from 1.
pub fn Die.numbered(sides: Sides) -> Die {
  claim result.has_each_once(1, sides)

  Die.from_range(1, sides)
}

// Returns a die with one face for each number from `lowest` to `highest`, both included.
pub fn Die.from_range(lowest: Int, highest: Int) -> Die {
  require lowest <= highest
  claim result.has_each_once(lowest, highest)

  Die { lowest, highest, faces: :each_once }
}

// Returns a die with these faces. They may repeat, skip numbers, be negative and be in any order.
pub fn Die.custom(faces: [Int]) -> Die {
  require not faces.is_empty()
  claim faces.min() == result.lowest and faces.max() == result.highest
  claim every x: Int {
    result.at(x) == faces.sum(face => x.power(face - result.lowest))
  }

  // Once they're sorted, dice with the same faces are equal, and so are squared together.
  sorted = faces.sorted()
  Die { lowest: sorted[0], highest: sorted[sorted.size - 1], faces: :listed(sorted) }
}

// A die that runs through every Int has more sides than an Int can count.
pub fn Die.sides(self) -> i128 {
  claim result == @at(1) by {
    prove every k: Point { Int(1).power(k.value) == 1 } by { power_of_one(k.value) }
  }

  match @faces {
    :each_once => i128(@highest) - @lowest + 1
    :listed(faces) => faces.size
  }
}

// Returns the number of ways that `count` of these dice can fall.
internal fn Die.rolls(self, count: Size) -> Natural {
  claim if transform.multiplies_exactly() { result.value() == Int(@sides()).power(count) }

  Natural.from_limbs([u64.wrap(@sides()), u64(@sides() >> 64)]).power(count)
}

// That number is at most 2 to this power.
internal fn Die.roll_bits(self, count: Size) -> i128 { i128(count) * u64(@sides() - 1).bit_width() }

// Returns a custom die's faces, in order, or none for a run of faces.
internal fn Die.listed_faces(self) -> [Int]? {
  :listed(faces) = @faces else return none
  faces
}

// The die's polynomial at x, for use in claims. It has a term for each face.
pub spec fn Die.at(self, x: Int) -> Int {
  match @faces {
    :each_once => range_list(0, @highest - @lowest + 1).sum(k => x.power(k))
    :listed(faces) => faces.sum(face => x.power(face - @lowest))
  }
}

// Each of the die's faces, counted from its lowest.
pub spec fn Die.offsets(self) -> [Int] {
  claim result.size == @sides() and listing.are_up_to(result, @highest - @lowest)

  match @faces {
    :each_once => range_list(0, @highest - @lowest + 1)
    :listed(faces) => faces.map(face => face - @lowest)
  }
}

pub spec fn Die.has_each_once(self, from: Int, to: Int) -> Bool {
  @lowest == from
    and @highest == to
    and every x: Int { @at(x) == range_list(0, to - from + 1).sum(k => x.power(k)) }
}

// The coefficient of x^k is the number of faces that show lowest + k.
pub fn Die.polynomial(self) -> Polynomial {
  require i128(@highest) - @lowest < Size.max_items()
  claim every x: Int { result.at(x) == @at(x) }

  var counts = List.filled(@highest - @lowest + 1, u64(0))
  match @faces {
    :each_once => counts.fill(1)
    :listed(faces) => for i, face in faces {
      invariant every x: Int {
        polynomial.counts_at(counts, x) == faces[..i].sum(seen => x.power(seen - @lowest))
      }

      count_face(edit counts, face - @lowest)
    }
  }

  Polynomial.from_counts(counts)
}

fn count_face(edit counts: [u64], face: Size) {
  spec before = old counts
  claim every x: Int {
    polynomial.counts_at(counts, x) == polynomial.counts_at(before, x) + x.power(face)
  } by {
    sum_differs_at(
      range_list(0, counts.size),
      face,
      k => counts[k] * x.power(k),
      k => before[k] * x.power(k),
    )
  }

  counts[face] += 1
}

internal fn Die.factor(self) -> Factor {
  require i128(@highest) - @lowest < Size.max_items()
  claim result.is_valid() and every x: Int { result.at(x) == @at(x) }
  claim result.faces() == @offsets() and result.span() == @highest - @lowest

  match @faces {
    :each_once => :run(@highest - @lowest + 1)
    :listed(faces) => :listed(faces.map(face => Size(face - @lowest)))
  }
}

proof fn power_of_one(exponent: Int) { claim Int(1).power(exponent) == 1 }
