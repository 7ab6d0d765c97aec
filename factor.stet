// A die as a factor of a pool's polynomial: just its faces, counted from the lowest.

// A run is 0 to sides - 1, and a list is sorted.
pub type Factor = run(Size) | listed(List<Size>)

pub spec fn Factor.is_valid(self) -> Bool {
  match self {
    :run(sides) => sides > 0
    :listed(faces) => faces.has(0) and faces.is_sorted()
  }
}

// Each of the faces, in order. Every claim about them goes by this.
pub spec fn Factor.faces(self) -> [Int] {
  match self {
    :run(sides) => range_list(0, sides)
    :listed(faces) => faces.map(face => Int(face))
  }
}

// The die's polynomial at x, which has a term for each face.
pub spec fn Factor.at(self, x: Int) -> Int { @faces().sum(face => x.power(face)) }

// How far the highest face is from the lowest.
pub fn Factor.span(self) -> Size {
  match self {
    :run(sides) => sides - 1
    :listed(faces) => faces[faces.size - 1]
  }
}

pub fn Factor.sides(self) -> Size {
  match self {
    :run(sides) => sides
    :listed(faces) => faces.size
  }
}

// Returns the die whose polynomial is this one's, read backward.
pub fn Factor.mirrored(self) -> Factor {
  :listed(faces) = self else return self
  :listed(faces.reversed().map(face => Size(@span() - face)))
}

pub fn Factor.is_symmetric(self) -> Bool { @mirrored() == self }
