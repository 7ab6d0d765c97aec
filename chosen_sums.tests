import ./plain { all_faces, by_total, face_counts, kept_counts }

fn matches_listing(die: Factor, rolled: Size, kept: Size) -> Bool {
  by_total(0, highest_of(die, rolled, kept).coefficients)
    == kept_counts(all_faces(die), rolled, place => place >= rolled - kept)
}

test "a run of faces matches listing every roll" {
  (sides, rolled) = (each(1..=5), each(1..=5))
  for kept in 1..=rolled { expect matches_listing(:run(sides), rolled, kept) }
}

type Face = Int where 0 <= it <= 9
type Faces = List<Face> where it.size <= 4
type Rolled = Int where 1 <= it <= 4

test "any listed faces match listing every roll" (faces: Faces, rolled: Rolled) {
  die = Factor.listed((faces.map(face => Size(face)) + [0]).sorted())
  for kept in 1..=rolled { expect matches_listing(die, rolled, kept) }
}

// The number of rolls of the first two is 2^64, whose lower limb is zero.
test "keeping every die gives the plain power, when counts take several limbs" {
  (die, rolled) = each<(Factor, Size)>(
    (:run(4), 32),
    (:listed([0, 3]), 64),
    (:run(7), 50),
    (:listed([0, 0, 1, 4, 4, 4, 5]), 50),
  )

  expect highest_of(die, rolled, rolled) == Polynomial.from_counts(face_counts(die)).power(rolled)
}

type Sides = Int where 1 <= it <= 9
type Dice = Int where 1 <= it <= 30

test "a run gives the same counts as its faces do in a list" (sides: Sides, a: Dice, b: Dice) {
  (rolled, kept) = (a + b, a)
  listed = Factor.listed(List.filled_by(sides, face => Size(face)))
  expect highest_of(:run(sides), rolled, kept) == highest_of(listed, rolled, kept)
}

test "a count that nearly fills its slot doesn't carry" {
  // All but one of the 2^64 rolls have a 1 among them.
  counts = highest_of(each(Factor.run(2), Factor.listed([0, 1])), 64, 1)
  expect counts == Polynomial.from_counts([1, u64.max_value()])
}

test "binomials" {
  expect binomials(5, 5).map(ways => "{ways}").join(" ") == "1 5 10 10 5 1"
  expect "{binomials(100, 50)[50]}" == "100891344545564193334812497256"
}
