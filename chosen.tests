import big { Nat }
import ./plain { by_total, kept_counts }

fn counts_of(die: Die, rolled: Size, choice: Choice) -> Map<Int, Nat> {
  term = Chosen { die, rolled, choice }
  by_total(term.kept() * die.lowest, term.polynomial().coefficients)
}

fn matches_listing(die: Die, faces: [Int], rolled: Size, amount: Size) -> Bool {
  counts_of(die, rolled, :keep_highest(amount))
      == kept_counts(faces, rolled, place => place >= rolled - amount)
    and counts_of(die, rolled, :keep_lowest(amount))
      == kept_counts(faces, rolled, place => place < amount)
    and counts_of(die, rolled, :drop_highest(amount))
      == kept_counts(faces, rolled, place => place < rolled - amount)
    and counts_of(die, rolled, :drop_lowest(amount))
      == kept_counts(faces, rolled, place => place >= amount)
}

test "each choice of a range's dice matches listing every roll" {
  expect matches_listing(Die.from_range(-2, 1), [-2, -1, 0, 1], each(0..=4), each(0..=5))
}

type Face = Int where -5 <= it <= 5
type Faces = List<Face> where 1 <= it.size <= 4
type Few = Int where 0 <= it <= 4

test "each choice of any custom dice matches listing every roll" (
  drawn: Faces,
  rolled: Few,
  amount: Few,
) {
  faces = drawn.map(face => Int(face))
  expect matches_listing(Die.custom(faces), faces, rolled, amount)
}

test "a term with one total is counted at once, however large its die or its choice" {
  widest = Die.from_range(Int.min_value(), Int.max_value())
  expect counts_of(widest, 2, :drop_lowest(Int.max_value()))
    == Map.of_pairs([(0, Nat { limbs: [0, 0, 1] })])
  expect counts_of(Die.numbered(1), 1 << 56, :keep_highest(1 << 55))
    == Map.of_pairs([(1 << 55, Nat.from_u64(1))])
}
