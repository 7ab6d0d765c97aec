import ./plain { face_counts }
import ./polynomial { Polynomial }

// Raises each kind's polynomial to its power, and multiplies those.
fn plain_counts(kinds: [Kind]) -> List<Natural> {
  powers = kinds.map(kind => Polynomial.from_counts(face_counts(kind.die)).power(kind.count))
  Polynomial.product(powers).coefficients
}

fn numbered(count: Size, sides: Size) -> Kind { Kind { die: :run(sides), count } }

fn custom(count: Size, faces: List<Size>) -> Kind { Kind { die: :listed(faces), count } }

test "pools of many batches match the plain counts" {
  set_time_limit(120s)

  kinds = each<List<Kind>>(
    [numbered(63, 31), numbered(30, 4)],
    [numbered(47, 9), custom(45, [0, 0, 3, 11, 23]), custom(31, [0, 2, 4])],
    [custom(40, [0, 1, 1, 1, 1, 1, 1, 1, 1, 1, 1, 1, 1, 1, 1, 1, 1, 1, 30])],
    [custom(20_001, [0, 0, 0])],
    [numbered(3, 2001), custom(2, [0, 5000])],
  )

  expect counts_of(kinds) == plain_counts(kinds)
}

test "every size of digit gives the same counts, folded or not" {
  kinds = [numbered(31, 9), custom(23, each<List<Size>>([0, 0, 3, 11], [0, 3, 8, 11]))]
  (steps, bits) = (steps_for(kinds), each(min_digit_bits..=15))
  square = last_square(steps, bits) else panic("this pool is small")
  expect (square.layout.fold is not none) == kinds[1].die.is_symmetric()
  expect steps[steps.size - 1].unpack(square) == plain_counts(kinds)
}

type Small = Int where 0 <= it <= 23
type Count = Int where 1 <= it <= 40
type Faces = List<Small> where it.size <= 8
type AnyDie = run(Small) | listed(Faces) | mirrored(Faces)
type AnyKinds = List<(Count, AnyDie)> where it.size <= 3

test "any pool matches the plain counts" (drawn: AnyKinds) {
  kinds = drawn.map(((count, die)) => match die {
    :run(span) => numbered(count, span + 1)
    :listed(faces) => custom(count, (faces.map(face => Size(face)) + [0]).sorted())
    :mirrored(faces) =>
      custom(count, (faces + [0]).flat_map(face => [Size(face), Size(23 - face)].list()).sorted())
  })

  expect counts_of(kinds) == plain_counts(kinds)
}

test "digits that are too large for a pool are turned down, and not rounded wrongly" {
  set_time_limit(120s)

  steps = steps_for([custom(256, [0, 1, 1, 5, 9, 9, 30, 61]), numbered(256, 31)])
  expect steps[steps.size - 1].best_digit_bits() == 14 and last_square(steps, 15) is none
}

test "a pool of a few gigabytes has digits that it can use" {
  (count, bits) = each((2501, 10), (3601, 9), (10_001, 8))
  step = Step {
    squared_dice: proof_only([]),
    odd_dice: [],
    slots: 100 * count + 1,
    count_bits: Natural(101).power(count).bit_width(),
    is_symmetric: true,
  }

  expect min_digit_bits <= step.best_digit_bits() <= bits
}

// The proof about slots is in terms of `ways_to_roll`, so this checks that it's what they hold.
fn count_of_total(kinds: [Kind], total: Small) -> Natural? {
  require kinds.size == 2, kinds.all(kind => kind.count <= 3 and few_dice.has(kind.die))
  tested claim result is some(count)
    and count.value()
      == ways_to_roll(kinds.flat_map(kind => List.filled(kind.count, kind.die)), total)

  (try counts_of(kinds)).get(total) else Natural(0)
}

const few_dice: List<Factor> = [:run(1), :run(3), :listed([0, 2]), :listed([0, 0, 3])]

test "small pools' counts are the ways to roll each total" {
  kinds = [Kind { die: each(few_dice), count: each(0..=3) }, Kind { die: each(few_dice), count: 2 }]
  for total in 0..=16 { expect count_of_total(kinds, total) is not none }
}
