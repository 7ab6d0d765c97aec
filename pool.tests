import big { Nat }
import sim
import ./plain { by_total, kept_counts, roll_counts }

fn pool_of(groups: [(Size, Die)]) -> Pool {
  var pool = Pool()
  for (count, die) in groups { pool.add(count, die) }
  pool
}

fn pool_keeping(count: Size, die: Die, kept: Size) -> Pool {
  var pool = Pool()
  pool.add_chosen(count, die, :keep_highest(kept))
  pool
}

// Building a pool

test "an empty pool rolls 0, and adding no dice leaves it empty" {
  totals = pool_of([(0, Die.from_range(Int.min_value(), Int.max_value()))]).distribution()
  expect "{totals.exactly(0)} {totals.above(0)}" == "1/1 0/1"
}

test "identical dice are counted together, however they were added" {
  pool = pool_of([(2, Die.custom([0, 1])), (1, Die.numbered(7)), (3, Die.custom([1, 0]))])
  expect pool.dice.values() == [5, 1]
}

test "a term that keeps all its dice is the plain term" {
  choice = each<Choice>(
    :keep_highest(300),
    :keep_lowest(Int.max_value()),
    :drop_highest(0),
    :drop_lowest(0),
  )

  var pool = pool_of([(2, Die.numbered(1001))])
  pool.add_chosen(300, Die.numbered(1001), choice)
  expect pool == pool_of([(302, Die.numbered(1001))])
}

test "a die that would take the pool past an Int is refused, and changes nothing" {
  var pool = pool_of([(1, Die.custom([Int.max_value() - 1, Int.max_value()]))])
  expect pool.add(1, Die.custom([0, 1])) fails :total
  expect pool.add(3, Die.custom([Int.min_value()])) fails :total
  expect "{pool.distribution().exactly(Int.max_value())}" == "1/2"
}

test "only the kept dice have to fit in an Int, and a refusal changes nothing" {
  (die, extreme, choice) = each<(Die, Int, Choice)>(
    (Die.from_range(Int.max_value() - 1, Int.max_value()), Int.max_value(), :keep_highest(1)),
    (Die.from_range(Int.min_value(), Int.min_value() + 1), Int.min_value(), :keep_lowest(1)),
  )

  var pool = Pool()
  expect pool.add_chosen(3, die, :drop_lowest(1)) fails :total
  expect pool == Pool()

  pool.add_chosen(3, die, choice)
  expect "{pool.distribution().exactly(extreme)}" == "7/8"
}

test "any number of one-sided dice, up to what can be counted" {
  var pool = pool_of([(1 << 56, Die.numbered(1))])
  expect pool.add(1, Die.numbered(1)) fails :dice
  expect "{pool.distribution().exactly(1 << 56)}" == "1/1"
}

// Its counts

test "two six-sided dice" {
  totals = pool_of([(2, Die.numbered(6))]).distribution()
  expect (totals.lowest, totals.highest()) == (2, 12)
  expect totals.counts.map(count => "{count}").join(" ") == "1 2 3 4 5 6 5 4 3 2 1"
  expect "{totals.above(7)}" == "15/36"
}

type Face = Int where -6 <= it <= 6
type Faces = List<Face> where 1 <= it.size <= 7
type Count = Int where 0 <= it <= 14
type AnyDie = numbered(Count) | custom(Faces)
type Groups = List<(Count, AnyDie)> where it.size <= 4

test "counts match adding one die at a time, and add up to the product of the sides" (
  groups: Groups,
) {
  var pool = Pool(), dice = List<List<Int>>(), rolls = Nat.from_u64(1)
  for (count, kind) in groups {
    (die, faces) = match kind {
      :numbered(extra) => (Die.numbered(extra + 1), List.filled_by(extra + 1, i => i + 1))
      :custom(listed) => (Die.custom(listed.map(face => Int(face))), listed.map(face => Int(face)))
    }

    pool.add(count, die)
    dice.grow_by(count, faces)
    rolls = rolls.mul(Nat.from_u64(u64(faces.size)).pow(count))
  }

  totals = pool.distribution()
  found = by_total(totals.lowest, totals.counts)
  var sum = Nat.zero()
  for _, count in found { sum = sum.add(count) }

  expect found == roll_counts(dice)
  expect sum == rolls and totals.rolls().limbs == rolls.limbs
  expect found.keys().min() == pool.lowest and found.keys().max() == pool.highest
  expect totals.highest() == pool.highest
}

type Few = Int where 0 <= it <= 4
type FewFaces = List<Face> where 1 <= it.size <= 3
type Ending = plain | kh | kl | dh | dl
type Terms = List<(Few, FewFaces?, Ending, Few)> where it.size <= 4

// Half of the terms have the same numbered die, and each still has to choose among its own.
test "a mix of terms matches listing each one's rolls" (terms: Terms) {
  var pool = Pool(), expected = Map.of_pairs([(0, Nat.from_u64(1))])
  for (count, listed, ending, amount) in terms {
    faces = listed.map(drawn => drawn.map(face => Int(face))) else [1, 2, 3].list()
    die = if listed is none { Die.numbered(3) } else { Die.custom(faces) }
    match ending {
      :plain => pool.add(count, die)
      :kh => pool.add_chosen(count, die, :keep_highest(amount))
      :kl => pool.add_chosen(count, die, :keep_lowest(amount))
      :dh => pool.add_chosen(count, die, :drop_highest(amount))
      :dl => pool.add_chosen(count, die, :drop_lowest(amount))
    }

    expected = plain.summed(expected, kept_counts(faces, count, place => match ending {
      :plain => true
      :kh => place >= count - amount
      :kl => place < amount
      :dh => place < count - amount
      :dl => place >= amount
    }))
  }

  totals = pool.distribution()
  expect by_total(totals.lowest, totals.counts) == expected
  expect expected.keys().min() == pool.lowest and expected.keys().max() == pool.highest
  expect totals.highest() == pool.highest
}

// The limit on its counts

test "the caller can set a lower limit" {
  pool = pool_of([(2, Die.numbered(6))])
  expect pool.distribution(max_bytes: 11 * 32).counts.size == 11
  expect pool.distribution(max_bytes: 11 * 32 - 1) fails :counts(351)
}

test "the size of the counts goes by the kept totals, and the rolls of all the dice" {
  var pool = Pool()
  pool.add_chosen(64, Die.numbered(6), :keep_highest(2))
  expect pool.distribution(max_bytes: 11 * 56).counts.size == 11
  expect pool.distribution(max_bytes: 11 * 56 - 1) fails :counts(615)

  pool.add_chosen(1 << 56, Die.numbered(2), :keep_highest(0))
  expect pool.distribution() fails :counts(268_435_456)
}

test "a pool that no machine could hold is refused, whatever the limit" {
  (count, die) = each(
    (1, Die.from_range(Int.min_value(), Int.max_value())),
    (1, Die.custom([0, 1 << 60])),
    (1 << 40, Die.numbered(2)),
    (1 << 56, Die.custom([0, 0])),
  )

  pool = pool_of([(count, die)])
  expect pool.distribution() fails :counts(268_435_456)
  expect pool.distribution(max_bytes: 1 << 56) fails :counts(281_474_976_710_656)  // That's 2^48.
}

type FewHundred = Int where 100 <= it <= 900
type FarApart = Int where 100_000 <= it <= 1 << 50

// Each has over ten million totals, so its counts would take over 256 MiB even if they were short.
test "a few hundred dice with far-apart faces are refused at no cost" (
  count: FewHundred,
  span: FarApart,
) {
  pool = pool_of([(count, each(Die.from_range(0, span), Die.custom([0, span])))])
  expect pool.distribution() fails :counts(268_435_456)
  expect sim.bytes_allocated(() => {
    _ = pool.distribution() catch _ {}
  }) == 0
}

// The limit on the work of choosing

test "a higher limit admits more work, and each term's work adds to the rest" {
  // It has 21 totals of 32 bytes, 20 kept dice and 10 passes, which is 128 * 1050.
  var pool = pool_keeping(21, Die.numbered(2), 20)
  expect pool.distribution(max_bytes: 1050).counts.size == 21
  expect pool.distribution(max_bytes: 1049) fails :work(1049)
  expect pool.distribution(max_bytes: 671) fails :counts(671)

  pool.add_chosen(21, Die.numbered(2), :drop_highest(1))
  expect pool.distribution(max_bytes: 2100).counts.size == 41
  expect pool.distribution(max_bytes: 2099) fails :work(2099)
}

test "a custom die's work goes by the faces above each of its numbers" {
  // It has 65 totals of 40 bytes, 32 kept dice and 2 + 2 * (5 + 4) / 5 passes, which is 128 * 3250.
  pool = pool_keeping(33, Die.custom([0, 0, 1, 2, 2, 2, 2]), 32)
  expect pool.distribution(max_bytes: 3250).counts.size == 65
  expect pool.distribution(max_bytes: 3249) fails :work(3249)
}

test "when the lowest dice are kept, the work goes by the faces below" {
  var pool = Pool()
  pool.add_chosen(33, Die.custom([0, 0, 0, 0, 1, 2, 2]), :drop_highest(1))
  expect pool.distribution(max_bytes: 3250).counts.size == 65
  expect pool.distribution(max_bytes: 3249) fails :work(3249)

  // Its one high face has 126 below it. Counted from the other end, it would seem little work.
  pool.add_chosen(305, Die.custom(List.filled(126, 0) + [181]), :drop_highest(14))
  expect pool.distribution() fails :work(268_435_456)
}

test "too much work is refused at no cost" {
  (pool, limit) = each<(Pool, Size)>(
    (pool_keeping(300, Die.numbered(1001), 299), 256 << 20),
    (pool_keeping(40_000, Die.numbered(2), 39_999), 256 << 20),
    (pool_keeping(1 << 25, Die.numbered(2), 1 << 24), 1 << 48),
  )

  expect pool.distribution(limit) fails :work(named) and named == limit
  expect sim.bytes_allocated(() => {
    _ = pool.distribution(limit) catch _ {}
  }) == 0
}

test "a term with one total is no work" {
  var pool = pool_keeping(1 << 56, Die.numbered(1), 1 << 55)
  pool.add_chosen(1, Die.numbered(Int.max_value()), :keep_lowest(0))
  expect pool.distribution(max_bytes: 32).counts == [Natural(u64(Int.max_value()))]
}

// These are too large to count here, so test/kept_dice.py does that.
test "the default limit admits the largest terms that it has to, whatever they keep" {
  die = each(Die.numbered(101), Die.custom(List.filled_by(20, k => if k < 19 { k } else { 20 })))
  for kept in 0..=300 {
    pool = pool_keeping(300, die, kept)
    expect pool.counts_fit_in(256 << 20) and pool.work_fits_in(256 << 20)
  }
}

// Its number of rolls

type Sides = Int where 1 <= it <= 9
type SmallLimit = Int where 0 <= it <= 600
type PlainKinds = List<(Count, Sides)> where it.size <= 3
type Rolled = few(Count) | any_number(Size)
type DroppedKinds = List<(Rolled, u64)> where it.size <= 3

// Only dice that are all dropped can be any number, with up to 2^64 sides.
test "any pool's rolls are exact and within the limit, or are refused at no cost" (
  plain_kinds: PlainKinds,
  dropped_kinds: DroppedKinds,
  limit: SmallLimit,
) {
  var pool = Pool(), dice = List<(Size, Nat)>()
  for (count, sides) in plain_kinds {
    pool.add(count, Die.numbered(sides))
    dice.push((count, Nat.from_u64(u64(sides))))
  }

  for (rolled, span) in dropped_kinds {
    count: Size = match rolled {
      :few(few) => few
      :any_number(number) => number
    }

    die = Die.from_range(Int.min_value(), Int(i128(Int.min_value()) + span))
    pool.add_chosen(count, die, :keep_highest(0))
    dice.push((count, Nat.from_u64(span).add(Nat.from_u64(1))))
  }

  bits = dice.sum(((count, sides)) => i128(count) * bits_to_number(sides))
  if 32 + 8 * (bits / 64) > limit {
    expect pool.rolls(limit) fails :rolls(named) and named == limit
    expect pool.distribution(limit) fails :counts(_)
    expect sim.bytes_allocated(() => {
      _ = pool.rolls(limit) catch _ {}
    }) == 0

    return
  }

  var product = Nat.from_u64(1)
  for (count, sides) in dice { product = product.mul(sides.pow(count)) }
  expect pool.rolls(limit).limbs == product.limbs and 24 + 8 * product.limbs.size <= limit
}

fn bits_to_number(sides: Nat) -> Int {
  is_power_of_two = sides == Nat.from_u64(2).pow(sides.bit_length() - 1)
  sides.bit_length() - if is_power_of_two { 1 } else { 0 }
}

// Each product allocates its answer, so bytes are a measure of work that's the same on every run.
test "fixed bonuses don't each take a pass over a long number of rolls" {
  long = [(Size(100_000), Die.custom([0, 0]))].list()
  (alone, with_bonuses) =
    (pool_of(long), pool_of(long + List.filled_by(1000, k => (Size(1), Die.custom([k])))))
  expect with_bonuses.rolls() == alone.rolls()
  expect sim.bytes_allocated(() => { _ = with_bonuses.rolls() }) < 100 * (100_000 / 8)
}

type Place = Int where 0 <= it < 1000

// A balanced product of 1,000 factors has ten levels, and each is about the size of the answer.
test "the work for many kinds of dice follows the size of the answer" (
  sides: Sides,
  count: u8,
  long_one: Place?,
) {
  pool = pool_of(List.filled_by(1000, k => {
    if k == long_one { return (Size(100_000), Die.custom([k, k, k])) }
    (Size(Int(count) + 1), Die.custom(List.filled(sides, k)))
  }))

  var rolls = Natural(0)
  bytes = sim.bytes_allocated(() => { rolls = pool.rolls() })
  expect bytes < 150 * 8 * (1000 + rolls.limbs.size)
}
