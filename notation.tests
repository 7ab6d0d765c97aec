import sim
import ./plain { by_total, kept_counts }

test "each kind of term" {
  var expected = Pool()
  expected.add(20, Die.numbered(7))
  expected.add(1, Die.numbered(13))
  expected.add(2, Die.from_range(-4, -1))
  expected.add(3, Die.custom([1, 0, -2]))
  expected.add(1, Die.custom([-5]))
  expect parse("20d7 + D13-2d4 - 3d\{-1, 0, +2} - 5").distribution() == expected.distribution()
}

test "a sign may come first, and spaces anywhere but in a number" {
  pool = parse(" - 2 d 6\t+ 0d9 ")
  expect (pool.lowest, pool.highest) == (-12, -2)
}

test "a mistake is named, with its place" {
  (text, offset, expected) = each(
    ("", 0, Expected.term),
    ("2d6 +", 5, Expected.term),
    ("2d6 + -1", 6, Expected.term),
    ("2d", 2, Expected.sides),
    ("2d0", 2, Expected.sides),
    ("2d-6", 2, Expected.sides),
    ("d\{}", 2, Expected.face),
    ("d\{1,}", 4, Expected.face),
    ("d\{1 2}", 4, Expected.separator),
    ("d\{1", 3, Expected.separator),
    ("2d6 3", 4, Expected.operator),
    ("1.5d6", 1, Expected.operator),
    ("2d6×2", 3, Expected.operator),
    ("d9223372036854775808", 1, Expected.smaller),
    ("1+9223372036854775807d1", 2, Expected.smaller),
    ("4d6kh3kl1", 6, Expected.operator),
    ("4d6kh dl", 6, Expected.operator),
    ("4d6kh1 2", 7, Expected.operator),
    ("5kh1", 1, Expected.operator),
    ("5dl1", 2, Expected.sides),
    ("4d6k3", 4, Expected.high_or_low),
    ("4d6 d6", 5, Expected.high_or_low),
    ("d\{1}k", 5, Expected.high_or_low),
    ("4d6kh9223372036854775808", 5, Expected.smaller),
  )

  expect parse(text) fails BadNotation(problem) and problem == BadNotation { offset, expected }
}

test "totals past an Int are refused" { expect parse("2d9223372036854775807") fails TooLarge.total }

test "any run of symbols is either refused or counted" (length: u8) {
  symbols = [
    "d",
    "d",
    "+",
    "-",
    "\{",
    "}",
    ",",
    " ",
    "0",
    "1",
    "3",
    "9223372036854775807",
    "k",
    "h",
    "l",
    "kh",
    "dl",
  ]
  var text = sim.one_of(["", "d", "2d\{", "d3+", "3d3"]) + ""
  for _ in 0..length % 8 { text.add(sim.one_of(symbols)) }

  totals = parse(text).distribution(max_bytes: 10_000) catch _ { return }
  expect totals.at_least(totals.lowest).ways == totals.rolls()
}

type Face = Int where -20 <= it <= 20
type Faces = List<Face> where 1 <= it.size <= 4
type Count = Int where 0 <= it <= 12
type Term = bonus(u32) | numbered(Count?, Count) | custom(Count?, Faces)
type Terms = List<(Bool, Term)> where 1 <= it.size <= 3

fn count_and_d(count: Count?) -> Text {
  (count.map(number => "{number}") else "") + sim.one_of(["d", "D", " d "])
}

test "any pool that's written out is read back" (terms: Terms) {
  var text = "", expected = Pool()
  for (is_taken_away, term) in terms {
    (written, count, faces) = match term {
      :bonus(number) => ("{number}", 1, [Int(number)].list())
      :numbered(dice, extra) =>
        ("{count_and_d(dice)}{extra + 1}", Int(dice else 1), List.filled_by(extra + 1, k => k + 1))
      :custom(dice, listed) => {
        numbers = listed.map(face => "{face}").join(sim.one_of([",", " , "]))
        ("{count_and_d(dice)}\{{numbers}}", Int(dice else 1), listed.map(face => Int(face)))
      }
    }

    text.add(if is_taken_away { "-" } else if text.is_empty() { "" } else { "+" })
    text.add(sim.one_of(["", " "]) + written + sim.one_of(["", "\n"]))
    expected.add(count, Die.custom(faces.map(face => if is_taken_away { -face } else { face })))
  }

  expect parse(text).distribution() == expected.distribution()
}

test "an ending takes capitals, spaces and any number, but no sign" {
  (text, same) = each(
    ("4D6 DL", "4d6dl1"),
    ("4 d 6 K\tl 02", "4d6kl2"),
    ("2d6kh-1", "2d6kh1 - 1"),
    ("2d6kh+2", "2d6kh1 + 2"),
    ("3d6kl9223372036854775807", "3d6"),
    ("3d6dh9223372036854775807", "3d6kh0"),
  )

  expect parse(text).distribution() == parse(same).distribution()
}

type Few = Int where 0 <= it <= 4

test "dice are chosen before their sum is taken away" (drawn: Faces?, count: Few, amount: Few) {
  faces = drawn.map(listed => listed.map(face => Int(face))) else [1, 2, 3].list()
  die = if drawn is none { "3" } else { "\{{faces.map(face => "{face}").join(",")}}" }
  for (ending, from, to) in [
    ("kh", count - amount, Int(count)),
    ("kl", 0, Int(amount)),
    ("dh", 0, count - amount),
    ("dl", Int(amount), Int(count)),
  ] {
    expected = kept_counts(faces, count, place => from <= place < to)
    added = parse("{count}d{die}{ending}{amount}").distribution()
    expect by_total(added.lowest, added.counts) == expected

    taken = parse("-{count}d{die}{ending}{amount}").distribution()
    expect by_total(-taken.highest(), taken.counts.reversed()) == expected
  }
}
