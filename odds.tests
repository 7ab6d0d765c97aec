import big { Nat }
import ./plain { as_reference, convolution }

// The number of rolls of 200d7 + 50d13, which is the designer's pool in SPEC.md.
fn designers_rolls() -> Nat { Nat.from_u64(7).pow(200).mul(Nat.from_u64(13).pow(50)) }

fn totals_of(text: Str) -> Distribution { parse(text).distribution() }

fn summary(text: Str) -> Text {
  totals = totals_of(text)
  counts = totals.counts.map(count => "{count}").join(" ")
  "{totals.lowest} to {totals.highest()}: {counts} of {totals.rolls()}"
}

fn chance_of_bands(text: Str, ends: [(Int, Int)]) -> Chance {
  totals_of(text).in_bands(ends.map(((first, last)) => Band { first, last }))
}

fn banded(text: Str, ends: [(Int, Int)]) -> Text { "{chance_of_bands(text, ends)}" }

fn is_less_likely(worse: Chance, better: Chance) -> Bool {
  worse.compare(better) == :less_likely and better.compare(worse) == :more_likely
}

fn refusal(text: Str) -> Text {
  _ = parse(text).distribution(max_bytes: 1000) catch e { return "{e}" }
  "accepted"
}

// Examples

test "the example in the README" {
  totals = parse("2d6").distribution()
  expect "{totals.above(7)} {totals.in_bands([Band { first: 6, last: 8 }])}" == "15/36 16/36"

  var designers_pool = Pool()
  designers_pool.add(200, Die.numbered(7))
  designers_pool.add(50, Die.numbered(13))
  expect designers_pool.distribution().above(1200).to_float().to_fixed(4) == "0.0962"
}

test "a pool with a custom die and a penalty" {
  totals = parse("2d6 + d\{0,0,1} - 1").distribution()
  expect "{totals.at_least(10)}" == "12/108"
}

test "a combat table" {
  totals = parse("2d6").distribution()
  exchange = totals.in_bands([Band { first: 6, last: 8 }])
  no_effect = totals.in_bands([Band { first: 2, last: 3 }, Band { first: 11, last: 12 }])
  expect "{exchange} {no_effect}" == "16/36 6/36"
}

// Counting a pool

test "the designer's pool matches convolution, and adds up to 7^200 * 13^50" {
  set_time_limit(120s)

  var expected: List<Nat> = [Nat.from_u64(1)]
  for _ in 0..200 {
    expected = convolution(expected, List.filled(7, Nat.from_u64(1)))
  }

  for _ in 0..50 {
    expected = convolution(expected, List.filled(13, Nat.from_u64(1)))
  }

  totals = totals_of("200d7 + 50d13")
  expect (totals.lowest, totals.highest()) == (250, 2050)
  expect as_reference(totals.counts) == expected
  expect totals.rolls().limbs == designers_rolls().limbs

  // The pool is symmetric about 1150, and only one roll makes the highest total.
  expect totals.above(1150) == totals.under(1150)
  expect totals.above(2049).ways == Natural(1) and totals.above(2050).ways.is_zero()
}

test "a pool with every kind of term" {
  text = "3d\{-1,0,2}dh1 - 2d4kl1 + d3 - 2"
  expect summary(text) == "-7 to 4: 7 37 103 205 270 256 184 113 66 36 12 7 of 1296"
  expect banded(text, [(-9, -5), (-6, -4), (3, 9)]) == "371/1296"
}

test "dice with very many listed faces, beside a term that drops a die" {
  faces = List.filled_by(201, face => "{face}").join(",")
  totals = totals_of("2d\{{faces}} + 4d6kh3")
  expect (totals.lowest, totals.highest()) == (3, 418)
  expect "{totals.exactly(4)} {totals.above(212)}" == "6/52359696 26114505/52359696"
}

test "adding to a pool doesn't change the counts that it gave before" {
  var pool = parse("2d6")
  before = pool.distribution()
  pool.add_chosen(2, Die.numbered(6), :keep_highest(1))
  after = pool.distribution()
  expect "{before.above(9)} {after.above(9)}" == "6/36 975/1296"
}

// Keeping and dropping dice

test summary {
  "4d6kh3"           => "3 to 18: 1 4 10 21 38 62 91 122 148 167 172 160 131 94 54 21 of 1296"
  "3d\{-1,0,0,2}kl2" => "-2 to 4: 10 24 20 3 6 0 1 of 64"
  "10 - 2d6kh1"      => "4 to 9: 11 9 7 5 3 1 of 36"
  "3d6kh0"           => "0 to 0: 216 of 216"
  "3d6dl4"           => "0 to 0: 216 of 216"
  "0d6kh1"           => "0 to 0: 1 of 1"
}

test "the best three of four, however it's described" {
  var pool = Pool()
  pool.add_chosen(4, Die.numbered(6), each(Choice.keep_highest(3), Choice.drop_lowest(1)))
  expect pool.distribution() == totals_of(each("4d6kh3", "4d6dl1", "4D6 DL"))
}

test "the better and the worse of two" {
  expect "{totals_of("2d20kh").at_least(11)}" == "300/400"
  expect "{totals_of(each("2d20kl1", "2d20dh1")).at_least(11)}" == "100/400"
}

test "a minus sign after an ending starts another term" {
  totals = totals_of("2d20kh-1")
  expect (totals.lowest, totals.highest()) == (0, 19) and "{totals.exactly(19)}" == "39/400"
}

test "one side's best die against the other's" {
  totals = totals_of("3d6kh1 - 2d6kh1")
  expect "{totals.above(0)} {totals.exactly(0)}" == "3667/7776 1926/7776"
}

test "each term chooses among its own dice" {
  (apart, together) = (totals_of("2d6kh1 + 2d6kh1").exactly(12), totals_of("4d6kh2").exactly(12))
  expect "{apart} {together}" == "121/1296 171/1296" and is_less_likely(apart, together)
}

test "keeping every die is the plain roll" {
  expect totals_of(each("3d6kh5", "3d6dl0")) == totals_of("3d6")
}

test "the designer's pool, with dice dropped" {
  set_time_limit(120s)

  totals = totals_of("200d7kh100 + 50d13dl10")
  expect (totals.lowest, totals.highest()) == (140, 1220)
  expect totals.rolls().limbs == designers_rolls().limbs
  expect totals.exactly(141).ways == Natural(250)

  (chance, digits) = (totals.above(900), "{totals.above(900).ways}")
  expect chance.to_float().to_fixed(6) == "0.523154"
  expect digits.size == 225 and digits.ends_with("525286158795")
}

// Comparing chances

test "chances with different forms can be as likely" {
  (seven, one) = (totals_of("2d6").exactly(7), totals_of("d6").exactly(1))
  expect seven.compare(one) == :as_likely
  expect "{seven} {one}" == "6/36 1/6" and seven != one
  expect totals_of("2d6").above(12).compare(totals_of("d6").above(6)) == :as_likely
  expect Die.numbered(3) != Die.custom([1, 2, 3])
}

test "the worse of two chances is less likely, and the better is more" {
  expect is_less_likely(totals_of("2d6").above(7), totals_of("d6").above(3))
}

test "near certainties are told apart, though their floats are all 1" {
  set_time_limit(120s)

  (near, nearer) = (totals_of("200d7").above(200), totals_of("201d7").above(201))
  certain = totals_of("d6").at_least(1)
  expect is_less_likely(near, nearer) and is_less_likely(nearer, certain)
  expect [near, nearer, certain].all(chance => chance.to_float() == 1.0)
}

test "a chance whose float is 0 is still more likely than an impossible one" {
  set_time_limit(120s)

  totals = totals_of("400d7")
  (tiny, impossible) = (totals.exactly(400), totals.above(2800))
  expect tiny.ways == Natural(1) and tiny.to_float() == 0.0
  expect impossible.ways.is_zero() and is_less_likely(impossible, tiny)
}

// Bands of totals

test "one band of totals" {
  expect banded("2d6", [(6, 8)]) == "16/36" and banded("2d6", [(7, 7)]) == "6/36"
  expect chance_of_bands("2d6", [(7, 7)]) == totals_of("2d6").exactly(7)
}

test "two bands in either order, beside another pool's chance" {
  chance = chance_of_bands("2d6", each([(2, 3), (11, 12)], [(11, 12), (2, 3)]))
  expect "{chance}" == "6/36" and chance.compare(totals_of("d6").exactly(1)) == :as_likely
}

test "bands that run past the pool's range, or hold none of it" {
  expect banded("2d6", [(-5, 4)]) == "6/36"
  expect banded("2d6", [(Int.min_value(), Int.max_value())]) == "36/36"
  expect banded("2d6", [each((13, 20), (9, 5), (Int.max_value(), Int.min_value()))]) == "0/36"
  expect banded("2d6", []) == "0/36"
}

test "bands on pools with dropped dice or custom faces" {
  expect banded("4d6kh3", [(17, 18), (3, 5), (6, 7)]) == "149/1296"
  expect banded("2d\{0,10} - 3", [(-3, 6), (8, 16)]) == "1/4"
}

test "overlapping bands don't count a roll twice" {
  expect banded("2d6", [(2, 8), (6, 12)]) == "36/36"
  expect banded("2d6", [(6, 8), (7, 9)]) == "20/36"
  expect banded("2d6", [(7, 7), (6, 8), (7, 7)]) == "16/36"
}

test "bands on the designer's pool" {
  set_time_limit(120s)

  totals = totals_of("200d7 + 50d13")
  chance = totals.in_bands([Band { first: 1000, last: 1100 }, Band { first: 1200, last: 1300 }])
  digits = "{chance.ways}"
  expect chance.to_float().to_fixed(6) == "0.201293"
  expect digits.size == 225 and digits.ends_with("547982140626")

  evens = List.filled_by(901, k => Band { first: 250 + 2 * k, last: 250 + 2 * k })
  ways = Nat { limbs: totals.in_bands(evens).ways.limbs }
  expect ways.add(ways) == designers_rolls().add(Nat.from_u64(1))
}

// What a refusal says

test refusal {
  "2d6"                      => "accepted"
  "2d6 + 3d"                 => "expected one or more sides, or faces in braces at byte 8"
  "9223372036854775807 + 1"  => "the pool could roll a total that doesn't fit in 64 bits"
  "72057594037927936d1 + d1" => "the pool has over 2^56 dice of one kind"
  "200d7"                    => "the pool's counts could take more than max_bytes, which is 1000"
  "21d2dl"                   => "choosing the dice is too much work for max_bytes, which is 1000"
  "4d6k3"                    => "expected h or l at byte 4"
}

test "a refusal says that it's about the number of rolls" {
  expect "{TooLarge.rolls(127)}"
    == "the pool's number of rolls could take more than max_bytes, which is 127"
}

// The limits on totals and on dice

test "totals have to fit after each term, even if a later one brings them back" {
  expect parse("9223372036854775807 + 1 - 1") fails TooLarge.total
  expect summary("9223372036854775807 - 1 + 1")
    == "9223372036854775807 to 9223372036854775807: 1 of 1"
}

test "the least Int can be rolled, but can't be written as one number" {
  expect refusal("-9223372036854775808") == "expected a smaller number at byte 1"
  expect summary("-9223372036854775807 - 1")
    == "-9223372036854775808 to -9223372036854775808: 1 of 1"
}

test "only the kept totals have to fit, in an Int and in the limit" {
  dice = "2d\{9223372036854775806,9223372036854775807}"
  expect "{totals_of("{dice}kh1").exactly(Int.max_value())}" == "3/4"
  expect parse("{dice}kh2") fails TooLarge.total
  expect parse("300d\{0,1000000}kh150").distribution() fails TooLarge.counts(268_435_456)
}

test "a term's dice count toward the 2^56 of their kind only if it keeps them all" {
  expect parse("72057594037927936d1 + 3d1kh3") fails TooLarge.dice
  expect summary("72057594037927936d1 + 3d1kh2") == "72057594037927938 to 72057594037927938: 1 of 1"
}

// The limits on counts and on work

test "with no limit given, a slip of the finger is refused" {
  for text in ["d8000000000000", "200d70000 + 50d13", "300d\{0,1000000}"] {
    expect parse(text).distribution() fails TooLarge.counts(268_435_456)
  }
}

// probes/loads.stet has the pools that just fit, which are too large to count here.
test "a pool that's just over its limit is refused" {
  expect parse(each("d8388609", "454d1001")).distribution() fails TooLarge.counts(268_435_456)
  expect parse("500d1001").distribution(max_bytes: 328_000_655) fails TooLarge.counts(328_000_655)
}

test "the README's pools that are too much work" {
  text = each("300d113dl1", "300d\{0,3003}dl1", "300d1001kh150")
  expect parse(text).distribution() fails TooLarge.work(268_435_456)
  expect parse("300d113dl1").distribution(max_bytes: 270_356_696) fails TooLarge.work(270_356_696)
}

test "a limit of 0 refuses even the smallest die" {
  expect parse("d1").distribution(max_bytes: 0) fails TooLarge.counts(0)
  expect parse("d1").rolls(max_bytes: 0) fails TooLarge.rolls(0)
}

// The limit on a number of rolls

test "with no limit given, a huge pool refuses to give its number of rolls" {
  pool = parse(each("99999999999d6", "99999999999d6kh1", "72057594037927936d6"))
  expect pool.rolls() fails TooLarge.rolls(268_435_456)
}

// probes/loads.stet has the numbers of rolls that just fit.
test "a number of rolls that's just over its limit is refused" {
  pool = parse(each("2147483456d2", "2147483454d2 + d3"))
  expect pool.rolls() fails TooLarge.rolls(268_435_456)
}

test "the designer's rolls need 128 bytes, whatever is dropped" {
  pool = parse(each("200d7 + 50d13", "200d7kh100 + 50d13dl10"))
  rolls = pool.rolls(max_bytes: 128)
  expect rolls.limbs == designers_rolls().limbs
  expect "{rolls}".size == 225 and "{rolls}".ends_with("523379614249")
  expect pool.rolls(max_bytes: 127) fails TooLarge.rolls(127)
}

test "a pool that's too large to count may still give its rolls" {
  (wide, hard) = (parse("300d\{0,1000000}"), parse("300d113dl1"))
  expect wide.distribution() fails TooLarge.counts(268_435_456)
  expect hard.distribution() fails TooLarge.work(268_435_456)
  expect wide.rolls().limbs == Nat.from_u64(2).pow(300).limbs
  expect hard.rolls().limbs == Nat.from_u64(113).pow(300).limbs
  expect "{hard.rolls()}".size == 616 and "{hard.rolls()}".ends_with("792091592001")
}

test "the least and the most that a limit on rolls can be" {
  expect parse("72057594037927936d1").rolls() == Natural(1)
  expect Pool().rolls(max_bytes: 32) == Natural(1)
  expect Pool().rolls(max_bytes: 31) fails TooLarge.rolls(31)
  expect parse("72057594037927936d6").rolls(max_bytes: 1 << 56) fails TooLarge.rolls(
    281_474_976_710_656
  )
}
