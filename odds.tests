import big { Nat }
import ./plain { as_reference, convolution }

test "the designer's pool matches convolution, and adds up to 7^200 * 13^50" {
  set_time_limit(120s)

  var expected: List<Nat> = [Nat.from_u64(1)]
  for _ in 0..200 {
    expected = convolution(expected, List.filled(7, Nat.from_u64(1)))
  }

  for _ in 0..50 {
    expected = convolution(expected, List.filled(13, Nat.from_u64(1)))
  }

  totals = parse("200d7 + 50d13").distribution()
  expect (totals.lowest, totals.highest()) == (250, 2050)
  expect as_reference(totals.counts) == expected
  expect totals.rolls().limbs == Nat.from_u64(7).pow(200).mul(Nat.from_u64(13).pow(50)).limbs

  // The pool is symmetric about 1150, and only one roll makes the highest total.
  expect totals.above(1150) == totals.under(1150)
  expect totals.above(2049).ways == Natural(1) and totals.above(2050).ways.is_zero()
}

test "the examples in the README" {
  var designers_pool = Pool()
  designers_pool.add(200, Die.numbered(7))
  designers_pool.add(50, Die.numbered(13))
  expect designers_pool.distribution().above(1200).to_float().to_fixed(4) == "0.0962"

  totals = parse("2d6 + d\{0,0,1} - 1").distribution()
  expect "{totals.at_least(10)}" == "12/108"
}

fn refusal(text: Str) -> Text {
  _ = parse(text).distribution(max_bytes: 1000) catch e { return "{e}" }
  "accepted"
}

test refusal {
  "2d6"                      => "accepted"
  "2d6 + 3d"                 => "expected one or more sides, or faces in braces at byte 8"
  "9223372036854775807 + 1"  => "the pool could roll a total that doesn't fit in 64 bits"
  "72057594037927936d1 + d1" => "the pool has over 2^56 dice of one kind"
  "200d7"                    => "the pool's counts could take more than max_bytes, which is 1000"
}

test "with no limit given, a slip of the finger is refused" {
  for text in ["d8000000000000", "200d70000 + 50d13", "300d\{0,1000000}"] {
    expect parse(text).distribution() fails TooLarge.counts(268_435_456)
  }
}

// bench/growth.stet has the pools that just fit, which are too large to count here.
test "a pool that's just over its limit is refused" {
  expect parse(each("d8388609", "454d1001")).distribution() fails TooLarge.counts(268_435_456)
  expect parse("500d1001").distribution(max_bytes: 328_000_655) fails TooLarge.counts(328_000_655)
}

fn totals_of(text: Str) -> Distribution { parse(text).distribution() }

test "chances with different forms can be as likely" {
  (seven, one) = (totals_of("2d6").exactly(7), totals_of("d6").exactly(1))
  expect seven.compare(one) == :as_likely
  expect "{seven} {one}" == "6/36 1/6" and seven != one
  expect totals_of("2d6").above(12).compare(totals_of("d6").above(6)) == :as_likely
  expect Die.numbered(3) != Die.custom([1, 2, 3])
}

fn is_less_likely(worse: Chance, better: Chance) -> Bool {
  worse.compare(better) == :less_likely and better.compare(worse) == :more_likely
}

test "the worse of two chances is less likely, and the better is more" {
  expect is_less_likely(totals_of("2d6").above(7), totals_of("d6").above(3))
}

test "near certainties are told apart, though their floats are all 1" {
  set_time_limit(120s)

  (near, nearer) = (totals_of("200d7").above(200), totals_of("201d7").above(201))
  certain = totals_of("d6").at_least(1)
  expect is_less_likely(near, nearer) and is_less_likely(nearer, certain)
  expect [near, nearer, certain].all(chance => chance.to_float() == 1.0)
}
