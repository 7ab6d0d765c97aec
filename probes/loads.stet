// Makes the public calls on large inputs, for test/loads.py. Each load takes a few seconds at most.
//
//     loads LOAD
//
// With no argument, it lists the loads.
import odds { Band, Die, Natural, Polynomial }

// Each of these would take minutes if its time grew with the square of its size.
type GrowthLoad =
  | arithmetic
  | text
  | zeros
  | terms
  | factors
  | kinds
  | faces
  | questions
  | most_bands
  | nested_bands
  | tiny_chances
  | close_chances
  | dropped_die

// Does the work, and says whether its answer is right.
fn GrowthLoad.run(self) -> Bool {
  match self {
    :arithmetic => {
      number = Natural(3).power(40_000_000)
      next = number.plus(Natural(1))
      number.times(next).minus(number.squared()) == number
    }
    :text => "{Natural(10).power(4_000_000).minus(Natural(1)) else panic("it's over 1")}"
      == "9".repeat(4_000_000)
    :zeros => "{Natural(10).power(4_000_000)}" == "1" + "0".repeat(4_000_000)
    :terms =>
      Die.numbered(1_000_000).polynomial().squared().coefficients[999_999] == Natural(1_000_000)
    :factors => {
      constant = Polynomial([Natural(3).power(1000)])
      Polynomial.product(List.filled(40_000, constant)) == constant.power(40_000)
    }
    :kinds => {
      terms = List.filled_by(100_000, k => "400d\{{k},{k},{k}}")
      odds.parse(terms.join("+")).distribution().counts == [Natural(3).power(40_000_000)]
    }
    :faces => {
      faces = List.filled_by(1_000_000, k => "{-k}")
      odds.parse("2d\{{faces.join(",")}}").distribution().exactly(-9).ways == Natural(10)
    }
    :questions => {
      totals = odds.parse("d1000000").distribution()
      List
        .filled_by(1_000_000, k => totals.at_most(k).ways == Natural(u64(k)))
        .all(is_right => is_right)
    }
    :most_bands => {
      // There's a band for each even total of the widest die, in a scrambled order.
      evens = List.filled_by(1 << 22, k => 2 + 2 * (k * 1_000_003 % (1 << 22)))
      bands = evens.map(total => Band { first: total, last: total })
      "{odds.parse("d8388608").distribution().in_bands(bands)}" == "4194304/8388608"
    }
    :nested_bands => {
      // Each band holds all the earlier ones, and the widest run past both ends of the range.
      totals = odds.parse("453d1001").distribution()
      bands =
        List.filled_by(4_000_000, k => Band { first: 226_953 - k / 17, last: 226_953 + k / 17 })
      totals.in_bands(bands).ways == Natural(1001).power(453)
    }
    :tiny_chances => {
      tiny = odds.parse("2000d7").distribution().exactly(2000)
      tiny.compare(odds.parse("2d6").distribution().above(12)) == :more_likely
        and tiny.compare(odds.parse("1999d7").distribution().exactly(1999)) == :less_likely
    }
    :close_chances => {
      // Beating 0 is 2 in 3 for the first two, and falls short of that by a hair for the last.
      first = odds.parse("30000000d\{0,0,0} + d\{0,1,1}").distribution().above(0)
      second = odds.parse("20000000d\{0,0,0,0,0} + d3").distribution().above(1)
      short = odds.Distribution(0, [second.rolls.plus(Natural(1)), second.rolls.times(Natural(2))])
      first.compare(second) == :as_likely and first.compare(short.above(0)) == :more_likely
    }
    :dropped_die => {
      totals = odds.parse("300d101dl1").distribution()
      (totals.lowest, totals.highest()) == (299, 30_199)
        and totals.exactly(300).ways == Natural(300)
        and totals.exactly(30_199).ways == Natural(30_001)
    }
  }
}

// Each of these tries a limit. It's either the most that the default admits, or needs a higher one.
type LimitLoad =
  | most_sides
  | most_dice
  | raised_limit
  | far_raised_limit
  | most_rolls
  | raised_rolls
  | counted_rolls

fn LimitLoad.run(self) -> Bool {
  match self {
    :most_sides => "{odds.parse("d8388608").distribution().above(8_388_607)}" == "1/8388608"
    :most_dice => {
      totals = odds.parse("453d1001").distribution()
      (totals.lowest, totals.highest()) == (453, 453_453)
    }
    :raised_limit =>
      odds.parse("500d1001").distribution(max_bytes: 328_000_656).exactly(501).ways == Natural(500)
    :far_raised_limit =>
      odds.parse("2501d101").distribution(max_bytes: 1 << 30).exactly(2502).ways == Natural(2501)

    // The two after this have one die too many for the default.
    :most_rolls => {
      rolls = odds.parse("2147483455d2").rolls()
      rolls.limbs.size == 33_554_429 and is_two_to_the(2_147_483_455, rolls)
    }
    :raised_rolls =>
      is_two_to_the(2_147_483_456, odds.parse("2147483456d2").rolls(max_bytes: 268_435_464))
    :counted_rolls => {
      totals = odds.parse("2147483456d2kh0").distribution(max_bytes: 268_435_464)
      (totals.lowest, totals.highest()) == (0, 0)
        and is_two_to_the(2_147_483_456, totals.rolls())
        and is_two_to_the(2_147_483_456, totals.exactly(0).rolls)
    }
  }
}

fn is_two_to_the(exponent: Size, number: Natural) -> Bool {
  number.limbs == List.filled(exponent / 64, u64(0)) + [u64(1) << (exponent % 64)]
}

fn run(name: Str) -> Bool {
  if GrowthLoad.from_name(name) is some(load) { return load.run() }
  (LimitLoad.from_name(name) else panic("there's no such load")).run()
}

fn main() {
  [name] = Env.args() else {
    for load in GrowthLoad.all { Console.print(load.name) }
    for load in LimitLoad.all { Console.print(load.name) }
    return
  }

  if not run("{name}") { panic("the answer is wrong") }
}
