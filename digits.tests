import big { Nat }
import ./long/samples { Pattern, sample }

test "the largest number of each size, in the table and past it" {
  for size in 0..=2 * decimal.max_limbs + 2 {
    limbs = sample(size, :all_ones, 0)
    expect text(Natural.from_limbs(limbs)) == Nat.from_limbs(limbs).decimal()
  }
}

type Limbs = Int where 0 <= it <= 600

test "text matches the reference" (size: Limbs, pattern: Pattern, seed: u16) {
  limbs = sample(size, pattern, seed)
  expect text(Natural.from_limbs(limbs)) == Nat.from_limbs(limbs).decimal()
}

fn reads_back(digits: Str) -> Bool {
  number = Nat.parse_decimal(digits, digits.size) else panic("not a number")
  text(Natural { limbs: number.limbs }) == digits
}

test "powers of ten, and the numbers just under them" {
  for zeros in List.filled_by(100, k => k + 1) + [1233, 1234, 1400, 19 * 128, 19 * 256, 19 * 1024] {
    expect reads_back("1" + "0".repeat(zeros)) and reads_back("9".repeat(zeros))
  }
}

type Length = Int where 0 <= it <= 3000
type Runs = List<Length> where it.size <= 4

test "runs of zeros are kept, wherever a number is cut" (runs: Runs) {
  expect reads_back("7" + runs.map(zeros => "0".repeat(zeros)).join("91"))
}
