import big { Nat }
import ./samples { Pattern, sample }

test "every half of a group has the right digits" {
  halves = List.filled_by(10_000, half => u16(half))
  expect digits_of(halves) == halves.map(half => Int(half).zero_pad(4)).join("").bytes
}

test "the largest number of each size, in the table and past it" {
  for size in 0..=max_table_limbs + 2 {
    number = Nat.from_limbs(sample(size, :all_ones, 0))
    expect text(number.limbs) == number.decimal()
  }
}

test "text matches the reference" (size: u8, pattern: Pattern, seed: u16) {
  number = Nat.from_limbs(sample(size / 2, pattern, seed))
  expect text(number.limbs) == number.decimal()
}

test "powers of ten, and the numbers just under them" {
  for zeros in List.filled_by(100, k => k + 1) + [1233, 1234, 1400] {
    expect text(Nat.from_u64(10).pow(zeros).limbs) == "1" + "0".repeat(zeros)
    nines = Nat.parse_decimal("9".repeat(zeros)) else panic("not a number")
    expect text(nines.limbs) == "9".repeat(zeros)
  }
}
