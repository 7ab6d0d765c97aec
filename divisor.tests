import big { Nat }
import ./long/samples { Pattern, sample }

type Squarings = Int where 0 <= it <= 5

test "a division gives back its quotient and remainder" (
  base: u64,
  squarings: Squarings,
  size: u8,
  pattern: Pattern,
) {
  var divisor = Divisor(max(base, 1))
  for _ in 0..squarings { divisor = divisor.squared() }
  expect divisor.number.limbs == Nat.from_u64(max(base, 1)).pow(1 << squarings).limbs

  quotient = Natural.from_limbs(sample(size / 4, pattern, size))
  largest = divisor.number.minus(Natural(1)) else panic("a divisor isn't zero")
  for rest in [Natural(0), shifted_down(largest, 1), largest] {
    expect divisor.divide(quotient.times(divisor.number).plus(rest)) == (quotient, rest)
  }
}
