// Long division by multiplying, for a divisor that's made by repeated squaring.
import ./long/transform
import ./natural { Natural }

// `reciprocal` is a little under 2^(64 * scale) / number, so a quotient is never overestimated. If
// it's further under, a division takes more passes, and gives the same answer.
pub type Divisor { pub readonly number: Natural, reciprocal: Natural, scale: Size }
  where not number.is_zero()

pub fn Divisor.new(number: u64) -> Divisor {
  require number > 0
  claim result.number.value() == number

  full = u64.max_value()
  (low, _) = (full % number).div_wide(full, number)
  Divisor {
    number: Natural(number),
    reciprocal: Natural.from_limbs([low, full / number]),
    scale: 2,
  }
}

pub fn Divisor.squared(self) -> Divisor {
  claim if transform.multiplies_exactly() {
    result.number.value() == @number.value() * @number.value()
  }

  (number, rough, scale) = (@number.squared(), @reciprocal.squared(), 2 * @scale)

  // Only the top half of that reciprocal is right. A step of Newton's method mends the rest.
  one = Natural.from_limbs(List.filled(scale, u64(0)) + [1])
  gap = one.minus(number.times(rough)) else panic("a reciprocal is never too large")
  Divisor { number, reciprocal: rough.plus(shifted_down(rough.times(gap), scale)), scale }
}

// Returns the quotient and the remainder. Each pass finds about as many limbs of the quotient as
// the divisor has, so it suits a dividend that's just a few times as long.
pub fn Divisor.divide(self, dividend: Natural) -> (Natural, Natural) {
  claim result.1.value() < @number.value()
  claim if transform.multiplies_exactly() {
    result.0.value() * @number.value() + result.1.value() == dividend.value()
  }

  // These low limbs are worth less than the divisor, so an estimate can do without them.
  dropped = @number.limbs.size - 1
  var quotient = Natural(0), rest = copy dividend

  // allow(may-not-terminate): each pass takes at least the divisor from what's left.
  while rest.minus(@number) is not none {
    estimate = shifted_down(shifted_down(rest, dropped).times(@reciprocal), @scale - dropped)
    more = if estimate.is_zero() { Natural(1) } else { estimate }
    rest = rest.minus(more.times(@number)) else panic("an estimate is never too large")
    quotient.add(more)
  }

  (quotient, rest)
}

// Divides by 2^(64 * limbs), rounding down.
fn shifted_down(number: Natural, limbs: Size) -> Natural {
  Natural.from_limbs(number.limbs[min(limbs, number.limbs.size)..].list())
}
