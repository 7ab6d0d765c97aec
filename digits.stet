// Writes a Natural in decimal. A long one is cut at a power of ten, again and again, until its
// parts are short enough for long/decimal.stet. That takes a few long products for each halving.
import ./divisor { Divisor }
import ./long/decimal
import ./natural { Natural }

// The divisor is 10^zeros.
type Power { divisor: Divisor, zeros: Size }

pub fn text(number: Natural) -> Text {
  if number.limbs.size <= decimal.max_limbs { return decimal.text(number.limbs) }

  var digits = ""
  write(edit digits, number, powers_for(number), 0)
  digits
}

// Each is the square of the one before, and the last has up to half the number's limbs.
fn powers_for(number: Natural) -> List<Power> {
  // This is the largest power of ten that fits in a limb.
  var powers: List<Power> = [Power { divisor: Divisor(u64(10).pow(19)), zeros: 19 }]
  for k in 1..u64(number.limbs.size / 2).bit_width() {
    last = powers[k - 1]
    powers.push(Power { divisor: last.divisor.squared(), zeros: 2 * last.zeros })
  }

  powers
}

// Adds the number, with enough zeros before it to make `width` digits.
// allow(may-not-terminate): each part has at most about three quarters of the limbs.
fn write(edit digits: Text, number: Natural, powers: [Power], width: Size) {
  if number.limbs.size <= decimal.max_limbs {
    digits.add(decimal.text(number.limbs).pad_start(width, '0'))
    return
  }

  cut = powers.last_where(power => 2 * power.divisor.number.limbs.size <= number.limbs.size)
    else panic("the first power has one limb")
  (high, low) = cut.divisor.divide(number)
  write(edit digits, high, powers, max(width - cut.zeros, 0))
  write(edit digits, low, powers, cut.zeros)
}
