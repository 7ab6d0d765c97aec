import big { Integer }

fn all(re: F64, im: F64) -> Complex { Complex { re: [re; lane_count], im: [im; lane_count] } }

test "arithmetic, worked by hand" {
  (a, b) = (all(1.0, 2.0), all(3.0, -5.0))
  expect a.plus(b) == all(4.0, -3.0) and a.minus(b) == all(-2.0, 7.0)
  expect a.plus_i_times(b) == all(6.0, 5.0) and a.minus_i_times(b) == all(-4.0, -1.0)
  expect a.times(b) == all(13.0, 1.0) and a.times_conjugate(b) == all(-7.0, 11.0)
  expect b.plus_product(a, b) == all(16.0, -4.0) and a.scaled(0.5) == all(0.5, 1.0)
  expect a.times_i() == all(-2.0, 1.0)
}

test "a transpose swaps items with lanes" {
  items =
    List.filled_by(8, j => Complex { re: lanes(k => F64(10 * j + k)), im: lanes(k => F64(j - k)) })
  var once = [zero; lane_count], twice = [zero; lane_count]
  transpose(edit once, j => items[j])
  transpose(edit twice, j => once[j])
  expect (once[2].re[5], once[2].im[5]) == (52.0, 3.0) and twice == items
}

// The reference works in fixed point, with this many bits after the point.
const point = 128

fn fixed(number: F64) -> Integer {
  Integer.from_float(number.ldexp(point)) else panic("not finite")
}

// Returns how far `root` is from the true one, in units of 2^-53, by summing the series of e^ix.
fn error_in_units(root: Complex, turns: F64) -> F64 {
  two_pi = Integer.parse_radix("6487ed5110b4611a62633145c06e0e689", 16, 40) else panic("not hex")
  angle = two_pi.mul(fixed(turns)).shr(point)
  var gaps = [fixed(-root.re[0]), fixed(-root.im[0])], term = fixed(1.0)
  for n in 0..100 {
    gaps[n % 2] = gaps[n % 2].add(if n % 4 < 2 { term } else { term.neg() })
    division = term.mul(angle).shr(point).div_rem_floor(Integer.from_int(n + 1))
    term = division?.quotient else panic("the divisor isn't zero")
  }

  units = gaps.map(gap => (gap.to_float() else panic("too large")).ldexp(53 - point))
  units[0].hypot(units[1])
}

test "each 256th of a turn is out by under 2 units" {
  for step in 0..3 * 256 {
    turns = F64(step) / 256.0
    expect error_in_units(roots_of_unity([turns; lane_count]), turns) < 2.0
  }
}

test "any root is out by under 2 units" (numerator: u32) {
  // Multiplying spreads small numerators around the circle.
  for turns in [F64(numerator).ldexp(-32), F64(numerator *% 0x9e37_79b9).ldexp(-32)] {
    expect error_in_units(roots_of_unity([turns; lane_count]), turns) < 2.0
  }
}
