import big { Integer }

// Returns how far a weight is from 3^(j/n), in units of 2^-53, by raising it to the power n.
fn error_in_units(weight: F64, j: Size, n: Size) -> F64 {
  found = (Integer.from_float(weight.ldexp(52)) else panic("not finite")).pow(n)
  exact = Integer.from_int(3).pow(j).shl(52 * n)
  (found.sub(exact).divide_to_float(exact) else panic("not finite")).abs().ldexp(53) / F64(n)
}

test "each row's weight is out by under 5 units" {
  rows = each(32, 128, 512)
  for row, weight in Weights(rows, 8).rows { expect error_in_units(weight, row, rows) < 5.0 }
}

test "each column's weight is out by under 3 units" {
  for column, weight in Weights(32, 24).columns {
    expect error_in_units(weight, column, 32 * 24) < 3.0
  }
}

test "the mean square is right to two places" {
  expect (Weights(4096, 8).rows.sum(weight => weight * weight) / 4096.0).is_near(mean_square, 0.02)
}
