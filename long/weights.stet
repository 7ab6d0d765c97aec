// Multiplying digit j of n by 3^(j/n) before a transform, and dividing by it afterward, changes the
// product's modulus from x^n + 1 to x^n + 3.
import cpu/simd512
import ./complex { Lanes, lane_count, lanes }

// A digit's weight is its row's times its column's. Without any, both lists are empty.
pub data Weights { rows: List<F64>, columns: List<F64> }

pub const unweighted = Weights { rows: [], columns: [] }

// The most error that weighting a digit adds, or taking its weight off: 5 units from the row, 3
// from the column, and 4 from products and reciprocals.
pub const error_units = 12

// The mean of the squares of the weights, which is what they multiply a number's energy by.
pub const mean_square = 3.65

pub fn Weights.new(rows: Size, columns: Size) -> Weights {
  Weights { rows: powers_of_three(rows, rows), columns: powers_of_three(columns, rows * columns) }
}

pub simd fn Weights.inverse(self) -> Weights {
  Weights { rows: @rows.map(weight => 1.0 / weight), columns: @columns.map(weight => 1.0 / weight) }
}

const ln_3 = 1.0986122886681098

// The Taylor series of e^x.
const exp_terms = List.filled_by(21, n => 1.0 / F64(factorial(n)))

fn factorial(n: Int) -> Int {
  var product = 1
  for k in 1..=n { product *= k }
  product
}

// Lists 3^(j/n) for the first `count` values of j. The series has only positive terms, so its sum
// is out by under 3 units. The exponent's own error adds up to 2 more, in proportion to j/n.
simd fn powers_of_three(count: Size, n: Size) -> List<F64> {
  require count <= n, count % lane_count == 0

  simd512.enable()
  var powers = List.filled(count, 0.0)
  step = ln_3 / F64(n)
  for first in 0..count by lane_count {
    x = lanes(k => (F64(first) + F64(k)) * step)
    var sum: Lanes<F64> = [0.0; lane_count]
    for term in reverse exp_terms { sum = lanes(k => sum[k].mul_add(x[k], term)) }
    for k in 0..lane_count { powers[first + k] = sum[k] }
  }

  powers
}
