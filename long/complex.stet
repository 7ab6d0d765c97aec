// Complex numbers, eight at a time, so that each operation is a vector instruction.
//
// Errors are given in units of 2^-53, which is the most that one rounding can change a float by,
// relative to its size.

pub const lane_count = 8

pub type Lanes<T> = [T; lane_count]

// Starting from the first lane's value, and not from zeros, would keep this from being one vector.
pub inline fn lanes<T: Addable>(at: fn(Int) -> T) -> Lanes<T> {
  var vector: Lanes<T> = [0; lane_count]
  for k in 0..lane_count { vector[k] = at(k) }
  vector
}

pub data Complex { re: Lanes<F64>, im: Lanes<F64> }

pub const zero = Complex { re: [0.0; lane_count], im: [0.0; lane_count] }

// A sum or a difference is out by at most 1 unit.
pub inline fn Complex.plus(self, other: Complex) -> Complex {
  Complex { re: lanes(k => @re[k] + other.re[k]), im: lanes(k => @im[k] + other.im[k]) }
}

pub inline fn Complex.minus(self, other: Complex) -> Complex {
  Complex { re: lanes(k => @re[k] - other.re[k]), im: lanes(k => @im[k] - other.im[k]) }
}

pub inline fn Complex.plus_i_times(self, other: Complex) -> Complex {
  Complex { re: lanes(k => @re[k] - other.im[k]), im: lanes(k => @im[k] + other.re[k]) }
}

pub inline fn Complex.minus_i_times(self, other: Complex) -> Complex {
  Complex { re: lanes(k => @re[k] + other.im[k]), im: lanes(k => @im[k] - other.re[k]) }
}

pub inline fn Complex.times_i(self) -> Complex { Complex { re: lanes(k => -@im[k]), im: @re } }

// With a fused multiply-add, a product is out by at most 2 units (Jeannerod, Kornerup, Louvet and
// Muller, 2017).
pub inline fn Complex.times(self, other: Complex) -> Complex {
  Complex {
    re: lanes(k => @re[k].mul_add(other.re[k], -(@im[k] * other.im[k]))),
    im: lanes(k => @re[k].mul_add(other.im[k], @im[k] * other.re[k])),
  }
}

// For a root of unity, this is division.
pub inline fn Complex.times_conjugate(self, other: Complex) -> Complex {
  Complex {
    re: lanes(k => @re[k].mul_add(other.re[k], @im[k] * other.im[k])),
    im: lanes(k => @im[k].mul_add(other.re[k], -(@re[k] * other.im[k]))),
  }
}

// Each part is rounded twice.
pub inline fn Complex.plus_product(self, a: Complex, b: Complex) -> Complex {
  Complex {
    re: lanes(k => a.re[k].mul_add(b.re[k], (-a.im[k]).mul_add(b.im[k], @re[k]))),
    im: lanes(k => a.re[k].mul_add(b.im[k], a.im[k].mul_add(b.re[k], @im[k]))),
  }
}

pub inline fn Complex.scaled(self, factor: F64) -> Complex {
  Complex { re: lanes(k => @re[k] * factor), im: lanes(k => @im[k] * factor) }
}

// Sets lane j of to[k] to lane k of from(j).
pub inline fn transpose(edit to: [Complex], from: fn(Int) -> Complex) {
  require to.size == lane_count

  re = transposed(j => from(j).re)
  for k in 0..lane_count { to[k].re = re[k] }
  im = transposed(j => from(j).im)
  for k in 0..lane_count { to[k].im = im[k] }
}

inline fn transposed(row: fn(Int) -> Lanes<F64>) -> Lanes<Lanes<F64>> {
  var rows = [[0.0; lane_count]; lane_count], columns = [[0.0; lane_count]; lane_count]
  for j in 0..lane_count { rows[j] = row(j) }
  for k in 0..lane_count {
    for j in 0..lane_count { columns[k][j] = rows[j][k] }
  }

  columns
}

// The Taylor series of cos(2 pi t) and sin(2 pi t), from their second terms on.
const cosine_terms = [
  -19.739208802178716,
  64.9393940226683,
  -85.45681720669373,
  60.24464137187666,
  -26.4262567833744,
  7.903536371318469,
  -1.714390711088672,
  0.28200596845579123,
]

const sine_terms = [
  -41.34170224039976,
  81.60524927607506,
  -76.70585975306139,
  42.058693944897655,
  -15.09464257682299,
  3.819952584848282,
  -0.7181223017785006,
  0.10422916220813984,
]

// 2 pi is the sum of these two.
const tau = 6.283185307179586
const tau_rest = 2.4492935982947064e-16

// Returns the points that are these fractions of a turn around the unit circle.
//
// Each is out by under 2 units, which the standard sine and cosine don't promise. Taking off
// quarter turns is exact. Then the last rounding of each series costs half a unit, and those before
// it cost under 3 units of a tail that's at most 0.3 for the cosine, and 4 of 0.08 for the sine.
pub inline fn roots_of_unity(turns: Lanes<F64>) -> Complex {
  quarters = lanes(k => (4.0 * turns[k]).round_half_even())
  t = lanes(k => turns[k] - 0.25 * quarters[k])
  square = lanes(k => t[k] * t[k])

  var cosine = [0.0; lane_count], sine = [0.0; lane_count]
  for i in reverse 0..sine_terms.size {
    cosine = lanes(k => cosine[k].mul_add(square[k], cosine_terms[i]))
    sine = lanes(k => sine[k].mul_add(square[k], sine_terms[i]))
  }

  nearby = Complex {
    re: lanes(k => cosine[k].mul_add(square[k], 1.0)),
    im: lanes(k => t[k].mul_add(tau, t[k] * sine[k].mul_add(square[k], tau_rest))),
  }

  // This is from -2 to 2, and the product with 1, i, -1 or -i is exact.
  quadrant = lanes(k => quarters[k] - 4.0 * (0.25 * quarters[k]).round_half_even())
  nearby.times(Complex {
    re: lanes(k => 1.0 - quadrant[k].abs()),
    im: lanes(k => quadrant[k] * (2.0 - quadrant[k].abs())),
  })
}
