// Polynomials whose coefficients are never negative, multiplied as long integers.
import ./natural { Natural }
import ./slots

// coefficients[k] belongs to x^k. The last is never 0, so the zero polynomial has none, and `==`
// compares values.
pub data Polynomial { coefficients: List<Natural> }
  where coefficients.is_empty() or not coefficients[coefficients.size - 1].is_zero()

// Takes the constant term first. There may be zeros at the end.
pub fn Polynomial.new(take coefficients: List<Natural>) -> Polynomial {
  while coefficients.last() is some(top) and top.is_zero() { _ = coefficients.pop() }
  Polynomial { coefficients }
}

// The same as `new`, for coefficients that each fit in 64 bits.
pub fn Polynomial.from_counts(counts: [u64]) -> Polynomial {
  Polynomial(counts.map(count => Natural(count)))
}

pub fn Polynomial.is_zero(self) -> Bool { @coefficients.is_empty() }

pub spec fn Polynomial.is_convolution(self, a: Polynomial, b: Polynomial) -> Bool {
  size = if a.is_zero() or b.is_zero() { 0 } else { a.coefficients.size + b.coefficients.size - 1 }
  @coefficients.size == size and every k, coefficient in @coefficients {
    coefficient.value() == slots.convolution_at(a.coefficients, b.coefficients, k)
  }
}

pub fn Polynomial.times(self, other: Polynomial) -> Polynomial {
  tested claim result.is_convolution(self, other)

  if @is_zero() or other.is_zero() { return Polynomial([]) }

  width = slots.width_for(@coefficients, other.coefficients)
  product = slots.pack(@coefficients, width).times(slots.pack(other.coefficients, width))
  Polynomial(slots.unpack(product, width))
}

pub fn Polynomial.squared(self) -> Polynomial {
  tested claim result.is_convolution(self, self)

  if @is_zero() { return self }

  width = slots.width_for(@coefficients, @coefficients)
  Polynomial(slots.unpack(slots.pack(@coefficients, width).squared(), width))
}

// Works by repeated squaring. Each step packs afresh, so the early ones have narrow slots. Anything
// to the power 0 is 1.
pub fn Polynomial.power(self, exponent: Size) -> Polynomial {
  if exponent == 0 { return Polynomial.from_counts([1]) }

  var power = copy self
  for bit in reverse 0..u64(exponent).bit_width() - 1 {
    // An odd factor goes in before the larger product, while the numbers are a quarter of the size.
    power = if (exponent >> bit) & 1 == 0 {
      power.squared()
    } else {
      power.times(power.times(self))
    }
  }

  power
}

// Multiplies the two shortest factors until one is left, so that the costly products are few and
// their factors are of like size. The product of no factors is 1.
pub fn Polynomial.product(take factors: List<Polynomial>) -> Polynomial {
  var waiting = Heap.of(factors, is_shorter)
  loop {
    shortest = waiting.pop(is_shorter) else return Polynomial.from_counts([1])
    next = waiting.pop(is_shorter) else return shortest
    waiting.push(shortest.times(next), is_shorter)
  }
}

fn is_shorter(a: Polynomial, b: Polynomial) -> Bool { a.coefficients.size < b.coefficients.size }
