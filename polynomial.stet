// Polynomials whose coefficients are never negative, multiplied as long integers.
part proofs/polynomial

import ./kronecker { convolution_at, term, value_at }
import ./long/transform
import ./natural { Natural }

// coefficients[k] belongs to x^k. The last is never 0, so the zero polynomial has none, and `==`
// compares values.
pub data Polynomial { coefficients: List<Natural> }
  where coefficients.is_empty() or not coefficients[coefficients.size - 1].is_zero()

// The polynomial's value at x, for use in claims. Two that agree at every Int are the same.
pub spec fn Polynomial.at(self, x: Int) -> Int { value_at(@coefficients, x) }

// A whole number of any size, where `every x: Int` would stop at 64 bits.
pub spec data Point { value: Int }

// Takes the constant term first. There may be zeros at the end.
pub fn Polynomial.new(take coefficients: List<Natural>) -> Polynomial {
  claim result.coefficients.is_prefix_of(old coefficients)
  claim every x: Point { result.at(x.value) == value_at(old coefficients, x.value) }

  while coefficients.last() is some(top) and top.is_zero() { _ = coefficients.pop() }

  Polynomial { coefficients }
}

pub spec fn counts_at(counts: [u64], x: Int) -> Int {
  range_list(0, counts.size).sum(k => counts[k] * x.power(k))
}

// The same as `new`, for coefficients that each fit in 64 bits.
pub fn Polynomial.from_counts(counts: [u64]) -> Polynomial {
  claim every x: Int { result.at(x) == counts_at(counts, x) }

  Polynomial(counts.map(count => Natural(count)))
}

pub fn Polynomial.is_zero(self) -> Bool { @coefficients.is_empty() }

pub spec fn Polynomial.is_convolution(self, a: Polynomial, b: Polynomial) -> Bool {
  size = if a.is_zero() or b.is_zero() { 0 } else { a.coefficients.size + b.coefficients.size - 1 }
  @coefficients.size == size and every k, coefficient in @coefficients {
    coefficient.value() == kronecker.convolution_at(a.coefficients, b.coefficients, k)
  }
}

pub fn Polynomial.times(self, other: Polynomial) -> Polynomial {
  claim if transform.multiplies_exactly() { result.is_convolution(self, other) }
  claim every x: Int {
    if transform.multiplies_exactly() { result.at(x) == @at(x) * other.at(x) }
  } by {
    convolution_has_the_product(result, self, other, x)
  }

  // This one tries the transform too.
  tested claim result.is_convolution(self, other)

  if @is_zero() or other.is_zero() { return Polynomial([]) }

  width = kronecker.width_for(@coefficients, other.coefficients)
  packed = kronecker.pack(@coefficients, width).times(kronecker.pack(other.coefficients, width))
  product = sliced(packed, width)
  proof slots_are_the_convolution(product, self, other, pow2(width))
  product
}

pub fn Polynomial.squared(self) -> Polynomial {
  claim if transform.multiplies_exactly() { result.is_convolution(self, self) }
  claim every x: Int {
    if transform.multiplies_exactly() { result.at(x) == @at(x) * @at(x) }
  } by {
    convolution_has_the_product(result, self, self, x)
  }

  tested claim result.is_convolution(self, self)

  if @is_zero() { return self }

  width = kronecker.width_for(@coefficients, @coefficients)
  square = sliced(kronecker.pack(@coefficients, width).squared(), width)
  proof slots_are_the_convolution(square, self, self, pow2(width))
  square
}

fn sliced(packed: Natural, width: Size) -> Polynomial {
  claim result.at(pow2(width)) == packed.value()

  claim every coefficient in result.coefficients { coefficient.value() < pow2(width) }

  Polynomial(kronecker.unpack(packed, width))
}

// Works by repeated squaring. Each step packs afresh, so the early ones have narrow slots. Anything
// to the power 0 is 1.
pub fn Polynomial.power(self, exponent: Size) -> Polynomial {
  claim if transform.multiplies_exactly() {
    every x: Int { result.at(x) == @at(x).power(exponent) }
  }

  if exponent == 0 { return Polynomial.from_counts([1]) }

  var power = copy self
  for bit in reverse 0..u64(exponent).bit_width() - 1 {
    invariant if transform.multiplies_exactly() {
      every x: Int { power.at(x) == @at(x).power(exponent >> bit) }
    }

    // An odd factor goes in before the larger product, while the numbers are a quarter of the size.
    power = if (exponent >> bit) & 1 == 0 {
      power.squared()
    } else {
      power.times(power.times(self))
    }

    prove every x: Int {
      if transform.multiplies_exactly() { power.at(x) == @at(x).power(exponent >> bit) }
    } by {
      natural.squaring_step(@at(x), exponent, bit)
    }
  }

  power
}

pub spec fn product_at(factors: [Polynomial], x: Int) -> Int {
  last = factors.last() else return 1
  product_at(factors[..factors.size - 1], x) * last.at(x)
}

// Multiplies the two shortest factors until one is left, so that the costly products are few and
// their factors are of like size. The product of no factors is 1.
pub fn Polynomial.product(take factors: List<Polynomial>) -> Polynomial {
  claim if transform.multiplies_exactly() {
    every x: Int { result.at(x) == product_at(old factors, x) }
  }

  var waiting = Heap.of(factors, is_shorter)
  prove every x: Int { product_at(waiting.items(), x) == product_at(old factors, x) } by {
    order_is_ignored(waiting.items(), old factors, x)
  }

  loop {
    invariant if transform.multiplies_exactly() {
      every x: Int { product_at(waiting.items(), x) == product_at(old factors, x) }
    }

    spec all = waiting.items()
    shortest = waiting.pop(is_shorter) else return Polynomial.from_counts([1])
    spec others = waiting.items()
    proof one_factor_more(all, others, shortest)

    next = waiting.pop(is_shorter) else return shortest
    spec rest = waiting.items()
    proof one_factor_more(others, rest, next)

    product = shortest.times(next)
    spec pushed = product
    waiting.push(product, is_shorter)
    proof one_factor_more(waiting.items(), rest, pushed)
  }
}

fn is_shorter(a: Polynomial, b: Polynomial) -> Bool { a.length() < b.length() }

// A product of constants still has one term, so only its limbs show that it has grown.
fn Polynomial.length(self) -> (Size, Size) {
  top = @coefficients.last() else return (0, 0)
  (@coefficients.size, top.limbs.size)
}
