// Why Kronecker substitution works.
part of polynomial

// The sum of the first terms of the convolution's polynomial, at x.
spec fn convolution_value(a: [Natural], b: [Natural], x: Int, terms: Int) -> Int {
  range_list(0, terms).sum(k => convolution_at(a, b, k) * x.power(k))
}

spec fn shifted_value(b: [Natural], shift: Int, x: Int, terms: Int) -> Int {
  range_list(0, terms).sum(k => term(b, k - shift) * x.power(k))
}

proof fn shifting_multiplies(b: [Natural], shift: Int, x: Int, terms: Int) {
  require shift >= 0, terms >= 0
  claim shifted_value(b, shift, x, terms)
    == x.power(shift) * value_at(b[..min(max(terms - shift, 0), b.size)], x)
  decreases terms

  if terms > 0 { shifting_multiplies(b, shift, x, terms - 1) }
  last = terms - 1 - shift
  if 0 <= last < b.size {
    power_of_sum(x, shift, last)
    prove value_at(b[..last + 1], x) == value_at(b[..last], x) + b[last].value() * x.power(last)
  }
}

proof fn convolution_over_all_terms(a: [Natural], b: [Natural], k: Int, size: Int) {
  require 0 <= size <= a.size
  claim range_list(0, size).sum(i => term(a, i) * term(b, k - i))
    == range_list(max(0, k - b.size + 1), min(k + 1, size))
      .sum(i => a[i].value() * b[k - i].value())
  decreases size

  if size > 0 { convolution_over_all_terms(a, b, k, size - 1) }
}

// At any x, the convolution's value is the product of its factors' values.
proof fn convolution_multiplies(a: [Natural], b: [Natural], x: Int, terms: Int) {
  require terms >= max(a.size + b.size - 1, 0)
  claim convolution_value(a, b, x, terms) == value_at(a, x) * value_at(b, x)

  (powers, shifts) = (range_list(0, terms), range_list(0, a.size))
  prove every k in powers {
    convolution_at(a, b, k) * x.power(k)
      == shifts.sum(i => term(a, i) * term(b, k - i) * x.power(k))
  } by {
    convolution_over_all_terms(a, b, k, a.size)
    sum_scaled(
      shifts,
      x.power(k),
      i => term(a, i) * term(b, k - i),
      i => term(a, i) * term(b, k - i) * x.power(k),
    )
  }

  prove every i in shifts {
    value_at(b, x) * term(a, i) * x.power(i)
      == powers.sum(k => term(a, i) * term(b, k - i) * x.power(k))
  } by {
    shifting_multiplies(b, i, x, terms)
    sum_scaled(
      powers,
      term(a, i),
      k => term(b, k - i) * x.power(k),
      k => term(a, i) * term(b, k - i) * x.power(k),
    )
  }

  sum_by_rows_or_columns(
    powers,
    shifts,
    (k, i) => term(a, i) * term(b, k - i) * x.power(k),
    k => convolution_at(a, b, k) * x.power(k),
    i => value_at(b, x) * term(a, i) * x.power(i),
  )

  sum_scaled(
    shifts,
    value_at(b, x),
    i => term(a, i) * x.power(i),
    i => value_at(b, x) * term(a, i) * x.power(i),
  )
}

// If the slots have the product's value and nothing has carried, they're the convolution.
proof fn slots_are_the_convolution(found: Polynomial, a: Polynomial, b: Polynomial, x: Int) {
  require not a.is_zero(), not b.is_zero(), x > 0
  require every coefficient in found.coefficients { coefficient.value() < x }
  require every k: Int { convolution_at(a.coefficients, b.coefficients, k) < x }
  claim if found.at(x) == a.at(x) * b.at(x) { found.is_convolution(a, b) }

  (p, q, r) = (a.coefficients, b.coefficients, found.coefficients)
  terms = max(p.size + q.size - 1, r.size)
  prove every k in 0..terms { convolution_at(p, q, k) >= 0 }
  convolution_multiplies(p, q, x, terms)
  kronecker.digits_are_unique(r, k => convolution_at(p, q, k), terms, x)

  // Neither ends with a zero, so they have the same size.
  top = p.size + q.size - 2
  prove convolution_at(p, q, top) == p[p.size - 1].value() * q[q.size - 1].value() > 0
  if found.at(x) == a.at(x) * b.at(x) {
    prove every k in 0..terms { term(r, k) == convolution_at(p, q, k) }
    prove convolution_at(p, q, r.size - 1) == term(r, r.size - 1) > 0
  }
}

proof fn convolution_has_the_product(found: Polynomial, a: Polynomial, b: Polynomial, x: Int) {
  claim if found.is_convolution(a, b) { found.at(x) == a.at(x) * b.at(x) }

  if found.is_convolution(a, b) and not a.is_zero() and not b.is_zero() {
    convolution_multiplies(a.coefficients, b.coefficients, x, found.coefficients.size)
  }
}

proof fn product_without(factors: [Polynomial], index: Int, x: Int) {
  require 0 <= index < factors.size
  claim product_at(factors, x) == product_at(factors.without(index), x) * factors[index].at(x)
  decreases factors.size

  others = factors[..factors.size - 1]
  if index < others.size { product_without(others, index, x) }
}

proof fn order_is_ignored(a: [Polynomial], b: [Polynomial], x: Int) {
  require is_permutation(a, b)
  claim product_at(a, x) == product_at(b, x)
  decreases a.size

  if a.last() is some(last) {
    if b.find(last) is some(index) {
      product_without(b, index, x)
      order_is_ignored(a[..a.size - 1], b.without(index), x)
    }
  }
}

proof fn one_factor_more(all: [Polynomial], others: [Polynomial], factor: Polynomial) {
  require is_permutation(others + [factor], all)
  claim every x: Int { product_at(all, x) == product_at(others, x) * factor.at(x) } by {
    order_is_ignored(others + [factor], all, x)
  }
}
