// Multiplication in n log n time, for the longest numbers.
//
// Before any carrying, a product is the convolution of its factors' limbs. Each term of that is
// under 2^128 * 2^48, and the three primes multiply to over 2^179, so a term's three residues
// determine it exactly.
import parallel
import u128 { U128, mul_wide }
import ./modular { primes, reduce_once }
import ./transform { Shape }

// Returns a * b, in a.size + b.size limbs.
pub fn multiply(a: [u64], b: [u64]) -> List<u64> {
  require not a.is_empty(), not b.is_empty()

  shape = Shape(a.size + b.size - 1)
  combine(parallel.map(primes, prime => transform.convolve(a, b, shape, prime)), a.size + b.size)
}

// Returns a * a, in 2 * a.size limbs.
pub fn square(a: [u64]) -> List<u64> {
  require not a.is_empty()

  shape = Shape(2 * a.size - 1)
  combine(parallel.map(primes, prime => transform.convolve(a, none, shape, prime)), 2 * a.size)
}

// Recovers each term from its residues, as x + p * (y + q * z), and carries (Garner's method).
fn combine(residues: [List<u64>], size: Size) -> List<u64> {
  // The primes are in rising order, so x and y are never too large for a later one.
  (p, q, r) = (primes[0].modulus, primes[1].modulus, primes[2].modulus)
  over_p_mod_q = primes[1].factor(primes[1].inverse(p))
  over_p_mod_r = primes[2].factor(primes[2].inverse(p))
  over_q_mod_r = primes[2].factor(primes[2].inverse(q))

  var product = List.filled(size, u64(0)), carry = i128(0)
  for i in 0..size - 1 {
    x = reduce_once(residues[0][i], p)
    y = reduce_once(over_p_mod_q.times(residues[1][i] + q - x, q), q)
    y_and_z = over_p_mod_r.times(residues[2][i] + r - x, r)
    z = reduce_once(over_q_mod_r.times(y_and_z + r - y, r), r)

    upper = mul_wide(q, z).wrapping_add(U128 { low: y })
    low = i128(upper.low) * p + x + carry
    product[i] = u64.wrap(low)
    carry = (low >> 64) + i128(upper.high) * p
  }

  product[size - 1] = u64(carry)
  product
}
