// Convolution modulo a prime, by the number-theoretic transform.
//
// A block of n residues is a polynomial modulo x^n - r^2. Splitting it gives its remainders modulo
// x^(n/2) - r and x^(n/2) + r, in its two halves. Both factors are split again and again until
// their blocks are small, those leaves are multiplied term by term, and the halves are joined
// again. Going depth first keeps most of that work in the cache.
//
// Blocks are numbered along each level. Block k splits by roots[k], into blocks 2k and 2k + 1.
import u128 { U128, mul_wide }
import ./modular { Factor, Modulus, Prime, divide_by_limb_base, max_order_bits, reduce_once }

// A leaf's sums of products have to stay under 2^64 * 2 * modulus, so this can't be raised.
const max_leaf_size = 8

// A transform has leaf_size * 2^levels residues. Since leaves come in several sizes, a long product
// is never padded by more than a quarter.
pub data Shape { leaf_size: Size, levels: Size }
  where 1 <= leaf_size <= max_leaf_size, 1 <= levels <= max_order_bits

// Returns the smallest shape with room for this many terms.
pub fn Shape.new(terms: Size) -> Shape {
  require 0 < terms <= Size.max_items()

  var levels = 1
  while terms > max_leaf_size << levels { levels += 1 }
  Shape { leaf_size: terms.ceil_div(1 << levels), levels }
}

pub fn Shape.size(self) -> Size { @leaf_size << @levels }

type Plan { modulus: Modulus, roots: List<Factor>, inverse_roots: List<Factor> }

// Returns the convolution of a and b modulo the prime, with each term under twice the modulus. If
// b is none, it's that of a with itself, which takes a third less work.
pub fn convolve(a: [u64], b: [u64]?, shape: Shape, prime: Prime) -> List<u64> {
  root = prime.root_of_unity(shape.levels)
  plan = Plan {
    modulus: prime.modulus,
    roots: root_table(root, shape.levels, prime),
    inverse_roots: root_table(prime.inverse(root), shape.levels, prime),
  }

  var terms = residues(a, shape, prime)
  var other = if b is some(limbs) { residues(limbs, shape, prime) } else { List<u64>() }
  plan.multiply_block(edit terms, edit other, 0, shape.levels)

  // Each level's join doubled the terms, and the leaves divided them by 2^64.
  correction = prime.factor(prime.power(2, u64(64 - shape.levels)))
  for edit term in terms { term = correction.times(term, prime.modulus) }
  terms
}

// Lists the first half of the powers of `root`, whose order is 2^levels, with the bits of their
// exponents reversed. So the entries 2k and 2k + 1 are square roots of entry k and of its negative.
fn root_table(root: u64, levels: Size, prime: Prime) -> List<Factor> {
  var table: List<Factor> = [prime.factor(1)]
  for bit in reverse 0..levels - 1 {
    step = prime.factor(prime.power(root, u64(1) << bit))
    for k in 0..table.size {
      table.push(
        prime.factor(reduce_once(step.times(table[k].value, prime.modulus), prime.modulus))
      )
    }
  }

  table
}

fn residues(limbs: [u64], shape: Shape, prime: Prime) -> List<u64> {
  one = prime.factor(1)
  var terms = List.filled(shape.size(), u64(0))
  for i, limb in limbs { terms[i] = one.times(limb, prime.modulus) }
  terms
}

// Multiplies a by b, or by itself if b is empty, and leaves scraps in b. Residues come in under
// four times the modulus, and go out under twice it.
// allow(deep-input): a shape has at most 48 levels.
fn Plan.multiply_block(self, edit a: [u64], edit b: [u64], block: Size, levels: Size) {
  require levels > 0
  decreases levels

  root = @roots[block]
  (half, b_half) = (a.size / 2, b.size / 2)
  split(edit a[..half], edit a[half..], root, @modulus)
  split(edit b[..b_half], edit b[b_half..], root, @modulus)

  if levels == 1 {
    negative = Factor { value: @modulus - root.value, quotient: ~root.quotient }
    multiply_leaf(edit a[..half], b[..b_half], root, @modulus)
    multiply_leaf(edit a[half..], b[b_half..], negative, @modulus)
  } else {
    @multiply_block(edit a[..half], edit b[..b_half], 2 * block, levels - 1)
    @multiply_block(edit a[half..], edit b[b_half..], 2 * block + 1, levels - 1)
  }

  join(edit a[..half], edit a[half..], @inverse_roots[block], @modulus)
}

inline fn split(edit low: [u64], edit high: [u64], root: Factor, modulus: Modulus) {
  require low.size == high.size

  for i in 0..low.size {
    x = reduce_once(low[i], 2 * modulus)
    y = root.times(high[i], modulus)
    low[i] = x + y
    high[i] = x + 2 * modulus - y
  }
}

// Undoes a split, except that it doubles each term.
inline fn join(edit low: [u64], edit high: [u64], inverse_root: Factor, modulus: Modulus) {
  require low.size == high.size

  for i in 0..low.size {
    (x, y) = (low[i], high[i])
    low[i] = reduce_once(x + y, 2 * modulus)
    high[i] = inverse_root.times(x + 2 * modulus - y, modulus)
  }
}

// Sets a to a * b / 2^64 modulo x^size - root. If b is empty, a stands in for it.
inline fn multiply_leaf(edit a: [u64], b: [u64], root: Factor, modulus: Modulus) {
  require a.size <= max_leaf_size, b.is_empty() or b.size == a.size

  // A term that passes x^size comes around multiplied by the root, so `right` has b times the root
  // and then b itself.
  size = a.size
  var left = [u64(0); max_leaf_size], right = [u64(0); 2 * max_leaf_size]
  for i in 0..size {
    left[i] = reduce_once(a[i], 2 * modulus)
    right[size + i] = if b.is_empty() { left[i] } else { reduce_once(b[i], 2 * modulus) }
    right[i] = root.times(right[size + i], modulus)
  }

  for k in 0..size {
    var sum = U128 {}
    for i in 0..size {
      sum = sum.wrapping_add(mul_wide(left[i], right[size + k - i]))
    }

    a[k] = reduce_once(divide_by_limb_base(sum, modulus), 2 * modulus)
  }
}
