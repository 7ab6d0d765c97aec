// Multiplies eight pairs of polynomials at once, each modulo x^n - r for its own root of unity r.
//
// Both factors are split until their blocks are small, those leaves are multiplied term by term,
// and the quarters are joined again. A leaf may have from 1 to 15 terms, so n needn't be a power of
// two. Every product comes out multiplied by half the number of leaves.
import cpu/simd512
import ./complex { Complex, Lanes, lanes, roots_of_unity }
import ./fourier { Powers, Root, join, join_terms, split, split_terms }

pub const max_leaf_size = 15

// The polynomials are kept in tiles, each of which has this many leaves.
pub const leaves_per_tile = 32

pub type Tile = List<Complex>

// A block's w is what it would be if r were 1, times a factor that depends only on r and the level.
// Returns those factors, given how far around the circle each r is.
pub simd fn level_factors(turns: Lanes<F64>, levels: Size) -> List<Powers> {
  simd512.enable()
  var factors = List<Powers>(), step = 1.0
  for _ in 0..levels {
    step /= 4.0
    var powers = [complex.zero; 3]
    for p in 0..3 {
      powers[p] = roots_of_unity(lanes(k => F64(p + 1) * step * turns[k]))
    }

    factors.push(powers)
  }

  factors
}

// Each power is out by at most 6 units: 2 from each factor, and 2 from their product.
pub inline fn block_powers(root: Root, factors: Powers) -> Powers {
  powers = root.powers()
  [powers[0].times(factors[0]), powers[1].times(factors[1]), powers[2].times(factors[2])]
}

// Multiplies a by b, and leaves scraps in b. `roots` is the table for r = 1. With three levels
// there are two tiles, and each level more has four times as many.
// allow(deep-input): each level has a quarter of the terms.
pub simd fn multiply(
  edit a: [Tile],
  edit b: [Tile],
  roots: [Root],
  factors: [Powers],
  block: Size = 0,
) {
  require factors.size >= 3
  decreases factors.size

  simd512.enable()
  w = block_powers(roots[block], factors[0])
  across_quarters(edit a, (p, q, r, s) => split_terms(p, q, r, s, w))
  across_quarters(edit b, (p, q, r, s) => split_terms(p, q, r, s, w))
  for j in 0..4 {
    (below, child) = (factors[1..], 4 * block + 1 + j)
    if below.size >= 3 {
      multiply(edit a.chunk(j, a.size / 4), edit b.chunk(j, b.size / 4), roots, below, child)
    } else {
      size = a[0].size / 2
      edit terms = a[j / 2].chunk(j % 2, size)
      multiply_block(edit terms, edit b[j / 2].chunk(j % 2, size), roots, below, child)
    }
  }

  across_quarters(edit a, (p, q, r, s) => join_terms(p, q, r, s, w))
}

// The same as multiplying by a copy.
// allow(deep-input): each level has a quarter of the terms.
pub simd fn square(edit a: [Tile], roots: [Root], factors: [Powers], block: Size = 0) {
  require factors.size >= 3
  decreases factors.size

  simd512.enable()
  w = block_powers(roots[block], factors[0])
  across_quarters(edit a, (p, q, r, s) => split_terms(p, q, r, s, w))
  for j in 0..4 {
    (below, child) = (factors[1..], 4 * block + 1 + j)
    if below.size >= 3 {
      square(edit a.chunk(j, a.size / 4), roots, below, child)
    } else {
      size = a[0].size / 2
      square_block(edit a[j / 2].chunk(j % 2, size), roots, below, child)
    }
  }

  across_quarters(edit a, (p, q, r, s) => join_terms(p, q, r, s, w))
}

// Replaces each set of four terms that are a quarter of the block apart.
inline fn across_quarters(
  edit tiles: [Tile],
  step: fn(Complex, Complex, Complex, Complex) -> fourier.Four,
) {
  if tiles.size == 2 {
    tiles.edit_two(0, 1, (edit low, edit high) => {
      n = low.size / 2
      for i in 0..n {
        (low[i], low[n + i], high[i], high[n + i]) = step(low[i], low[n + i], high[i], high[n + i])
      }
    })

    return
  }

  n = tiles.size / 4
  for t in 0..n {
    tiles.edit_split(2 * n, (edit low, edit high) => {
      low.edit_two(t, n + t, (edit p, edit q) => {
        high.edit_two(t, n + t, (edit r, edit s) => {
          for i in 0..p.size { (p[i], q[i], r[i], s[i]) = step(p[i], q[i], r[i], s[i]) }
        })
      })
    })
  }
}

// allow(deep-input): each level has a quarter of the terms.
simd fn multiply_block(
  edit a: [Complex],
  edit b: [Complex],
  roots: [Root],
  factors: [Powers],
  block: Size,
) {
  require a.size == b.size, not factors.is_empty()
  decreases factors.size

  simd512.enable()
  (w, size) = (block_powers(roots[block], factors[0]), a.size / 4)
  split(edit a, w)
  split(edit b, w)
  var leaf_root = w[0]
  for j in 0..4 {
    if factors.size == 1 {
      multiply_leaf(edit a.chunk(j, size), b.chunk(j, size), leaf_root)
      leaf_root = leaf_root.times_i()
    } else {
      multiply_block(
        edit a.chunk(j, size),
        edit b.chunk(j, size),
        roots,
        factors[1..],
        4 * block + 1 + j,
      )
    }
  }

  join(edit a, w)
}

// Sets a to a * b / 2, modulo x^size - root.
inline fn multiply_leaf(edit a: [Complex], b: [Complex], root: Complex) {
  require a.size == b.size <= max_leaf_size

  var product = [complex.zero; max_leaf_size]
  for k in 0..a.size {
    // A term that passes x^size comes around multiplied by the root.
    var sum = complex.zero
    for i in k + 1..a.size { sum = sum.plus_product(a[i], b[a.size + k - i]) }
    sum = sum.times(root)
    for i in 0..=k { sum = sum.plus_product(a[i], b[k - i]) }
    product[k] = sum.scaled(0.5)
  }

  a.copy_from(product[..a.size])
}

// The same as multiplying by a copy, in about half the time.
// allow(deep-input): each level has a quarter of the terms.
simd fn square_block(edit terms: [Complex], roots: [Root], factors: [Powers], block: Size) {
  require not factors.is_empty()
  decreases factors.size

  simd512.enable()
  w = block_powers(roots[block], factors[0])
  if factors.size == 1 { return square_leaves(edit terms, w) }

  split(edit terms, w)
  for j in 0..4 {
    square_block(edit terms.chunk(j, terms.size / 4), roots, factors[1..], 4 * block + 1 + j)
  }

  join(edit terms, w)
}

// With its size known, a leaf is unrolled and stays in registers.
inline fn square_leaves(edit terms: [Complex], w: Powers) {
  match terms.size / 4 {
    1 => square_four<1>(edit terms, w)
    2 => square_four<2>(edit terms, w)
    3 => square_four<3>(edit terms, w)
    4 => square_four<4>(edit terms, w)
    5 => square_four<5>(edit terms, w)
    6 => square_four<6>(edit terms, w)
    7 => square_four<7>(edit terms, w)
    8 => square_four<8>(edit terms, w)
    9 => square_four<9>(edit terms, w)
    10 => square_four<10>(edit terms, w)
    11 => square_four<11>(edit terms, w)
    12 => square_four<12>(edit terms, w)
    13 => square_four<13>(edit terms, w)
    14 => square_four<14>(edit terms, w)
    15 => square_four<15>(edit terms, w)
    else => panic("a leaf has from 1 to 15 terms")
  }
}

simd fn square_four<size>(edit terms: [Complex], w: Powers) {
  require terms.size == 4 * size

  simd512.enable()
  split(edit terms, w)
  var root = w[0]
  for j in 0..4 {
    square_leaf<size>(edit terms.chunk(j, size), root)
    root = root.times_i()
  }

  join(edit terms, w)
}

// Sets the leaf to half its square, modulo x^size - root. That takes each pair of terms just once.
inline fn square_leaf<size>(edit leaf: [Complex], root: Complex) {
  require leaf.size == size

  var terms = [complex.zero; size]
  for i in 0..size { terms[i] = leaf[i] }
  for k in 0..size {
    wrapped = if k == size - 1 {
      complex.zero
    } else {
      plus_pairs(complex.zero, terms, size + k).times(root)
    }

    leaf[k] = plus_pairs(wrapped, terms, k)
  }
}

// Adds half the coefficient of x^power in the square of `terms`.
inline fn plus_pairs<size>(start: Complex, terms: [Complex; size], power: Int) -> Complex {
  var sum = start
  for i in 0..size {
    j = power - i
    if i < j < size { sum = sum.plus_product(terms[i], terms[j]) }
    if i == j { sum = sum.plus_product(terms[i], terms[i].scaled(0.5)) }
  }

  sum
}
