// Fourier transforms of eight polynomials at once, one in each lane.
//
// A block of 4n terms is a polynomial modulo x^4n - w^4, where w is a root of unity. Splitting it
// gives its remainders modulo x^n - w, x^n - iw, x^n + w and x^n + iw, in its four quarters. Those
// are split in turn, and going depth first keeps most of that work in the cache.
//
// Blocks are numbered as in a heap: the whole is 0, and the quarters of b are 4b + 1 to 4b + 4.
import cpu/simd512
import ./complex { Complex, lane_count, lanes, roots_of_unity }

// A block's w, w^2 and w^3.
pub data Root { re: [F64; 3], im: [F64; 3] }

// The same, with a w for each lane.
pub type Powers = [Complex; 3]

pub inline fn Root.powers(self) -> Powers { [@power(0), @power(1), @power(2)] }

inline fn Root.power(self, index: Int) -> Complex {
  Complex { re: [@re[index]; lane_count], im: [@im[index]; lane_count] }
}

// How far around the circle each block's w^4 is, if the first block's is at `first`.
pub fn block_turns(first: F64, blocks: Size) -> List<F64> {
  var turns = List.filled(blocks, first)
  for block in 1..blocks {
    turns[block] = (turns[(block - 1) / 4] + F64((block - 1) % 4)) / 4.0
  }

  turns
}

// How many blocks there are in the first levels.
pub fn blocks_in(levels: Size) -> Size { (1 << (2 * levels)) / 3 }

// Lists the roots for splitting this many times, if the first block's w^4 is at `first`.
pub simd fn root_table(first: F64, levels: Size) -> List<Root> {
  simd512.enable()
  var table = List<Root>()
  for turns in block_turns(first, blocks_in(levels)) {
    powers = roots_of_unity(lanes(k => F64(k + 1) * turns / 4.0))
    table.push(Root {
      re: [powers.re[0], powers.re[1], powers.re[2]],
      im: [powers.im[0], powers.im[1], powers.im[2]],
    })
  }

  table
}

// The last two levels are done on this many terms at a time.
pub const group_size = 16

// Splits the terms again and again, until each is the polynomial's value at a root. Their number is
// a power of 4. Each group's index goes to `done` as soon as it's finished, so that the caller's
// waits for memory overlap the work on the next.
pub inline fn evaluate(edit terms: [Complex], roots: [Root], done: fn(Int, [Complex])) {
  groups = terms.size / group_size
  for group in 0..groups {
    // Split each larger block that starts with this group.
    var size = terms.size, level = 0
    while size > group_size {
      if (group * group_size) & (size - 1) == 0 {
        index = (group * group_size) >> size.trailing_zeros()
        split(edit terms.chunk(index, size), roots[blocks_in(level) + index].powers())
      }

      (size, level) = (size / 4, level + 1)
    }

    edit last = terms.chunk(group, group_size)
    block = groups / 3 + group
    split(edit last, roots[block].powers())
    for j in 0..4 {
      split(edit last.chunk(j, 4), roots[4 * block + 1 + j].powers())
    }

    done(group, last)
  }
}

// Undoes `evaluate`, except that it multiplies each term by the number of terms. It has `fill` set
// each group just before it's needed.
pub inline fn interpolate(edit terms: [Complex], roots: [Root], fill: fn(Int, edit [Complex])) {
  groups = terms.size / group_size
  for group in 0..groups {
    edit first = terms.chunk(group, group_size)
    fill(group, edit first)
    var block = groups / 3 + group
    for j in 0..4 {
      join(edit first.chunk(j, 4), roots[4 * block + 1 + j].powers())
    }

    join(edit first, roots[block].powers())

    // Join each larger block that ends with this group.
    var size = group_size
    end = (group + 1) * group_size
    while block > 0 and block % 4 == 0 {
      (block, size) = (block / 4 - 1, 4 * size)
      join(edit terms[end - size..end], roots[block].powers())
    }
  }
}

pub inline fn split(edit terms: [Complex], w: Powers) {
  n = terms.size / 4
  for i in 0..n {
    (terms[i], terms[n + i], terms[2 * n + i], terms[3 * n + i]) =
      split_terms(terms[i], terms[n + i], terms[2 * n + i], terms[3 * n + i], w)
  }
}

// Undoes a split, except that it multiplies each term by 4.
pub inline fn join(edit terms: [Complex], w: Powers) {
  n = terms.size / 4
  for i in 0..n {
    (terms[i], terms[n + i], terms[2 * n + i], terms[3 * n + i]) =
      join_terms(terms[i], terms[n + i], terms[2 * n + i], terms[3 * n + i], w)
  }
}

pub type Four = (Complex, Complex, Complex, Complex)

// Either way, a term goes through one product and two sums. That's 4 units of error, besides the
// root's own.
pub inline fn split_terms(a: Complex, b: Complex, c: Complex, d: Complex, w: Powers) -> Four {
  (bw, cw, dw) = (b.times(w[0]), c.times(w[1]), d.times(w[2]))
  (even_sum, even_gap) = (a.plus(cw), a.minus(cw))
  (odd_sum, odd_gap) = (bw.plus(dw), bw.minus(dw))
  (
    even_sum.plus(odd_sum),
    even_gap.plus_i_times(odd_gap),
    even_sum.minus(odd_sum),
    even_gap.minus_i_times(odd_gap),
  )
}

pub inline fn join_terms(a: Complex, b: Complex, c: Complex, d: Complex, w: Powers) -> Four {
  (even_sum, even_gap) = (a.plus(c), a.minus(c))
  (odd_sum, odd_gap) = (b.plus(d), b.minus(d))
  (
    even_sum.plus(odd_sum),
    even_gap.minus_i_times(odd_gap).times_conjugate(w[0]),
    even_sum.minus(odd_sum).times_conjugate(w[1]),
    even_gap.plus_i_times(odd_gap).times_conjugate(w[2]),
  )
}
