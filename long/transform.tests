import ./modular { primes }
import ./samples { Pattern, sample }

fn matches_plain(terms: [u64], a: [u64], b: [u64], prime: Prime) -> Bool {
  var expected = List.filled(terms.size, u64(0))
  for i, x in a {
    for j, y in b {
      expected[i + j] = (expected[i + j] + prime.times(x, y)) % prime.modulus
    }
  }

  terms.map(term => reduce_once(term, prime.modulus)) == expected
}

test "a shape has room for its terms, and little more" {
  for terms in List.filled_by(3000, i => i + 1) + [(1 << 47) + 1, Size.max_items()] {
    size = Shape(terms).size()
    expect terms <= size <= terms + terms / 4 + 1
  }
}

test "every size of leaf, filled to its last term" {
  prime = each(primes)
  for levels in 1..=4 {
    for leaf_size in 1..=max_leaf_size {
      shape = Shape { leaf_size, levels }
      a = sample(shape.size() / 2, :noise, levels)
      b = sample(shape.size() / 2 + 1, :noise, leaf_size)
      expect matches_plain(convolve(a, b, shape, prime), a, b, prime)
      expect matches_plain(convolve(a, none, shape, prime), a, a, prime)
    }
  }
}

test "it matches term-by-term convolution" (a_extra: u8, b_extra: u8, kind: Pattern, seed: u16) {
  a = sample(Int(a_extra) + 1, kind, seed)
  b = sample(Int(b_extra) + 1, kind, Int(seed) + 1)
  prime = primes[seed % 3]
  expect matches_plain(convolve(a, b, Shape(a.size + b.size - 1), prime), a, b, prime)
}

// Random residues are never all this large at once.
test "a leaf of the largest residues doesn't overflow" {
  prime = each(primes)
  largest = [4 * prime.modulus - 1; max_leaf_size]
  var leaf = copy largest
  multiply_leaf(edit leaf, largest, prime.factor(1), prime.modulus)
  for term in leaf {
    expect term < 2 * prime.modulus
    expect prime.times(term, prime.power(2, 64)) == max_leaf_size
  }
}
