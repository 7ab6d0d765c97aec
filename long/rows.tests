import ./samples { are_near, sample_terms }

fn plain_product(a: [Complex], b: [Complex], root: Complex) -> List<Complex> {
  var product = List.filled(2 * a.size, complex.zero)
  for i, x in a {
    for j, y in b { product[i + j] = product[i + j].plus(x.times(y)) }
  }

  List.filled_by(a.size, k => product[k].plus(product[a.size + k].times(root)))
}

fn tiles_of(terms: [Complex], leaf_size: Size) -> List<Tile> {
  terms.chunks(leaves_per_tile * leaf_size).map(tile => tile.list())
}

test "products and squares match term-by-term ones, for every size of leaf" {
  (levels, leaf_size) =
    each(List.filled_by(max_leaf_size, k => (3, k + 1)) + [(4, 1), (4, 3), (5, 1)])
  leaves = 1 << (2 * levels)
  (a, b) = (sample_terms(leaves * leaf_size, 1), sample_terms(leaves * leaf_size, 2))
  turns = lanes(k => F64(9 * k) / 64.0)
  (roots, factors) = (fourier.root_table(0.0, levels), level_factors(turns, levels))

  var product = tiles_of(a, leaf_size), scraps = tiles_of(b, leaf_size)
  multiply(edit product, edit scraps, roots, factors)
  var squared = tiles_of(a, leaf_size)
  square(edit squared, roots, factors)

  for (found, other) in [(product, b), (squared, a)] {
    expected = plain_product(a, other, roots_of_unity(turns))
    expect are_near(found.flatten().map(term => term.scaled(2.0 / F64(leaves))), expected)
  }
}
