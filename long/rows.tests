import ./samples { are_near, sample_terms }

fn plain_product(a: [Complex], b: [Complex], root: Complex) -> List<Complex> {
  var product = List.filled(2 * a.size, complex.zero)
  for i, x in a {
    for j, y in b { product[i + j] = product[i + j].plus(x.times(y)) }
  }

  List.filled_by(a.size, k => product[k].plus(product[a.size + k].times(root)))
}

test "products and squares match term-by-term ones, for every size of leaf" {
  (levels, leaf_size) = (each(1, 2), each(min_leaf_size..=max_leaf_size))
  leaves = 1 << (2 * levels)
  (a, b) = (sample_terms(leaves * leaf_size, 1), sample_terms(leaves * leaf_size, 2))
  turns = lanes(k => F64(9 * k) / 64.0)
  (roots, factors) = (fourier.root_table(0.0, levels), level_factors(turns, levels))

  var product = copy a, scraps = copy b, squared = copy a
  multiply(edit product, edit scraps, roots, factors)
  square(edit squared, roots, factors)

  (root, scale) = (roots_of_unity(turns), 2.0 / F64(leaves))
  expect are_near(product.map(term => term.scaled(scale)), plain_product(a, b, root))
  expect are_near(squared.map(term => term.scaled(scale)), plain_product(a, a, root))
}
