import ./samples { are_near, sample_terms }

test "the terms become the polynomial's values at the roots of x^n = i" {
  levels = each(2, 3)
  terms = sample_terms(1 << (2 * levels), levels)
  expected = block_turns(0.25, blocks_in(levels + 1)).last_items(terms.size).map(turns => {
    root = roots_of_unity([turns; lane_count])
    var value = complex.zero
    for term in reverse terms { value = value.times(root).plus(term) }
    value
  })

  var values = copy terms
  evaluate(edit values, root_table(0.25, levels), (_, _) => {})
  expect are_near(values, expected)
}

test "interpolating undoes evaluating" {
  levels = each(2, 3, 4, 5)
  (terms, roots) = (sample_terms(1 << (2 * levels), levels), root_table(0.25, levels))
  var found = copy terms, values = List<Complex>()
  evaluate(edit found, roots, (_, group) => { values.extend(group) })
  found.fill(complex.zero)
  interpolate(edit found, roots, (k, edit group) => {
    group.copy_from(values.chunk(k, group_size))
  })

  expect are_near(found, terms.map(term => term.scaled(F64(terms.size))))
}
