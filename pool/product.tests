import ../plain { by_total, roll_counts }
import ../pool { Pool }

fn matches_one_at_a_time(kinds: [(Size, List<Int>)]) -> Bool {
  var pool = Pool()
  for (count, faces) in kinds { pool.add(count, Die.custom(faces)) }

  totals = pool.distribution()
  by_total(totals.lowest, totals.counts)
    == roll_counts(kinds.flat_map(((count, faces)) => List.filled(count, faces)))
}

test "a pool with many kinds of dice is counted in groups" {
  kinds = List.filled_by(45, k => (Size(1 + k % 3), [-k, -k, 1 - k, 2 - k, k % 4 + 3 - k].list()))
  expect groups_of(Map.of(kinds, ((count, faces)) => (Die.custom(faces), count))).size == 2
  expect matches_one_at_a_time(kinds)
}

test "a die with many listed faces, on each side of every limit" {
  faces = List.filled_by(each(10, 11, 170, 171, max_passes, max_passes + 1), k => k * k % 7)
  expect matches_one_at_a_time([(2, [1, 2, 3]), (Size(11), faces), (3, [0, 5])])
}
