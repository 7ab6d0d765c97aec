// Why chosen_sums.stet adds up the rises of floors.stet, and its answer's slots are the counts.
part of chosen_sums

spec fn are_binomials(row: [Natural], count: Int) -> Bool {
  every k, binomial in row { binomial.value() == picked(count, k, 1) }
}

spec fn are_low_rolls(rolls: [Natural], dice: Int) -> Bool {
  every floor, number in rolls { number.value() == (floor + 1).power(dice) }
}

spec fn Plan.floored(self, faces: [Int], floor: Int) -> Int {
  floored_at(faces, [], @rolled, @kept, floor, @x())
}

proof fn places_are_powers(stride: Int, exponent: Int) {
  require stride >= 0, exponent >= 0
  claim long.place(exponent * stride) == long.place(stride).power(exponent)
  decreases exponent

  if exponent > 0 {
    places_are_powers(stride, exponent - 1)
    long.places_multiply((exponent - 1) * stride, stride)
  }
}

proof fn faces_are_up_to_the_span(die: Factor) {
  require die.is_valid()
  claim listing.are_up_to(die.faces(), die.span()) and die.faces().size == die.sides()
  claim if die is :listed(faces) { faces[0] == 0 }
}

// A slot holds the number of rolls, so no count carries into the next.
proof fn slots_are_the_counts(found: [Natural], die: Factor, rolled: Int, kept: Int, x: Int) {
  require 0 <= kept <= rolled, die.is_valid(), Int(die.sides()).power(rolled) < x, x > 0
  require every count in found { count.value() < x }
  require found.is_empty() or found[found.size - 1].value() > 0
  require value_at(found, x) == floored_at(die.faces(), [], rolled, kept, 0, x)

  spec places = Places { from: rolled - kept, to: rolled }
  claim counts_the_rolls(found, die, rolled, places)

  (faces, terms) = (die.faces(), max(found.size, die.span() * kept + 1))
  floors.lowest_floor_changes_nothing(faces, [], rolled, kept, die.span(), terms, x)
  prove every k in 0..terms { 0 <= ways_to_keep(faces, [], rolled, places, k) < x } by {
    listing.ways_are_within_rolls(faces, [], rolled, places, k)
  }

  kronecker.digits_are_unique(found, k => ways_to_keep(faces, [], rolled, places, k), terms, x)

  // Neither ends with a zero, so they have the same size.
  prove faces[faces.size - 1] == die.span()
  listing.top_total_can_be_rolled(faces, [], rolled, places, die.span())
  if found.size - 1 > die.span() * kept {
    listing.totals_are_in_range(faces, [], rolled, places, found.size - 1, die.span())
  }
}

proof fn mirroring_turns_the_faces(die: Factor, mirrored: Factor) {
  require die.is_valid(), mirrored == die.mirrored()
  claim mirrored.span() == die.span()
  claim mirrored.is_valid()
    and mirrored.faces() == listing.turned(die.faces(), die.span()).reversed()
}

proof fn reversing_counts_the_lowest(
  counts: [Natural],
  die: Factor,
  mirrored: Factor,
  rolled: Int,
  kept: Int,
) {
  require 0 <= kept <= rolled, die.is_valid(), mirrored.span() == die.span()
  require mirrored.faces() == listing.turned(die.faces(), die.span()).reversed()
  require counts_the_rolls(counts, mirrored, rolled, Places { from: rolled - kept, to: rolled })

  spec places = Places { from: 0, to: kept }
  claim counts_the_rolls(counts.reversed(), die, rolled, places)

  prove every total, count in counts.reversed() {
    count.value() == ways_to_keep(die.faces(), [], rolled, places, total)
  } by {
    listing.lowest_are_highest_when_turned(die.faces(), [], rolled, kept, total, die.span())
  }
}

spec fn Plan.listed_rise(self, low_sides: Int, floor: Int, high_faces: [Size]) -> Rise {
  high = high_faces.sum(face => @x().power(face - floor))
  Rise { low_sides, high, lift: @x().power((high_faces.first() else 0) - floor) }
}

proof fn a_listed_rise_adds(plan: Plan, faces: [Size], i: Int) {
  require 0 < i < faces.size, faces.is_sorted(), faces[i - 1] != faces[i]

  spec (all, floor) = (faces.map(face => Int(face)), faces[i - 1])
  claim plan.floored(all, faces[i]) - plan.floored(all, floor)
    == plan.listed_rise(i, floor, faces[i..]).added(plan.rolled, plan.kept, 0)
      * plan.x().power(floor * plan.kept)

  x = plan.x()
  prove every face in all[i..] { face >= faces[i] > floor }
  prove all.count(face => face <= floor) == i
  prove high_at(all[..i], floor, x) == 0
  prove rise_of(all, floor, faces[i], x) == plan.listed_rise(i, floor, faces[i..])
  floors.a_rise_adds(all, [], plan.rolled, plan.kept, floor, faces[i], x)
}

spec fn Plan.run_rise(self, sides: Int, floor: Int) -> Rise {
  Rise { low_sides: floor + 1, high: high_at(range_list(0, sides), floor, @x()), lift: @x() }
}

// One floor's share of `run_rises`' sum, when it has come down to k dice above the floor.
spec fn Plan.run_part(self, sides: Int, floor: Int, k: Int) -> Int {
  @x().power(floor * (@kept - k)) * (@x().power(sides) - @x().power(floor + 1)).power(k)
    * @run_rise(sides, floor).added(@rolled, @kept, k)
}

// These add up the floors that are under `end`.
spec fn Plan.run_parts(self, sides: Int, end: Int, k: Int) -> Int {
  decreases max(end, 0)

  if end <= 0 { 0 } else { @run_parts(sides, end - 1, k) + @run_part(sides, end - 1, k) }
}

spec fn Plan.run_terms(self, sides: Int, end: Int, k: Int) -> Int {
  decreases max(end, 0)

  if end <= 0 { return 0 }
  @run_terms(sides, end - 1, k) + picked(@rolled, k, end) * @run_term(sides, end - 1, k)
}

proof fn run_parts_start_at_nothing(plan: Plan, sides: Int, end: Int) {
  claim plan.run_parts(sides, end, plan.kept) == 0
  decreases max(end, 0)

  if end > 0 { run_parts_start_at_nothing(plan, sides, end - 1) }
}

proof fn geometric_series(sides: Int, floor: Int, x: Int) {
  require sides >= 0, floor >= 0
  claim (x - 1) * x.power(floor) * high_at(range_list(0, sides), floor, x)
    == if sides > floor { x.power(sides) - x.power(floor + 1) } else { 0 }
  claim range_list(0, sides).count(face => face <= floor) == min(sides, floor + 1)
  decreases sides

  if sides > 0 { geometric_series(sides - 1, floor, x) }
  if sides - 1 > floor { power_of_sum(x, floor, sides - 1 - floor) }
}

proof fn run_part_step(plan: Plan, sides: Int, floor: Int, k: Int) {
  require 0 <= floor < sides, 0 <= k < plan.kept
  claim plan.run_part(sides, floor, k + 1)
    == (plan.x() - 1) * (
      plan.run_part(sides, floor, k)
        - picked(plan.rolled, k, floor + 1) * plan.run_term(sides, floor, k)
    )

  (x, rise) = (plan.x(), plan.run_rise(sides, floor))
  top = x.power(sides) - x.power(floor + 1)
  rest =
    x.power(floor * (plan.kept - k - 1)) * top.power(k) * rise.added(plan.rolled, plan.kept, k + 1)
  geometric_series(sides, floor, x)
  power_of_sum(x, floor * (plan.kept - k - 1), floor)
  prove plan.run_part(sides, floor, k + 1) == top * rest
  prove rise.added(plan.rolled, plan.kept, k)
    == picked(plan.rolled, k, floor + 1) * (x.power(plan.kept - k) - 1)
      + rise.high * rise.added(plan.rolled, plan.kept, k + 1)
}

proof fn run_parts_step(plan: Plan, sides: Int, end: Int, k: Int) {
  require 0 <= end < sides, 0 <= k < plan.kept
  claim plan.run_parts(sides, end, k + 1)
    == (plan.run_parts(sides, end, k) - plan.run_terms(sides, end, k)) * (plan.x() - 1)
  decreases end

  if end > 0 {
    run_parts_step(plan, sides, end - 1, k)
    run_part_step(plan, sides, end - 1, k)
  }
}

proof fn run_rises_add_up(plan: Plan, sides: Int, end: Int) {
  require 0 <= end < sides

  spec faces = range_list(0, sides)
  claim plan.run_parts(sides, end, 0) == plan.floored(faces, end) - plan.floored(faces, 0)

  decreases end

  if end > 0 {
    run_rises_add_up(plan, sides, end - 1)
    geometric_series(sides, end - 1, plan.x())
    prove rise_of(faces, end - 1, end, plan.x()) == plan.run_rise(sides, end - 1)
    floors.a_rise_adds(faces, [], plan.rolled, plan.kept, end - 1, end, plan.x())
  }
}

proof fn signs_alternate(number: Int, exponent: Int) {
  require exponent >= 0
  claim (-number).power(exponent)
    == if exponent % 2 == 0 { number.power(exponent) } else { -number.power(exponent) }
  decreases exponent

  if exponent > 0 { signs_alternate(number, exponent - 1) }
}

proof fn a_binomial_term(
  x: Int,
  sides: Int,
  floor: Int,
  lifted: Int,
  k: Int,
  i: Int,
  plus: Int,
  minus: Int,
  ways: Int,
  part: Int,
) {
  require sides >= 0, floor >= 0, lifted >= 0, 0 <= i <= k, part == ways * picked(k, i, 1)

  spec before = sides * (k - i) + (floor + 1) * i + floor * lifted

  require (plus, minus)
    == if i % 2 == 0 { (before + lifted, before) } else { (before, before + lifted) }

  spec lift = x.power(floor * lifted) * (x.power(lifted) - 1)
  claim part * (x.power(plus) - x.power(minus))
    == ways * lift * picked(k, i, x.power(sides)) * (-x.power(floor + 1)).power(i)

  floors.picked_is_a_binomial(k, i, x.power(sides))
  signs_alternate(x.power(floor + 1), i)
  power_of_power(x, sides, k - i)
  power_of_power(x, floor + 1, i)
  power_of_sum(x, sides * (k - i), (floor + 1) * i)
  power_of_sum(x, sides * (k - i) + (floor + 1) * i, floor * lifted)
  power_of_sum(x, before, lifted)
}
