import big { Integer }
import ./karatsuba
import ./samples { Pattern, reference_product, sample, value_of_words }

test "a shape has room for its words, and little more" {
  for size in List.filled_by(3000, i => 7 * i) + [(1 << 47) + 1, Size.max_items()] {
    table = Shape(size).table()
    room = 2 * table.height * table.strips * table.blocks * lane_count
    expect size <= room <= size + max(size / 4, 512) and room == room_for(size)
  }
}

test "it matches the reference, for factors of like and unlike sizes" {
  pattern = each(Pattern.all)
  for a_size in [0, 1, 2, 8, 9, 64, 65, 1024, 1025] {
    a = sample(a_size, pattern, 1)
    expect multiply(a, none) == reference_product(a, a)
    for b_size in [0, 1, 9, 65, 700] {
      b = sample(b_size, pattern, 2)
      expect multiply(a, b) == reference_product(a, b)
    }
  }
}

test "it matches the reference" (a_extra: u8, b_extra: u8, kinds: [Pattern; 2], seed: u16) {
  a = sample(Int(a_extra) + 1, kinds[0], seed)
  b = sample(Int(b_extra) + 1, kinds[1], Int(seed) + 1)
  expect multiply(a, b) == reference_product(a, b)
  expect multiply(a, none) == reference_product(a, a)
}

test "every size of leaf and of digit, filled to its last word" {
  (levels, leaf_size) = (each(5, 6), each(1..=max_leaf_size))
  (bits, size) = (DigitBits(max(leaf_size, 4)), (leaf_size << (2 * levels)) / 4)
  a = words.from_limbs(sample(size, :noise, levels), width_of(bits))[..size - 2].list() + [1, 1]
  b = a[..size - 1].reversed() + [-1]
  for other in [some(b), none] {
    product = multiply_words(a, other, bits) else panic("these digits are small enough")
    (x, y) = (value_of_words(a, 4 * bits), value_of_words(other else a, 4 * bits))
    expect value_of_words(product.words(), 4 * bits) == x.mul(y)

    var some_words = [0; 86]
    product.read(13, edit some_words)
    expect some_words == product.words()[13..99]
  }
}

// Every digit of this number is as large as a digit of 15 bits can be, and they all have one sign.
test "a product that can't be vouched for is done again with smaller digits" {
  set_time_limit(120s)

  digit = (1 << 14) - 1
  number = List.filled(26_000, digit | digit << 15 | digit << 30 | digit << 45)
  expect multiply_words(number, none, 15) is none

  limbs = words.to_limbs(number, 60)
  expect likely_digit_bits(128 * limbs.size, 64 * limbs.size) == 15
  expect multiply(limbs, none) == karatsuba.multiply(limbs, limbs)
}

test "a wrapped square is the square modulo base^size + 3" {
  (size, bits) = each((512, DigitBits(15)), (1536, DigitBits(10)), (8192, DigitBits(4)))
  width = width_of(bits)
  number = words.from_limbs(sample(size, :noise, size), width)[..size - 3].list()
  square = wrapped_square(number, size, bits) else panic("these digits are small enough")

  // The last word's carry comes around to the first.
  last_piece = square.pieces[square.pieces.size - 1]
  found = square.words() + [last_piece.carries[last_piece.carries.size - 1]]
  gap = value_of_words(number, width).pow(2).sub(value_of_words(found, width))
  modulus = Integer.from_int(1).shl(size * width).add_int(3)
  expect gap.div_rem_floor(modulus)?.remainder == Integer.from_int(0)
}

// The units are worked by hand from the argument above `is_exact`, so that a change to the bound
// has to be argued for here too.
test "a product is exact just while its worst error is under 0.49" {
  (shape, wraps, units) = each(
    (Shape { column_levels: 2, row_levels: 3, leaf_size: 1 }, false, 136.0),
    (Shape { column_levels: 2, row_levels: 3, leaf_size: 1 }, true, 172.0),
    (Shape { column_levels: 2, row_levels: 3, leaf_size: 15 }, false, 164.0),
    (Shape { column_levels: 3, row_levels: 3, leaf_size: 4 }, false, 160.0),
    (Shape { column_levels: 6, row_levels: 7, leaf_size: 9 }, false, 344.0),
    (Shape { column_levels: 6, row_levels: 7, leaf_size: 9 }, true, 380.0),
  )

  // Only the product of the energies counts, however unlike they are.
  for skew in [1.0, 3.0, 1e6, 1e-6] {
    for (error, is_exact) in [(0.0, true), (0.4899, true), (0.4901, false), (0.5, false)] {
      energy = error.ldexp(53) / units
      expect shape.is_exact(energy * skew, energy / skew, wraps) == is_exact
    }
  }
}

// With digits of 15 bits, each of the first `loud` words has an energy of 2^34.
fn loud_words(loud: Size) -> List<Int> { List.filled(loud, 1 << 62) + List.filled(2048 - loud, 0) }

// This product has 150 units of error, so the root of a_loud * b_loud has to be under 1712.7.
test "the bound is given the energies of both factors" {
  (a_loud, b_loud, is_accepted) =
    each((2048, 1432, true), (2048, 1433, false), (1432, 2048, true), (1433, 2048, false))
  (a, b) = (loud_words(a_loud), loud_words(b_loud))
  found = multiply_words(a, b, 15).map(product => value_of_words(product.words(), 60))
  expect found == if is_accepted { value_of_words(a, 60).mul(value_of_words(b, 60)) } else { none }
}

// Weights make that 186 units, and multiply word j's energy by 9^(j / 4096).
test "a square's bound counts its weights, if it wraps" {
  expect square_words(loud_words(1712), 15) is not none
  expect square_words(loud_words(1713), 15) is none
  expect wrapped_square(loud_words(1033), 4096, 15) is not none
  expect wrapped_square(loud_words(1034), 4096, 15) is none
}

// Rounding errors are largest when the digits are all extreme, and add up at one frequency. These
// squares have 194 units of error, which allows 21,190 such words.
test "the loudest balanced numbers that are accepted are squared exactly" {
  set_time_limit(120s)

  (even, odd) = each((16_383, 16_383), (16_383, -16_383))
  word = even + (odd << 15) + (even << 30) + (odd << 45)
  expect square_words(List.filled(21_191, word), 15) is none

  number = List.filled(21_190, word)
  square = square_words(number, 15) else panic("it's just within the bound")
  expect value_of_words(square.words(), 60) == value_of_words(number, 60).pow(2)
}

// README.md's allowance of 24 times the limit rests on this. Each digit takes a 64-bit float for
// each factor, and up to a quarter more in padding, which makes 18 times. The rest is for the
// factors and the answer.
test "a product of 256 MiB never needs digits under 9 bits" {
  product_bits = 8 * (256 << 20)
  loudest = F64(product_bits / 2 / 9) * F64(1 << 16)
  expect likely_digit_bits(product_bits, product_bits / 2) >= 9
  expect Shape(product_bits / width_of(9)).is_exact(loudest, loudest, false)
}
