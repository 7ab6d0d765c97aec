import big { Integer }
import ./karatsuba
import ./samples { Pattern, reference_product, sample, value_of_words }

test "a shape has room for its words, and little more" {
  for size in List.filled_by(3000, i => 7 * i) + [(1 << 47) + 1, Size.max_items()] {
    table = Shape(size).table()
    room = 2 * table.height * table.strips * table.blocks * lane_count
    expect size <= room <= size + max(size / 4, 512) and room == room_for(size)
  }
}

test "it matches the reference, for factors of like and unlike sizes" {
  pattern = each(Pattern.all)
  for a_size in [1, 2, 8, 9, 64, 65, 1024, 1025] {
    a = sample(a_size, pattern, 1)
    expect multiply(a, none) == reference_product(a, a)
    for b_size in [1, 9, 65, 700] {
      b = sample(b_size, pattern, 2)
      expect multiply(a, b) == reference_product(a, b)
    }
  }
}

test "it matches the reference" (a_extra: u8, b_extra: u8, kinds: [Pattern; 2], seed: u16) {
  a = sample(Int(a_extra) + 1, kinds[0], seed)
  b = sample(Int(b_extra) + 1, kinds[1], Int(seed) + 1)
  expect multiply(a, b) == reference_product(a, b)
  expect multiply(a, none) == reference_product(a, a)
}

test "every size of leaf and of digit, filled to its last word" {
  (levels, leaf_size) = (each(5, 6), each(1..=max_leaf_size))
  (bits, size) = (DigitBits(max(leaf_size, 4)), (leaf_size << (2 * levels)) / 4)
  a = words.from_limbs(sample(size, :noise, levels), width_of(bits))[..size - 2].list() + [1, 1]
  b = a[..size - 1].reversed() + [-1]
  for other in [b, []] {
    product = multiply_words(a, other, bits) else panic("these digits are small enough")
    (x, y) =
      (value_of_words(a, 4 * bits), value_of_words(if other.is_empty() { a } else { b }, 4 * bits))
    expect value_of_words(product.words(), 4 * bits) == x.mul(y)

    var some_words = [0; 86]
    product.read(13, edit some_words)
    expect some_words == product.words()[13..99]
  }
}

// Every digit of this number is as large as a digit of 15 bits can be, and they all have one sign.
test "a product that can't be vouched for is done again with smaller digits" {
  set_time_limit(120s)

  digit = (1 << 14) - 1
  number = List.filled(26_000, digit | digit << 15 | digit << 30 | digit << 45)
  expect multiply_words(number, [], 15) is none

  limbs = words.to_limbs(number, 60)
  expect likely_digit_bits(128 * limbs.size, 64 * limbs.size) == 15
  expect multiply(limbs, none) == karatsuba.multiply(limbs, limbs)
}

test "a wrapped square is the square modulo base^size + 3" {
  (size, bits) = each((512, DigitBits(15)), (1536, DigitBits(10)), (8192, DigitBits(4)))
  width = width_of(bits)
  number = words.from_limbs(sample(size, :noise, size), width)[..size - 3].list()
  square = wrapped_square(number, size, bits) else panic("these digits are small enough")

  // The last word's carry comes around to the first.
  last_piece = square.pieces[square.pieces.size - 1]
  found = square.words() + [last_piece.carries[last_piece.carries.size - 1]]
  gap = value_of_words(number, width).pow(2).sub(value_of_words(found, width))
  modulus = Integer.from_int(1).shl(size * width).add_int(3)
  expect gap.div_rem_floor(modulus)?.remainder == Integer.from_int(0)
}
