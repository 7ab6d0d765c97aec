import ./samples { Pattern, sample, value_of_words }

test "a word is the sum of its digits" (word: Int, bits: DigitBits) {
  var sum = i128(0)
  for digit in 0..digits_per_word {
    value = digits_of([word; lane_count], digit, bits)[0].to_int() else panic("not finite")
    expect digit == digits_per_word - 1 or value.abs() <= 1 << (bits - 1)
    sum += i128(value) << (digit * bits)
  }

  expect sum == word
}

type Digit = Int where -(1 << 50) <= it <= 1 << 50

test "a block and its carry are the sum of their digits" (digits: [Digit; 32], bits: DigitBits) {
  (block, carry) =
    block_of(digit => lanes(k => 8.0 * F64(digits[4 * k + digit]) + 3.0), 0.125, bits)
  expect value_of_words(block.list() + [carry], width_of(bits))
    == value_of_words(digits.map(digit => Int(digit)), bits)
}

test "restoring a strip undoes its transform" (kind: Pattern, bits: DigitBits, size: u8) {
  number = words.from_limbs(sample(Int(size) * bits / 16, kind, size), width_of(bits))
  roots = fourier.root_table(0.25, 2)
  piece = restore(transform(number, 0, 1, 16, roots, bits).tiles, roots, 1.0 / 16.0, bits)

  var found = List<Int>()
  for row, block in piece.blocks {
    found.extend(block)
    if row > 0 { found[row * lane_count] += piece.carries[row - 1] }
  }

  expect value_of_words(found, width_of(bits)) == value_of_words(number, width_of(bits))
}

test "a strip's energy is the sum of its digits' squares" {
  number = List.filled(8, 3 - (5 << 10)) + List.filled(8, 99) + [7 << 30]
  expect transform(number, 0, 2, 16, fourier.root_table(0.25, 2), 10).energy == 8.0 * 34.0 + 49.0
}
