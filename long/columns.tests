import ./weights { unweighted }
import ./samples { Pattern, sample, value_of_words }

test "a word is the sum of its digits" (block: Block, bits: DigitBits) {
  for index, word in block {
    var sum = i128(0)
    for digit in 0..digits_per_word {
      value =
        digits_of(block, index / 2, bits)[index % 2 * 4 + digit].to_int() else panic("not finite")
      expect digit == digits_per_word - 1 or value.abs() <= 1 << (bits - 1)
      sum += i128(value) << (digit * bits)
    }

    expect sum == word
  }
}

type Digit = Int where -(1 << 50) <= it <= 1 << 50

test "a block and its carry are the sum of their digits" (digits: [Digit; 32], bits: DigitBits) {
  (block, carry) = block_of(digit => lanes(k => F64(digits[4 * k + digit]) + whole), -77, bits)
  expect value_of_words(block.list() + [carry], width_of(bits))
    == value_of_words(digits.map(digit => Int(digit)), bits).add_int(-77)
}

test "restoring a strip undoes its transform" (kind: Pattern, bits: DigitBits, size: u8) {
  number = words.from_limbs(sample(Int(size) * bits / 8, kind, size), width_of(bits))
  (table, roots) = (Table { height: 16, strips: 1, blocks: 2 }, fourier.root_table(0.25, 2))
  piece = restore(
    transform(number, table, 0, roots, unweighted, bits).tiles,
    table,
    0,
    roots,
    unweighted,
    1.0 / 16.0,
    bits,
  )

  var found = piece.words + [0]
  for row, carry in piece.carries { found[(row + 1) * 2 * lane_count] += carry }
  expect value_of_words(found, width_of(bits)) == value_of_words(number, width_of(bits))
}

test "a strip's energy is the sum of its digits' squares" {
  (table, roots) = (Table { height: 16, strips: 2, blocks: 1 }, fourier.root_table(0.25, 2))
  number = List.filled(8, 3 - (5 << 10)) + List.filled(8, 99) + List.filled(240, 0) + [7 << 30]
  expect transform(number, table, 0, roots, unweighted, 10).energy == 8.0 * 34.0 + 49.0
}
