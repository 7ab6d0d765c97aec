import big { Nat }
import ./samples { Pattern, sample, value_of_words }

test "a word is its carry and its rest" (word: Int, width: Width) {
  expect (i128(carry_of(word, width)) << width) + rest_of(word, width) == word
  expect rest_of(word, width).abs() <= 1 << (width - 1)
}

test "limbs become balanced words, and come back" (size: u8, kind: Pattern, width: Width) {
  limbs = sample(size, kind, width)
  words = from_limbs(limbs, width)
  expect value_of_words(words, width) == Nat.from_limbs(limbs).to_integer()
  expect words.all(word => word.abs() <= 1 << (width - 1))
  expect Nat.from_limbs(to_limbs(words, width)) == Nat.from_limbs(limbs)
}

test "words that aren't balanced are carried" {
  expect to_limbs([-1, 1 << 40, -255, 0], 32) == [0xffff_ffff_ffff_ffff, 0, 0]
}

test "a schoolbook square matches the reference" (size: u8, kind: Pattern, width: Width) {
  number = from_limbs(sample(size / 8, kind, width), width)
  value = value_of_words(number, width)
  expect value_of_words(schoolbook_square(number, width), width) == value.mul(value)
}

test "the largest balanced words can be squared" {
  number = List.filled(256, -(1 << 59))
  value = value_of_words(number, 60)
  expect value_of_words(schoolbook_square(number, 60), 60) == value.mul(value)
}
