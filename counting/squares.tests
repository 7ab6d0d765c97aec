import big { Nat }
import ../long/samples { Pattern, sample }
import ../long/words as long
import ../plain { convolution }

test "a fold fills its transform, has room for every slot, and saves work" (
  slots: u16,
  stride: u8,
) {
  whole = Layout { slots: Int(slots) + 1, stride: Int(stride) + 1 }
  folded = whole.folded() else return
  fold = folded.fold else panic("it's a fold")
  expect fold >= whole.slots and folded.stride >= whole.stride
  expect fold * folded.stride == folded.size() < whole.size()
}

test "a folded square matches convolution up to its middle" {
  (slots, stride, fold) = each((21, 16, 64), (41, 16, 64), (64, 16, 64), (99, 12, 128))
  (pattern, bits) = (each(Pattern.all), each(DigitBits(10), DigitBits(15)))
  counts = List.filled_by(slots, k => Nat.from_limbs(sample(3, pattern, min(k, slots - 1 - k))))
  expected = convolution(counts, counts)[..slots].list()

  (width, layout) = (width_of(bits), Layout { slots, stride, fold })
  var number = List<Int>()
  for slot, count in counts {
    number.extend(long.from_limbs(count.limbs, width))
    number.grow_to((slot + 1) * layout.stride, 0)
  }

  square = Square.of(number, layout, bits) else panic("these digits are small enough")
  for first in [0, 17, slots - 1] {
    var found = List.filled((slots - first) * layout.stride, 0)
    square.read(first, edit found)
    expect found.chunks(layout.stride).map(slot => Nat.from_limbs(long.to_limbs(slot, width)))
      == expected[first..]
    expect found.all(word => word.abs() <= 3 << (width - 2))
  }
}
