import big { Nat }
import ../long/samples { Pattern, sample }
import ../long/words as long
import ../natural { Natural }
import ../plain { all_faces, convolution, face_counts }

type Small = Int where 0 <= it <= 14
type Faces = List<Small> where it.size <= 14
type Kind = run(Small) | listed(Faces)
type WideEnough = Int where 32 <= it <= 60

test "multiplying by a die matches convolution, and leaves the words balanced" (
  kind: Kind,
  limbs: Small,
  pattern: Pattern,
  width: WideEnough,
) {
  die = match kind {
    :run(span) => Factor.run(span + 1)
    :listed(others) => Factor.listed((others.map(face => Size(face)) + [0]).sorted())
  }

  if not has_room_for(die, width) { return }

  counts = List.filled_by(20, slot => Nat.from_limbs(sample(limbs, pattern, slot)))
  sides = Natural(u64(all_faces(die).size))
  most = Natural.from_limbs(List.filled(limbs, u64.max_value())).times(sides)
  var slots = Slots.zeros(counts.size, stride_for(most.bit_width(), width), width, 1)
  for slot, count in counts {
    for i, word in long.from_limbs(count.limbs, width) {
      if word != 0 { slots.range(slot, slot + 1)[i] = word }
    }
  }

  slots.multiply(die)
  polynomial = face_counts(die).map(count => Nat.from_u64(count))
  expect List.filled_by(
    slots.count,
    slot => Nat.from_limbs(long.to_limbs(slots.range(slot, slot + 1), width)),
  ) == convolution(counts, polynomial)[die.span()..counts.size]
  expect slots.range(0, slots.count).all(word => word.abs() <= (1 << (width - 1)) + 8)
}

test "the widest words have room for ten faces" {
  expect has_room_for(:listed(List.filled(10, 0)), 60) and has_room_for(:run(1 << 40), 60)
  expect not has_room_for(:listed(List.filled(11, 0)), 60)
}
