// An upper bound on a long product, kept as its leading bits and rounded up. Slots are sized by one
// of these, so that their proof doesn't rest on long multiplication.

const leading_limit = 1 << 62

pub type Ceiling { leading: Int, shift: Size } where 0 <= leading < leading_limit

pub spec fn Ceiling.value(self) -> Int { @leading * pow2(@shift) }

pub fn Ceiling.new(number: Size) -> Ceiling {
  claim result.value() == number

  Ceiling { leading: number, shift: 0 }
}

pub fn Ceiling.times(self, other: Ceiling) -> Ceiling {
  claim result.value() >= @value() * other.value()

  var leading = i128(@leading) * other.leading, shift: Size = @shift + other.shift
  proof pow2_of_sum(@shift, other.shift)
  while leading >= leading_limit {
    invariant leading >= 0 and leading * pow2(shift) >= @value() * other.value()
    decreases leading

    (leading, shift) = ((leading + 1) / 2, shift + 1)
  }

  Ceiling { leading: Int(leading), shift }
}

pub fn Ceiling.bit_width(self) -> Size {
  claim @value() < pow2(result)

  leading_bits = u64(@leading).bit_width()
  proof pow2_is_shift(leading_bits)
  proof pow2_of_sum(leading_bits, @shift)
  leading_bits + @shift
}
