import big { Nat }

test "packing, worked by hand" {
  coefficients = [Natural(0x12), Natural(0), Natural(0xfff), Natural(0x3)]
  expect pack(coefficients, 12) == Natural(0x003_fff_000_012)
  expect unpack(Natural(0x003_fff_000_012), 12) == coefficients
  expect unpack(Natural(0), 12).is_empty()
}

test "full slots stay apart, at every width and every shift" {
  for width in 1..=193 {
    full = Natural { limbs: Nat.from_limbs([u64.max_value(); 4]).low_bits(width).limbs }
    coefficients = List.filled_by(130, slot => if slot % 3 == 1 { Natural(0) } else { full })
    expect unpack(pack(coefficients, width), width) == coefficients
  }
}

test "packing gives the value at 2^width" (coefficients: List<Natural>, spare_bits: u8) {
  width = widest(coefficients) + spare_bits
  var expected = Nat.zero()
  for coefficient in reverse coefficients {
    expected = expected.shl(width).add(Nat.from_limbs(coefficient.limbs))
  }

  expect pack(coefficients, width).limbs == expected.limbs
}

test "unpacking loses no bit" (number: Natural, extra_bits: u8) {
  width = Int(extra_bits) + 1
  expect pack(unpack(number, width), width) == number
}
