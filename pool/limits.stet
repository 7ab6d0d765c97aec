// Reckons the three things that `max_bytes` limits: a pool's number of rolls, its counts, and the
// work of choosing its dice.
part of pool

const default_max_bytes = 256 << 20

// There would be 2 to this power rolls, if each die's sides were rounded up to a power of two.
spec fn Pool.most_bits(self) -> Int {
  @dice.entry_list().sum(entry => entry.value * u64(entry.key.sides() - 1).bit_width())
    + @terms.sum(term => term.rolled * u64(term.die.sides() - 1).bit_width())
}

// That number takes a list's 24 bytes, and its limbs.
spec fn Pool.most_roll_bytes(self) -> Int { 24 + 8 * (@most_bits() + 1).ceil_div(64) }

// Each total's count may take as much.
spec fn Pool.most_bytes(self) -> Int { (@highest - @lowest + 1) * @most_roll_bytes() }

spec fn Pool.most_work(self) -> Int { @terms.sum(term => term.most_work()) }

// Every total from the lowest to the highest has a count, even one that can't be rolled.
fn Pool.counts_fit_in(self, max_bytes: Size) -> Bool {
  claim result == (@most_bytes() <= max_bytes)

  // No count is more than the number of rolls.
  @roll_bytes() <= max_bytes / (i128(@highest) - @lowest + 1)
}

fn Pool.roll_bytes(self) -> i128 {
  claim result == @most_roll_bytes() and result > 0

  var bits = i128(0)
  for die, count in @dice { bits += die.roll_bits(count) }
  spec plain_bits = bits
  prove plain_bits
    == @dice.entry_list().sum(entry => entry.value * u64(entry.key.sides() - 1).bit_width())
  for i, term in @terms {
    invariant bits
      == plain_bits + @terms[..i].sum(seen => seen.rolled * u64(seen.die.sides() - 1).bit_width())

    bits += term.die.roll_bits(term.rolled)
  }

  natural.bytes_for(bits)
}

// This is just enough for the default limit to admit 300d101dl1. Using it all takes up to 10 s.
const work_per_byte = 128

fn Pool.work_fits_in(self, max_bytes: Size) -> Bool {
  claim result == (@most_work() <= 128 * max_bytes)

  var room = i128(max_bytes) * work_per_byte
  for i, term in @terms {
    invariant 0 <= room == 128 * max_bytes - @terms[..i].sum(seen => seen.most_work())

    work = term.work() else return false
    if work > room { return false }
    room -= work
  }

  true
}
