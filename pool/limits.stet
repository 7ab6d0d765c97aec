// Reckons the three things that `max_bytes` limits: a pool's number of rolls, its counts, and the
// work of choosing its dice.
part of pool

const default_max_bytes = 256 << 20

// These three are README.md's rules, for use in claims.
spec fn Pool.most_roll_bytes(self) -> Int { sizes.bytes_per_count(@all_dice()) }

spec fn Pool.most_bytes(self) -> Int { (@highest - @lowest + 1) * @most_roll_bytes() }

spec fn Pool.most_work(self) -> Int { @terms.sum(term => term.most_work()) }

// Every total from the lowest to the highest has a count, even one that can't be rolled.
fn Pool.counts_fit_in(self, max_bytes: Size) -> Bool {
  claim result == (@most_bytes() <= max_bytes)

  // No count is more than the number of rolls.
  @roll_bytes() <= max_bytes / (i128(@highest) - @lowest + 1)
}

fn Pool.roll_bytes(self) -> i128 {
  claim result == @most_roll_bytes() and result > 0

  var bits = i128(0)
  for die, count in @dice { bits += die.roll_bits(count) }
  spec plain_bits = bits
  prove plain_bits == sizes.bits_of(@plain_dice())
  for i, term in @terms {
    invariant bits == plain_bits + sizes.bits_of(@terms[..i].map(seen => (seen.die, seen.rolled)))

    bits += term.die.roll_bits(term.rolled)
  }

  natural.bytes_for(bits)
}

// This is just enough for the default limit to admit 300d101dl1. Using it all takes up to 10 s.
const work_per_byte = 128

fn Pool.work_fits_in(self, max_bytes: Size) -> Bool {
  claim result == (@most_work() <= 128 * max_bytes)

  var room = i128(max_bytes) * work_per_byte
  for i, term in @terms {
    invariant 0 <= room == 128 * max_bytes - @terms[..i].sum(seen => seen.most_work())

    work = term.work() else return false
    if work > room { return false }
    room -= work
  }

  true
}
