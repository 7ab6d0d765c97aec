// Writes integers of up to 64 limbs in decimal.
//
// A number is cut into pieces, and each is multiplied by the decimal digits of its place, which are
// in a table. Unlike dividing by a power of ten again and again, that can be done in vectors.
import cpu/simd512
import ./complex { Lanes, lane_count }
import ./limbs
import ./words

// A group is eight digits.
const group_base = u64(100_000_000)

// With these, a group's sum of products fits in 64 bits.
const piece_bits = 30
pub const max_limbs = 64
const max_pieces = 64 * max_limbs / piece_bits + 1

type Piece = u32 where it < 1 << piece_bits
type Group = u32 where it < group_base

// columns[c] has groups 8c to 8c + 7 of each piece's place, from the first that's so long.
const columns = place_columns()

fn place_columns() -> List<List<Lanes<Group>>> {
  var table = List<List<Lanes<Group>>>(), place: List<u64> = [1]
  for _ in 0..max_pieces {
    table.grow_to(place.size.ceil_div(lane_count), [])
    for c, edit column in table {
      var groups = [Group(0); lane_count]
      for k, group in place.chunk_up_to(c, lane_count) { groups[k] = Group(group) }
      column.push(groups)
    }

    for edit group in place { group <<= piece_bits }
    carry(edit place)
  }

  table
}

pub fn text(number: [u64]) -> Text {
  require number.size <= max_limbs

  if number.size <= 1 { return "{number.first() else 0}" }

  var pieces = [Piece(0); max_pieces]
  count = (64 * number.size).ceil_div(piece_bits)
  for i in 0..count {
    pieces[i] = Piece(words.bits_at(number, i * piece_bits, piece_bits))
  }

  var groups = sums_of_places(pieces[..count])
  carry(edit groups)
  limbs.trim(edit groups)

  var halves = List.filled(2 * groups.size, u16(0))
  for i, group in groups {
    at = halves.size - 2 * i
    (halves[at - 2], halves[at - 1]) = (u16(group / 10_000), u16(group % 10_000))
  }

  var digits = digits_of(halves)
  digits.remove_range(0, digits.skip(0, "0"))
  digits.into_text() else panic("digits are text")
}

// Returns the number's groups, lowest first, before any carrying.
simd fn sums_of_places(pieces: [Piece]) -> List<u64> {
  require pieces.size <= max_pieces

  simd512.enable()
  var groups = List<u64>()
  groups.reserve(2 * pieces.size + 2 * lane_count)
  for column in columns {
    first = max_pieces - column.size
    if first >= pieces.size { break }

    var sums = [u64(0); lane_count]
    for i in first..pieces.size {
      for k in 0..lane_count { sums[k] += u64(column[i - first][k]) * u64(pieces[i]) }
    }

    groups.extend(sums)
  }

  groups
}

// Leaves each group under the base.
fn carry(edit groups: List<u64>) {
  var over = u64(0)
  for edit group in groups {
    sum = group + over
    (over, group) = (sum / group_base, sum % group_base)
  }

  while over > 0 {
    groups.push(over % group_base)
    over /= group_base
  }
}

// Writes four digits for each half of a group.
simd fn digits_of(halves: [u16]) -> List<u8> {
  var digits = List<u8>()
  digits.put_le32s(halves, half => {
    (high, low) = (half / 100, half % 100)
    (first, last) = ((high / 10) | ((high % 10) << 8), (low / 10) | ((low % 10) << 8))
    u32(first) | (u32(last) << 16) | 0x3030_3030
  })

  digits
}
