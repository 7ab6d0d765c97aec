// The first and last stages of a long product, which turn words into complex terms and back.
//
// A number of 2n digits becomes n terms, whose real parts are its low half and whose imaginary
// parts are its high half. Multiplying those modulo x^n - i multiplies the digits modulo x^2n + 1.
//
// The terms are read as a table, a row at a time. Each of its columns is transformed here, and then
// its rows can be multiplied separately. A thread takes a strip of columns here, and a band of
// eight rows there. Where the two cross is a tile, which has a row in each lane.
import cpu/simd512
import ./complex { Complex, Lanes, lane_count, lanes, transpose }
import ./fourier { Root, group_size }
import ./rows { Tile }
import ./weights { Weights }
import ./words { DigitBits, digits_per_word, width_of }

// A vector of words has the digits of this many columns.
type Block = Lanes<Int>
const block_width = digits_per_word * lane_count

// The floats near this are the whole numbers, and they differ from it just as their bits do.
const whole = 6755399441055744.0
const whole_bits = whole.bits()

// A table has `height` rows of `strips` strips, and a strip's row has `blocks` blocks of words.
pub data Table { height: Size, strips: Size, blocks: Size }

// `energy` is the sum of the squares of the digits, with their weights.
pub data Strip { tiles: List<Tile>, energy: F64 }

pub simd fn transform(
  number: [Int],
  table: Table,
  strip: Size,
  roots: [Root],
  weights: Weights,
  bits: DigitBits,
) -> Strip {
  simd512.enable()
  (height, is_weighted) = (table.height, not weights.rows.is_empty())
  row_words = table.strips * table.blocks * lane_count

  // A factor of a square that doesn't wrap has no high half.
  rows = if number.size > height * row_words { 2 * height } else { height }
  var blocks = List.filled(rows, [0; lane_count]), terms = List.filled(height, complex.zero)
  var tiles = List.filled_by(height / lane_count, _ => with_room(table.blocks * block_width))
  var energy = [0.0; lane_count]
  for block in strip * table.blocks..(strip + 1) * table.blocks {
    for row, edit words in blocks {
      words = block_at(number, row * row_words + block * lane_count)
    }

    for pair in 0..lane_count / 2 {
      column = block * block_width + pair * lane_count
      factors = if is_weighted {
        lanes(k => weights.columns[column + k])
      } else {
        [1.0; lane_count]
      }

      for row, edit term in terms {
        var re = digits_of(blocks[row], pair, bits), im = [0.0; lane_count]
        if rows > height { im = digits_of(blocks[height + row], pair, bits) }
        if is_weighted {
          (low, high) = (weights.rows[row], weights.rows[height + row])
          re = lanes(k => re[k] * (factors[k] * low))
          im = lanes(k => im[k] * (factors[k] * high))
        }

        term = Complex { re, im }
        energy = lanes(k => energy[k] + re[k].mul_add(re[k], im[k] * im[k]))
      }

      fourier.evaluate(edit terms, roots, (index, group) => {
        for half in 0..2 {
          edit tile = tiles[2 * index + half]
          var turned = [complex.zero; lane_count]
          transpose(edit turned, j => group[half * lane_count + j])
          tile.extend(turned)
          for k in 0..lane_count { tile.prefetch(tile.size + k) }
        }
      })
    }
  }

  Strip { tiles, energy: energy.sum() }
}

fn with_room(size: Size) -> Tile {
  var tile = Tile()
  tile.reserve_exact(size)
  tile
}

// A number doesn't store the zeros above its top word.
inline fn block_at(number: [Int], at: Size) -> Block {
  if at + lane_count <= number.size { return lanes(k => number[at + k]) }
  if at >= number.size { return [0; lane_count] }
  lanes(k => number.get(at + k) else 0)
}

// Returns the digits of a pair of words.
//
// Balanced digits are half the size of ordinary ones. A digit with its top bit set is taken as
// negative, and that bit is added to the next. The last digit has all that's left of its word.
inline fn digits_of(block: Block, pair: Size, bits: DigitBits) -> Lanes<F64> {
  (first, second) = (block[2 * pair], block[2 * pair + 1])
  spare = lanes(k => if k % 4 == 3 { 0 } else { 64 - (k % 4 + 1) * bits })
  shift = lanes(k => if k % 4 == 3 { 3 * bits } else { 64 - bits })
  kept = lanes(k => (if k < 4 { first } else { second }) <<% spare[k])
  digits = lanes(k => (kept[k] >> shift[k]) + ((kept[k] >> (shift[k] - 1)) & 1))
  lanes(k => F64.from_bits(u64.wrap(digits[k]) +% whole_bits) - whole)
}

// A strip of a product, a row at a time, with its low half first. Each row also has a carry, which
// belongs to the word that comes after it in the number.
pub data Piece { words: List<Int>, carries: List<Int> }

// Undoes `transform`, multiplies by `scale` and the weights, and rounds each digit to a whole
// number.
pub simd fn restore(
  tiles: [Tile],
  table: Table,
  strip: Size,
  roots: [Root],
  weights: Weights,
  scale: F64,
  bits: DigitBits,
) -> Piece {
  simd512.enable()
  (height, is_weighted) = (table.height, not weights.rows.is_empty())
  var terms = List.filled(digits_per_word * height, complex.zero)
  var words = List.filled(2 * height * table.blocks * lane_count, 0)
  var carries = List.filled(2 * height, 0)
  for block in 0..table.blocks {
    // Here the lanes take the same digit of each word, so that a word's four can be added up.
    for digit in 0..digits_per_word {
      fourier.interpolate(edit terms.chunk(digit, height), roots, (index, edit group) => {
        for half in 0..2 {
          tile = tiles[2 * index + half]
          next = (block + 1) * block_width + digit * lane_count
          for k in 0..lane_count { tile.prefetch(next + k) }

          columns = tile.chunk(block, block_width)
          transpose(edit group.chunk(half, lane_count), j => columns[digits_per_word * j + digit])
        }
      })
    }

    var factors = [[scale; lane_count]; digits_per_word]
    if is_weighted {
      columns = weights.columns.chunk(strip * table.blocks + block, block_width)
      for digit in 0..digits_per_word {
        factors[digit] = lanes(k => scale * columns[digits_per_word * k + digit])
      }
    }

    for row in 0..height {
      for part in 0..2 {
        at = part * height + row
        weight = if is_weighted { weights.rows[at] } else { 1.0 }
        (found, carry) = block_of(digit => {
          term = terms[digit * height + row]
          values = if part == 0 { term.re } else { term.im }
          lanes(k => values[k].mul_add(factors[digit][k] * weight, whole))
        }, carries[at], bits)

        carries[at] = carry
        edit place = words.chunk(at * table.blocks + block, lane_count)
        for k in 0..lane_count { place[k] = found[k] }
      }
    }
  }

  Piece { words, carries }
}

// Takes digits that have had `whole` added to them, which rounds them.
//
// A product's digits are far larger than their base, so a word's four add up to over 64 bits. The
// carry is estimated in floats, and is right to within 1. So what's left is small, and can be found
// exactly from the low 64 bits of the sum.
inline fn block_of(digits: fn(Int) -> Lanes<F64>, carry: Int, bits: DigitBits) -> (Block, Int) {
  var low_bits = [0; lane_count], estimate = [0.0; lane_count]
  shrink = 1.0 / F64(1 << bits)
  for digit in 0..digits_per_word {
    rounded = digits(digit)
    low_bits = lanes(k => low_bits[k] +% (as_int(rounded[k]) <<% (digit * bits)))
    estimate = lanes(k => estimate[k].mul_add(shrink, rounded[k] - whole))
  }

  carries = lanes(k => as_int(estimate[k].mul_add(shrink, whole)))
  carried = lanes(k => if k == 0 { carry } else { carries[k - 1] })
  block = lanes(k => low_bits[k] -% (carries[k] <<% width_of(bits)) +% carried[k])
  (block, carries[lane_count - 1])
}

// Takes a whole number that has had `whole` added to it.
inline fn as_int(shifted: F64) -> Int { Int.wrap(shifted.bits() -% whole_bits) }
