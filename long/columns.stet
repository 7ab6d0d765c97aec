// The first and last stages of a long product, which turn words into complex terms and back.
//
// A number of 2n digits becomes n terms, whose real parts are its low half and whose imaginary
// parts are its high half. Multiplying those modulo x^n - i multiplies the digits modulo x^2n + 1.
//
// The terms are read as a table, a row at a time. Each of its columns is transformed here, and then
// its rows can be multiplied separately. A strip is the 32 columns that come from a block of eight
// words in each row. Its transform is cut into tiles of eight rows, with a row in each lane.
import cpu/simd512
import ./complex { Complex, Lanes, lane_count, lanes, transpose }
import ./fourier { Root }
import ./words { DigitBits, digits_per_word, width_of }

pub type Block = Lanes<Int>
pub type Tile = List<Complex>

pub const strip_width = digits_per_word * lane_count

// A tile has each word's first digit, then each word's second, and so on.
pub inline fn place_in_tile(column: Size) -> Size {
  column % digits_per_word * lane_count + column / digits_per_word % lane_count
}

// The floats near this are the whole numbers, and they differ from it just as their bits do.
const whole = 6755399441055744.0
const whole_bits = Int.wrap(whole.bits())

// `energy` is the sum of the squares of the digits.
pub data Strip { tiles: List<Tile>, energy: F64 }

// Transforms the strip that's made of every `stride`th block of the number, starting with `first`.
pub simd fn transform(
  number: [Int],
  first: Size,
  stride: Size,
  height: Size,
  roots: [Root],
  bits: DigitBits,
) -> Strip {
  simd512.enable()
  var blocks = List<Block>()
  blocks.reserve_exact(2 * height)
  for row in 0..2 * height {
    blocks.push(block_at(number, (row * stride + first) * lane_count))
  }

  var tiles = List.filled_by(height / lane_count, _ => List.filled(strip_width, complex.zero))
  var terms = List.filled(height, complex.zero), energy = complex.zero
  for digit in 0..digits_per_word {
    for row in 0..height {
      re = digits_of(blocks[row], digit, bits)
      im = digits_of(blocks[height + row], digit, bits)
      terms[row] = Complex { re, im }
      energy = Complex {
        re: lanes(k => re[k].mul_add(re[k], energy.re[k])),
        im: lanes(k => im[k].mul_add(im[k], energy.im[k])),
      }
    }

    fourier.evaluate(edit terms, roots)
    for band, edit tile in tiles {
      transpose(edit tile.chunk(digit, lane_count), terms.chunk(band, lane_count))
    }
  }

  Strip { tiles, energy: energy.re.sum() + energy.im.sum() }
}

// A number doesn't store the zeros above its top word.
pub inline fn block_at(number: [Int], at: Size) -> Block {
  if at + lane_count <= number.size { return lanes(k => number[at + k]) }
  if at >= number.size { return [0; lane_count] }
  lanes(k => number.get(at + k) else 0)
}

// Balanced digits are half the size of ordinary ones. A digit with its top bit set is taken as
// negative, and that bit is added to the next. The last digit has all that's left of its word.
inline fn digits_of(block: Block, digit: Size, bits: DigitBits) -> Lanes<F64> {
  require digit < digits_per_word

  spare = if digit == digits_per_word - 1 { 0 } else { 64 - (digit + 1) * bits }
  kept = lanes(k => block[k] <<% spare)
  shift = if digit == digits_per_word - 1 { digit * bits } else { 64 - bits }
  digits = lanes(k => (kept[k] >> shift) + ((kept[k] >> (shift - 1)) & 1))
  lanes(k => F64.from_bits(u64.wrap(digits[k] + whole_bits)) - whole)
}

// A strip of a product. Its low half's rows come first. Each block also has a carry, which belongs
// to the first word of the next block in the number.
pub data Piece { blocks: List<Block>, carries: List<Int> }

// Undoes `transform`, multiplies by `scale`, and rounds each digit to a whole number.
pub simd fn restore(tiles: [Tile], roots: [Root], scale: F64, bits: DigitBits) -> Piece {
  simd512.enable()
  height = tiles.size * lane_count
  var terms = List.filled(digits_per_word * height, complex.zero)
  for digit in 0..digits_per_word {
    edit column = terms.chunk(digit, height)
    for band, tile in tiles {
      transpose(edit column.chunk(band, lane_count), tile.chunk(digit, lane_count))
    }

    fourier.interpolate(edit column, roots)
  }

  var blocks = List.filled(2 * height, [0; lane_count]), carries = List.filled(2 * height, 0)
  for row in 0..height {
    (blocks[row], carries[row]) = block_of(digit => terms[digit * height + row].re, scale, bits)
    (blocks[height + row], carries[height + row]) =
      block_of(digit => terms[digit * height + row].im, scale, bits)
  }

  Piece { blocks, carries }
}

// A product's digits are far larger than their base, so a word's four add up to over 64 bits. The
// carry is estimated in floats, and is right to within 1. So what's left is small, and can be found
// exactly from the low 64 bits of the sum.
inline fn block_of(digits: fn(Int) -> Lanes<F64>, scale: F64, bits: DigitBits) -> (Block, Int) {
  var low_bits = [0; lane_count], estimate = [0.0; lane_count]
  shrink = 1.0 / F64(1 << bits)
  for digit in 0..digits_per_word {
    scaled = digits(digit)
    rounded = lanes(k => scaled[k].mul_add(scale, whole))
    low_bits = lanes(k => low_bits[k] +% (as_int(rounded[k]) <<% (digit * bits)))
    estimate = lanes(k => estimate[k].mul_add(shrink, rounded[k] - whole))
  }

  carries = lanes(k => as_int(estimate[k].mul_add(shrink, whole)))
  carried = lanes(k => if k == 0 { 0 } else { carries[k - 1] })
  block = lanes(k => low_bits[k] -% (carries[k] <<% width_of(bits)) +% carried[k])
  (block, carries[lane_count - 1])
}

// Takes a whole number that has had `whole` added to it.
inline fn as_int(shifted: F64) -> Int { Int.wrap(shifted.bits()) -% whole_bits }
