// Multiplication in n log n time, for the longest numbers, by a Fourier transform in floats.
//
// Before any carrying, a product is the convolution of its factors' digits. The transform finds
// each term of that to within a half, so rounding makes it exact. That isn't left to chance: each
// product works out the most that its terms could be out by, and is done again with smaller digits
// if that's too much.
import parallel
import cpu/simd512
import ./columns { Block, Piece, Tile, place_in_tile, strip_width }
import ./complex { Complex, lane_count, lanes }
import ./fourier { Root }
import ./rows { max_leaf_size, min_leaf_size }
import ./words { DigitBits, width_of }

type Levels = Int where 2 <= it <= 14

// A transform is a table of terms. Its columns are split down to single terms, and its rows down to
// leaves. Since leaves come in many sizes, a long product is never padded by more than a quarter.
data Shape { column_levels: Levels, row_levels: Levels, leaf_size: Size }
  where min_leaf_size <= leaf_size <= max_leaf_size

// Returns the smallest shape with room for this many words. Each of its terms holds half a word.
fn Shape.new(size: Size) -> Shape {
  var levels = 4
  loop {
    // A row has to be a whole number of strips.
    step = if levels == 4 { 2 } else { 1 }
    leaf_size = max((2 * size).ceil_div(1 << (2 * levels)).round_up(step), min_leaf_size)
    if leaf_size <= max_leaf_size {
      return Shape { column_levels: levels / 2, row_levels: levels - levels / 2, leaf_size }
    }

    levels += 1
  }
}

fn Shape.height(self) -> Size { 1 << (2 * @column_levels) }
fn Shape.width(self) -> Size { @leaf_size << (2 * @row_levels) }

// Whether every term of a product is sure to be out by under a half, if its factors have these
// energies.
//
// This follows Percival (2003). A level adds 4 units of error to a term, and its roots add 2 more
// in a column or 6 in a row. Both factors and the product go through every level, and a leaf adds 2
// units for each of its terms and 8 for its root. By the Cauchy-Schwarz inequality, no term is out
// by more than all those units of sqrt(a_energy * b_energy). The last hundredth of the half covers
// errors in errors, and in this sum itself.
fn Shape.is_exact(self, a_energy: F64, b_energy: F64) -> Bool {
  units = 3 * (6 * @column_levels + 10 * @row_levels) + 2 * @leaf_size + 8
  (F64(units) * (a_energy * b_energy).sqrt()).ldexp(-53) < 0.49
}

// Returns the largest digits that are likely to give an exact product, if it has `product_bits`,
// and its factors each have about `busy_bits` that aren't in runs of zeros.
pub fn likely_digit_bits(product_bits: Size, busy_bits: Size) -> DigitBits {
  var bits: DigitBits = 15
  loop {
    // The square of a random digit is a twelfth of the base's on average.
    energy = F64(busy_bits / bits) * F64(1 << (2 * bits)) / 11.5
    if Shape(product_bits / width_of(bits)).is_exact(energy, energy) { return bits }
    bits = smaller(bits)
  }
}

fn smaller(bits: DigitBits) -> DigitBits {
  DigitBits.of(bits - 1) else panic("a product this long would need terabytes")
}

// Returns a * b, in a.size + b.size limbs. If b is none, it's a * a, which takes a third less work.
pub fn multiply(a: [u64], b: [u64]?) -> List<u64> {
  b_size = (b else a).size
  busy_limbs = Int((F64(a.size) * F64(b_size)).sqrt().to_int() else panic("a size is finite"))
  var bits = likely_digit_bits(64 * (a.size + b_size), 64 * busy_limbs)
  loop {
    width = width_of(bits)
    a_words = words.from_limbs(a, width)
    b_words = if b is some(limbs) { words.from_limbs(limbs, width) } else { List<Int>() }
    if multiply_words(a_words, b_words, bits) is some(product) {
      var limbs = words.to_limbs(product.words(), width)
      limbs.truncate(a.size + b_size)
      return limbs
    }

    bits = smaller(bits)
  }
}

// A product of `size` words, which is left in its strips for several threads to read.
pub type Product { pub readonly size: Size, pieces: List<Piece> }

// Schoolbook squaring is quicker up to this many words.
const max_schoolbook_words = 128

// Returns none if the digits are too large to be sure of the answer.
pub fn square_words(number: [Int], bits: DigitBits) -> Product? {
  if number.size > max_schoolbook_words { return multiply_words(number, [], bits) }
  Product.of_words(words.schoolbook_square(number, width_of(bits)))
}

// Returns a * b, or a * a if b is empty. Returns none if the digits are too large to be sure of it.
fn multiply_words(a: [Int], b: [Int], bits: DigitBits) -> Product? {
  size = a.size + if b.is_empty() { a.size } else { b.size }
  shape = Shape(size)
  roots = fourier.root_table(0.25, shape.column_levels)

  var (bands, a_energy) = transform_columns(a, shape, roots, bits)
  var (others, b_energy) = if b.is_empty() {
    (List.filled(bands.size, List<Tile>()), a_energy)
  } else {
    transform_columns(b, shape, roots, bits)
  }

  if not shape.is_exact(a_energy, b_energy) { return none }

  row_roots = fourier.root_table(0.0, shape.row_levels)
  all_turns = fourier.block_turns(0.25, fourier.blocks_in(shape.column_levels + 1))
  turns = all_turns.last_items(shape.height())
  parallel.each_index(bands.size, band => {
    factors = rows.level_factors(lanes(k => turns[band * lane_count + k]), shape.row_levels)
    multiply_band(edit bands[band], others[band].take(), row_roots, factors)
  })

  scale = F64(2).ldexp(-2 * (shape.column_levels + shape.row_levels))
  var strips = regrouped(bands)
  var pieces = List.filled(strips.size, Piece { blocks: [], carries: [] })
  parallel.each_index(strips.size, strip => {
    pieces[strip] = columns.restore(strips[strip].take(), roots, scale, bits)
  })

  Product { size, pieces }
}

// Returns the tiles of each band of eight rows, and the number's energy.
fn transform_columns(
  number: [Int],
  shape: Shape,
  roots: [Root],
  bits: DigitBits,
) -> (List<List<Tile>>, F64) {
  count = shape.width() / strip_width
  var strips =
    parallel.filled_by(count, k => columns.transform(number, k, count, shape.height(), roots, bits))
  energy = strips.sum(strip => strip.energy)
  var tiles = List<List<Tile>>()
  for edit strip in strips { tiles.push(strip.tiles.take()) }
  (regrouped(tiles), energy)
}

// Turns strips into bands, or bands into strips. The tiles are moved and not copied, so that each
// thread can own the ones that it changes.
fn regrouped(take groups: List<List<Tile>>) -> List<List<Tile>> {
  List.filled_by(groups[0].size, k => List.filled_by(groups.size, group => groups[group][k].take()))
}

// Multiplies a band by another, or by itself if that's empty.
fn multiply_band(
  edit tiles: [Tile],
  take other: List<Tile>,
  roots: [Root],
  factors: [fourier.Powers],
) {
  var terms = in_order(tiles)
  if other.is_empty() {
    rows.square(edit terms, roots, factors)
  } else {
    var other_terms = in_order(other)
    rows.multiply(edit terms, edit other_terms, roots, factors)
  }

  put_back(edit tiles, terms)
}

simd fn in_order(tiles: [Tile]) -> List<Complex> {
  simd512.enable()
  var terms = List<Complex>()
  terms.reserve_exact(tiles.size * strip_width)
  for tile in tiles {
    for column in 0..strip_width { terms.push(tile[place_in_tile(column)]) }
  }

  terms
}

simd fn put_back(edit tiles: [Tile], terms: [Complex]) {
  simd512.enable()
  for strip, edit tile in tiles {
    for column, term in terms.chunk(strip, strip_width) { tile[place_in_tile(column)] = term }
  }
}

// Fills `found` with the words from `start` on. With digits of 10 bits or more, they're balanced.
pub simd fn Product.read(self, start: Size, edit found: [Int]) {
  require start + found.size <= @size

  simd512.enable()
  first = start / lane_count
  var row = first / @pieces.size, strip = first % @pieces.size
  var carry = if first == 0 {
    0
  } else {
    @pieces[(first - 1) % @pieces.size].carries[(first - 1) / @pieces.size]
  }

  for block_number in first..(start + found.size).ceil_div(lane_count) {
    piece = @pieces[strip]
    stored = piece.blocks[row]
    block = lanes(k => stored[k] + if k == 0 { carry } else { 0 })
    carry = piece.carries[row]
    (row, strip) = if strip + 1 < @pieces.size { (row, strip + 1) } else { (row + 1, 0) }

    at = block_number * lane_count - start
    if 0 <= at <= found.size - lane_count {
      for k in 0..lane_count { found[at + k] = block[k] }
    } else {
      for k in max(-at, 0)..min(found.size - at, lane_count) { found[at + k] = block[k] }
    }
  }
}

fn Product.words(self) -> List<Int> {
  var all = List.filled(@size, 0)
  @read(0, edit all)
  all
}

fn Product.of_words(all: [Int]) -> Product {
  blocks = List.filled_by(all.size.ceil_div(lane_count), k => columns.block_at(all, k * lane_count))
  Product { size: all.size, pieces: [Piece { carries: List.filled(blocks.size, 0), blocks }] }
}
