// Multiplication in n log n time, for the longest numbers, by a Fourier transform in floats.
//
// Before any carrying, a product is the convolution of its factors' digits. The transform finds
// each term of that to within a half, so rounding makes it exact. That isn't left to chance: each
// product works out the most that its terms could be out by, and is done again with smaller digits
// if that's too much.
import parallel
import ./columns { Piece, Table }
import ./complex { lane_count, lanes }
import ./fourier { Powers, Root }
import ./limbs { value }
import ./rows { Tile, leaves_per_tile, max_leaf_size }
import ./weights { Weights, error_units, mean_square, unweighted }
import ./words { DigitBits, width_of }

type Levels = Int where 2 <= it <= 15

// A transform is a table of terms. Its columns are split down to single terms, and its rows down to
// leaves. Since leaves come in many sizes, a long product is never padded by more than a quarter.
data Shape { column_levels: Levels, row_levels: Levels, leaf_size: Size }
  where 1 <= leaf_size <= max_leaf_size

// Returns the smallest shape with room for this many words. Each of its terms holds half a word.
fn Shape.new(size: Size) -> Shape {
  var levels = 5
  loop {
    leaf_size = max((2 * size).ceil_div(1 << (2 * levels)), 1)
    if leaf_size <= max_leaf_size {
      return Shape { column_levels: levels / 2, row_levels: levels - levels / 2, leaf_size }
    }

    levels += 1
  }
}

// A tile has 32 leaves and a block of words has 32 digits, so a strip has a block for each term of
// a leaf.
fn Shape.table(self) -> Table {
  Table {
    height: 1 << (2 * @column_levels),
    strips: (1 << (2 * @row_levels)) / leaves_per_tile,
    blocks: @leaf_size,
  }
}

// Returns the number of words that a product of this many is padded to.
pub fn room_for(size: Size) -> Size {
  shape = Shape(size)
  shape.leaf_size << (2 * (shape.column_levels + shape.row_levels) - 1)
}

// Whether every term of a product is sure to be out by under a half, if its factors have these
// energies.
//
// This follows Percival (2003). A level adds 4 units of error to a term, and its roots add 2 more
// in a column or 6 in a row. Both factors and the product go through every level, and a leaf adds 2
// units for each of its terms and 8 for its root. By the Cauchy-Schwarz inequality, no term is out
// by more than all those units of sqrt(a_energy * b_energy). The last hundredth of the half covers
// errors in errors, and in this sum itself. Weights, if there are any, count as another level.
fn Shape.is_exact(self, a_energy: F64, b_energy: F64, wraps: Bool) -> Bool {
  weighting = if wraps { error_units } else { 0 }
  units = 3 * (weighting + 6 * @column_levels + 10 * @row_levels) + 2 * @leaf_size + 8
  (F64(units) * (a_energy * b_energy).sqrt()).ldexp(-53) < 0.49
}

// On average, a random digit's square is a twelfth of the base's. Dividing by 11.5 and not 12
// allows for factors with 4% more energy than that, whose product would otherwise be done twice.
// It's only a guess at where to start, and no answer depends on it.
const energy_divisor = 11.5

// Returns the largest digits that are likely to give an exact product, if it has `product_bits`,
// and its factors each have about `busy_bits` that aren't in runs of zeros.
pub fn likely_digit_bits(product_bits: Size, busy_bits: Size, wraps: Bool = false) -> DigitBits {
  var bits: DigitBits = 15
  loop {
    energy = F64(busy_bits / bits) * F64(1 << (2 * bits)) / energy_divisor
      * if wraps { mean_square } else { 1.0 }
    if Shape(product_bits / width_of(bits)).is_exact(energy, energy, wraps) { return bits }
    bits = smaller(bits)
  }
}

fn smaller(bits: DigitBits) -> DigitBits {
  DigitBits.of(bits - 1) else panic("a product this long would need terabytes")
}

// Whether `multiply` is always right. That's tested and not proved, so a claim that rests on it
// says so with this.
pub spec fn multiplies_exactly() -> Bool {
  every a: List<u64> {
    (if multiply(a, none) returns square { value(square) == value(a) * value(a) })
      and every b: List<u64> {
        if multiply(a, b) returns product { value(product) == value(a) * value(b) }
      }
  }
}

// Returns a * b, in a.size + b.size limbs. If b is none, it's a * a, which takes a third less work.
pub fn multiply(a: [u64], b: [u64]?) -> List<u64> {
  b_size = (b else a).size
  busy_limbs = Int((F64(a.size) * F64(b_size)).sqrt().to_int() else panic("a size is finite"))
  var bits = likely_digit_bits(64 * (a.size + b_size), 64 * busy_limbs)
  loop {
    width = width_of(bits)
    a_words = words.from_limbs(a, width)
    b_words = b.map(limbs => words.from_limbs(limbs, width))
    if multiply_words(a_words, b_words, bits) is some(product) {
      var limbs = words.to_limbs(product.words(), width)
      limbs.truncate(a.size + b_size)
      return limbs
    }

    bits = smaller(bits)
  }
}

// A product of `size` words, which is left in its strips for several threads to read.
pub type Product { pub readonly size: Size, pieces: List<Piece> }

// Schoolbook squaring is quicker up to this many words.
const max_schoolbook_words = 128

// Returns none if the digits are too large to be sure of the answer.
pub fn square_words(take number: List<Int>, bits: DigitBits) -> Product? {
  if number.size > max_schoolbook_words { return multiply_words(number, none, bits) }
  square = words.schoolbook_square(number, width_of(bits))
  Product { size: square.size, pieces: [Piece { words: square, carries: [0] }] }
}

// Returns the square modulo base^size + 3, apart from any carry out of its top word.
pub fn wrapped_square(take number: List<Int>, size: Size, bits: DigitBits) -> Product? {
  require number.size <= size, size == room_for(size)

  convolve(number, none, size, true, bits)
}

// Returns a * b, or a * a if b is none.
fn multiply_words(take a: List<Int>, take b: List<Int>?, bits: DigitBits) -> Product? {
  size = a.size + (b?.size else a.size)
  convolve(a, b, size, false, bits)
}

// If b is none, it squares a. Returns none if the digits are too large to be sure of the answer.
fn convolve(
  take a: List<Int>,
  take b: List<Int>?,
  size: Size,
  wraps: Bool,
  bits: DigitBits,
) -> Product? {
  shape = Shape(size)
  (table, roots) = (shape.table(), fourier.root_table(0.25, shape.column_levels))
  weights = if wraps { Weights(2 * table.height, 2 * size / table.height) } else { unweighted }

  var (bands, a_energy) = transform_columns(a, table, roots, weights, bits)
  var others: List<List<Tile>>? = none, b_energy = a_energy
  if take b is some(number) {
    (others, b_energy) = transform_columns(number, table, roots, weights, bits)
  }

  if not shape.is_exact(a_energy, b_energy, wraps) { return none }

  multiply_rows(edit bands, others, shape)

  inverse = weights.inverse()
  scale = F64(2).ldexp(-2 * (shape.column_levels + shape.row_levels))
  var strips = regrouped(bands)
  var pieces = List.filled(strips.size, Piece { words: [], carries: [] })
  parallel.each_index(strips.size, strip => {
    pieces[strip] = columns.restore(strips[strip].take(), table, strip, roots, inverse, scale, bits)
  })

  Product { size, pieces }
}

// Returns the tiles of each band of eight rows, and the number's energy. Taking the number frees
// its memory for the product.
fn transform_columns(
  take number: List<Int>,
  table: Table,
  roots: [Root],
  weights: Weights,
  bits: DigitBits,
) -> (List<List<Tile>>, F64) {
  var strips =
    parallel.filled_by(table.strips, k => columns.transform(number, table, k, roots, weights, bits))
  energy = strips.sum(strip => strip.energy)
  var tiles = List<List<Tile>>()
  for edit strip in strips { tiles.push(strip.tiles.take()) }
  (regrouped(tiles), energy)
}

// Multiplies each band by the other factor's, or by itself if that's none.
fn multiply_rows(edit bands: [List<Tile>], take others: List<List<Tile>>?, shape: Shape) {
  roots = fourier.root_table(0.0, shape.row_levels)
  all_turns = fourier.block_turns(0.25, fourier.blocks_in(shape.column_levels + 1))
  turns = all_turns.last_items(shape.table().height)
  if edit others is some(other_bands) {
    parallel.each_index(bands.size, band => {
      var scraps = other_bands[band].take()
      rows.multiply(edit bands[band], edit scraps, roots, band_factors(turns, band, shape))
    })
  } else {
    parallel.each_index(bands.size, band => {
      rows.square(edit bands[band], roots, band_factors(turns, band, shape))
    })
  }
}

fn band_factors(turns: [F64], band: Size, shape: Shape) -> List<Powers> {
  rows.level_factors(lanes(k => turns[band * lane_count + k]), shape.row_levels)
}

// Turns strips into bands, or bands into strips. The tiles are moved and not copied, so that each
// thread can own the ones that it changes.
fn regrouped(take groups: List<List<Tile>>) -> List<List<Tile>> {
  List.filled_by(groups[0].size, k => List.filled_by(groups.size, group => groups[group][k].take()))
}

// Fills `found` with the words from `start` on. With digits of 10 bits or more, they're balanced.
pub fn Product.read(self, start: Size, edit found: [Int]) {
  require start + found.size <= @size

  // The words come in runs, which are each a row of a piece.
  length = @pieces[0].words.size / @pieces[0].carries.size
  for run in start / length..(start + found.size).ceil_div(length) {
    (from, to) = (max(run * length, start), min((run + 1) * length, start + found.size))
    row = @pieces[run % @pieces.size].words.chunk(run / @pieces.size, length)
    found[from - start..to - start].copy_from(row[from - run * length..to - run * length])
    if run > 0 and from == run * length and from < to {
      found[from - start] += @pieces[(run - 1) % @pieces.size].carries[(run - 1) / @pieces.size]
    }
  }
}

fn Product.words(self) -> List<Int> {
  var all = List.filled(@size, 0)
  @read(0, edit all)
  all
}
