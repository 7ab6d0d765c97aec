// Squares a packed polynomial as one long integer, and reads the slots of the result.
//
// A symmetric polynomial's square has each count twice, so it can be folded into about half as many
// slots. Modulo x^m + 3, slot k holds c[k] - 3 c[k + m]. By symmetry, another slot holds
// c[k + m] - 3 c[k], and the two together give c[k]. Slots have room for those differences, so
// there's still no carry from one to the next.
import cpu/simd512
import ./long/transform { Product, room_for }
import ./long/words { DigitBits, Width, width_of }

// `fold` is m, if the square is folded.
pub data Layout { slots: Size, stride: Size, fold: Size? = none }

// How many words go through the transform.
pub fn Layout.size(self) -> Size { room_for((@fold else (2 * @slots)) * @stride) }

// Returns a layout with at least this stride, if there's one that makes a fold worthwhile. Its
// slots have to fill the transform exactly.
pub fn Layout.folded(self) -> Layout? {
  claim if result is some(folded) { folded.slots == @slots and folded.stride >= @stride }

  // The square wraps around just once, so no slot gets more than two of its counts.
  claim if result is some(folded) { folded.fold is some(fold) and fold >= @slots }

  var size = room_for(@slots * @stride)

  // A word takes about an eighth longer in a fold.
  // allow(may-not-terminate): each pass tries a larger size.
  while size + size / 8 < @size() {
    for stride in @stride..=size / @slots {
      if size % stride == 0 { return Layout { slots: @slots, stride, fold: size / stride } }
    }

    size = room_for(size + 1)
  }

  none
}

pub type Square { pub readonly layout: Layout, pub readonly width: Width, product: Product }

// Returns none if the digits are too large for the square to be exact.
pub fn Square.of(take number: List<Int>, layout: Layout, bits: DigitBits) -> Square? {
  require number.size == layout.slots * layout.stride
  claim if result is some(square) { square.layout == layout and square.width == width_of(bits) }

  product = if layout.fold is some(slots) {
    try transform.wrapped_square(number, slots * layout.stride, bits)
  } else {
    try transform.square_words(number, bits)
  }

  Square { layout, width: width_of(bits), product }
}

pub fn Square.slots(self) -> Size { 2 * @layout.slots - 1 }

// Fills `found` with the slots from `first` on. A fold only gives those up to the middle, and its
// words may be half as large again as balanced ones.
pub fn Square.read(self, first: Size, edit found: [Int]) {
  stride = @layout.stride
  @product.read(first * stride, edit found)
  fold = @layout.fold else return

  // These are the slots that share with another, and the last of them pairs with the first.
  shared = @slots() - fold
  end = min(first + found.size / stride, shared)
  if end <= first { return }

  var backward = List.filled((end - first) * stride, 0), partners = List<Int>()
  @product.read((shared - end) * stride, edit backward)
  partners.reserve_exact(backward.size)
  for slot in reverse 0..end - first { partners.extend(backward.chunk(slot, stride)) }
  unfold(edit found[..partners.size], partners, @width)
}

// Finds each c[k], which is -(own + 3 * partner) / 8.
simd fn unfold(edit words: [Int], partners: [Int], width: Width) {
  require words.size == partners.size > 0

  simd512.enable()
  for i, edit word in words { word = -(word + 3 * partners[i]) }

  // What's left of a word goes to the one below. Nothing is left of a slot's lowest word.
  for i in 0..words.size - 1 {
    words[i] = eighth_of(words[i]) + (left_of(words[i + 1]) << (width - 3))
  }

  words[words.size - 1] = eighth_of(words[words.size - 1])
}

// These are the nearest eighth, and the rest, which is from -4 to 3.
inline fn eighth_of(word: Int) -> Int { ((word >> 2) + 1) >> 1 }

inline fn left_of(word: Int) -> Int { (word <<% 61) >> 61 }
