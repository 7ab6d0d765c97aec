// A pool's polynomial as a long integer in balanced words, with `stride` words to a slot.
//
// A die packed in the same way is nearly all zeros, so multiplying by one takes only shifts and
// sums. Nothing here carries from one slot into the next, as long as each count fits in its slot.
import cpu/simd512
import ../factor { Factor }
import ../long/complex { Lanes, lane_count, lanes }
import ../long/words { Width, carry_of, rest_of }

// Whether a word has room for the sum of one for each listed face, if they're up to half as large
// again as balanced words.
pub fn has_room_for(die: Factor, width: Width) -> Bool {
  die is not :listed(faces) or 3 * faces.size < 1 << (65 - width)
}

// A slot's top word has to stay well under half the base, or balancing it would carry. That takes 3
// bits, and a folded square's slots may hold three times a count.
const spare_bits = 5

// A square's narrower words may carry over half the base, so their slots end with a word of zeros.
const min_balanced_width = 40

// Whether a slot holds this number, of either sign, with its top word under an eighth of the base.
// If words are under 40 bits, it also has to leave a whole word free.
pub spec fn slot_holds(stride: Int, width: Int, number: Int) -> Bool {
  limit = pow2(width * if width < 40 { stride - 1 } else { stride })
  -limit < 8 * number < limit
}

// Returns a stride that holds any count of up to `count_bits`, four times over.
pub fn stride_for(count_bits: Size, width: Width) -> Size {
  claim slot_holds(result, width, 4 * (pow2(count_bits) - 1)) by {
    pow2_of_sum(count_bits, 5)
    pow2_grows(count_bits + 5, width * if width < 40 { result - 1 } else { result })
  }

  spare_words = if width < min_balanced_width { 1 } else { 0 }
  (count_bits + spare_bits).ceil_div(width) + spare_words
}

// Some slots in a row, which begin at words[start].
pub data Slots { words: List<Int>, start: Size, count: Size, stride: Size, width: Width }

// Each die moves the slots down by a vector, and with a spare one after them, the last needs no
// special case.
pub fn Slots.zeros(count: Size, stride: Size, width: Width, dice: Size) -> Slots {
  start = dice * lane_count
  Slots { words: List.filled(start + count * stride + lane_count, 0), start, count, stride, width }
}

pub fn Slots.range(self, from: Size, to: Size) -> edit [Int] {
  @words[@start + from * @stride..@start + to * @stride]
}

// Fills the slots after `middle`, up to `end`, with the mirror image of those before it.
pub fn Slots.mirror(edit self, middle: Int, end: Size) {
  for slot in middle + 1..end {
    @words.copy_items(@start + (2 * middle - slot) * @stride, @start + slot * @stride, @stride)
  }
}

// Multiplies by a die. The result leaves out the first `span` slots, since they also depend on
// those that come before these.
pub fn Slots.multiply(edit self, die: Factor) {
  require die.span() <= @count, has_room_for(die, @width), @start >= lane_count

  // A fixed bonus changes no count.
  if die.sides() == 1 { return }

  // Sums are written a vector behind the first of their terms, where nothing is read again.
  edit words = @words[@start - lane_count..@start + @count * @stride + lane_count]
  match die {
    :run(sides) => sum_runs(edit words, @count, sides, @stride, @width)
    :listed(faces) => {
      shifts: List<Size> = faces.map(face => (die.span() - face) * @stride + lane_count)
      sum_shifted(edit words, (@count - die.span()) * @stride, shifts, @width)
    }
  }

  (@start, @count) = (@start - lane_count, @count - die.span())
}

// Each slot becomes the sum of `sides` slots in a row, which is kept in a sliding window.
simd fn sum_runs(edit words: [Int], count: Size, sides: Size, stride: Size, width: Width) {
  simd512.enable()

  // The window's last vector may run on into the next slot, which then writes over it.
  var window = List.filled(stride.ceil_div(lane_count), [0; lane_count])
  behind = (sides - 1) * stride
  for slot in 0..count {
    var carries = [0; lane_count], at = slot * stride
    for edit kept in window {
      coming = load(words, at + lane_count)
      sum = balanced(lanes(k => kept[k] + coming[k]), edit carries, width)
      if slot + 1 < sides {
        kept = sum
      } else {
        going = load(words, at - behind + lane_count)
        store(edit words, at - behind, sum)
        kept = lanes(k => sum[k] - going[k])
      }

      at += lane_count
    }
  }
}

simd fn sum_shifted(edit words: [Int], size: Size, shifts: [Size], width: Width) {
  simd512.enable()
  var carries = [0; lane_count]
  for at in 0..size by lane_count {
    var sum = [0; lane_count]
    for shift in shifts {
      term = load(words, at + shift)
      sum = lanes(k => sum[k] + term[k])
    }

    store(edit words, at, balanced(sum, edit carries, width))
  }
}

// Carries from each word to the next. `carries` holds those of the vector before, and then its own.
inline fn balanced(sum: Lanes<Int>, edit carries: Lanes<Int>, width: Width) -> Lanes<Int> {
  own = lanes(k => carry_of(sum[k], width))
  carried = lanes(k => if k == 0 { carries[lane_count - 1] } else { own[k - 1] })
  carries = own
  lanes(k => rest_of(sum[k], width) + carried[k])
}

inline fn load(words: [Int], at: Size) -> Lanes<Int> {
  vector = words[at..at + lane_count]
  lanes(k => vector[k])
}

inline fn store(edit words: [Int], at: Size, vector: Lanes<Int>) {
  edit place = words[at..at + lane_count]
  for k in 0..lane_count { place[k] = vector[k] }
}
