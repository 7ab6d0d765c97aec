// Counts a pool's rolls for every total, by squaring all its kinds of dice together.
//
// Halving the number of each kind gives a pool whose square is the whole, apart from one die of
// each kind whose number was odd. So the only long products are squares, and each is a quarter of
// the size of the next. Between them, the counts stay packed.
import ./long/transform { Product }
import ./long/words { DigitBits, width_of }
import ./natural { Natural }
import ./packed { Factor, Slots, stride_for }

pub data Kind { die: Factor, count: Size }

// With smaller digits, what a word of a square carries could reach the next slot.
const min_digit_bits = 10

// Returns the number of rolls for each total, from the lowest. Returns none if the counts are so
// long, at about a gigabyte, that they'd need digits under `min_digit_bits`.
pub fn counts_of(kinds: [Kind]) -> List<Natural>? {
  steps = steps_for(kinds)
  last = steps[steps.size - 1]

  // A factor has half as many slots as its square, and they're under half full.
  product_bits = last.slots * last.rolls.bit_width()
  likely = transform.likely_digit_bits(product_bits, product_bits / 9 * 2)
  for bits in reverse min_digit_bits..=likely {
    if not kinds.all(kind => kind.die.allows(width_of(bits))) { continue }
    square = last_square(steps, bits) else continue
    return unpack(square, last, bits, kinds.all(kind => kind.die.is_symmetric()))
  }

  none
}

// A step squares the pool so far, and then adds its odd dice. The other fields describe the result.
type Step { odd_dice: List<Factor>, slots: Size, rolls: Natural }

fn steps_for(kinds: [Kind]) -> List<Step> {
  var steps = List<Step>(), slots: Size = 1, rolls = Natural(1)
  most = kinds.map(kind => kind.count).max() else 0
  for bit in reverse 0..max(u64(most).bit_width(), 1) {
    odd_dice = kinds.filter_map(kind => if (kind.count >> bit) & 1 == 1 { kind.die } else { none })
    (slots, rolls) = (2 * slots - 1, rolls.squared())
    for die in odd_dice {
      (slots, rolls) = (slots + die.span(), rolls.times(Natural(u64(die.sides()))))
    }

    steps.push(Step { odd_dice, slots, rolls })
  }

  steps
}

// No count is more than the number of rolls, so this holds all of them.
fn Step.stride(self, bits: DigitBits) -> Size { stride_for(@rolls, width_of(bits)) }

// How many slots the odd dice add to the square.
fn Step.span(self) -> Size { @odd_dice.sum(die => die.span()) }

// Returns none if the digits turn out to be too large for a square to be exact.
fn last_square(steps: [Step], bits: DigitBits) -> Product? {
  var one = List.filled(steps[0].stride(bits), 0)
  one[0] = 1

  var square = try transform.square_words(one, bits)
  for i in 1..steps.size {
    (step, stride) = (steps[i - 1], steps[i].stride(bits))
    size = step.batch_size(bits)
    var number = List.filled(step.slots * stride, 0)
    number.parallel_chunks(size * stride, (start, edit batch) => {
      slots = step.finish(square, start / stride, batch.size / stride, bits)
      for slot in 0..slots.count {
        batch.chunk(slot, stride)[..slots.stride].copy_from(slots.range(slot, slot + 1))
      }
    })

    square = try transform.square_words(number, bits)
  }

  square
}

fn unpack(square: Product, step: Step, bits: DigitBits, is_symmetric: Bool) -> List<Natural> {
  var counts = List.filled(step.slots, Natural(0))
  needed = if is_symmetric { step.slots.ceil_div(2) } else { step.slots }
  counts.edit_split(needed, (edit first, edit mirrored) => {
    first.parallel_chunks(step.batch_size(bits), (start, edit batch) => {
      slots = step.finish(square, start, batch.size, bits)
      for slot, edit count in batch {
        count = Natural.from_limbs(words.to_limbs(slots.range(slot, slot + 1), slots.width))
      }
    })

    mirrored.parallel_chunks(step.batch_size(bits), (start, edit batch) => {
      for k, edit count in batch { count = copy first[step.slots - needed - 1 - start - k] }
    })
  })

  counts
}

// A thread finishes about this many words at a time, so that they stay in its cache.
const batch_words = 4096

// Each batch also has to work through the `span` slots before it.
fn Step.batch_size(self, bits: DigitBits) -> Size {
  max(batch_words.ceil_div(@stride(bits)), 4 * @span())
}

// Returns `count` slots of the square times the odd dice, from `start` on.
fn Step.finish(self, square: Product, start: Size, count: Size, bits: DigitBits) -> Slots {
  (span, stride) = (@span(), @stride(bits))
  var slots = Slots.zeros(span + count, stride, width_of(bits), @odd_dice.size)

  // Slots before the square's first, or after its last, are left as zeros.
  (first, end) = (max(start - span, 0), min(start + count, @slots - span))
  square.read(first * stride, edit slots.range(first + span - start, end + span - start))
  for die in @odd_dice { slots.multiply(die) }
  slots
}
