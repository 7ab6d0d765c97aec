// Counts a pool's rolls for every total, by squaring all its kinds of dice together.
//
// Halving the number of each kind gives a pool whose square is the whole, apart from one die of
// each kind whose number was odd. So the only long products are squares, and each is a quarter of
// the size of the next. Between them, the counts stay packed.
part proofs/counting/steps

import ./counting/ceiling { Ceiling }
import ./counting/packed { Slots, has_room_for, slot_holds, stride_for }
import ./counting/squares { Layout, Square }
import ./factor { Factor }
import ./kronecker { value_at }
import ./long/transform
import ./long/words { DigitBits, width_of }
import ./natural { Natural }
import ./proofs/counting/ways { rolls_of, span_of, square_at, ways_to_roll }

pub data Kind { die: Factor, count: Size }

// The product of the dice's polynomials, at x.
pub spec fn kinds_at(kinds: [Kind], x: Int) -> Int {
  kind = kinds.last() else return 1
  kinds_at(kinds[..kinds.size - 1], x) * kind.die.at(x).power(kind.count)
}

// Whether `counts_of` always gives that product. Its slots are proved wide enough, but the whole is
// only tested, so a claim that rests on it says so with this.
pub spec fn counts_exactly() -> Bool {
  every kinds: List<Kind> {
    if kinds.all(kind => kind.die.is_valid()) and counts_of(kinds) returns some(counts) {
      every x: Int { value_at(counts, x) == kinds_at(kinds, x) }
    }
  }
}

// With smaller digits, what a word of a square carries could pass even a slot's spare word.
const min_digit_bits = 8

// Returns the number of rolls for each total, from the lowest. Returns none if the counts are so
// long, at over ten gigabytes, that they'd need digits under `min_digit_bits`.
pub fn counts_of(kinds: [Kind]) -> List<Natural>? {
  tested claim if kinds.all(kind => kind.die.is_valid()) and result is some(counts) {
    every x in [-1, 2] { value_at(counts, x) == kinds_at(kinds, x) }
  }

  steps = steps_for(kinds)
  last = steps[steps.size - 1]
  for bits in reverse min_digit_bits..=last.best_digit_bits() {
    if not kinds.all(kind => has_room_for(kind.die, width_of(bits))) { continue }
    square = last_square(steps, bits) else continue
    return last.unpack(square)
  }

  none
}

// A step squares the pool so far, and then adds its odd dice. The other fields describe the result.
type Step {
  squared_dice: ProofOnly<List<Factor>>,
  odd_dice: List<Factor>,
  slots: Size,
  count_bits: Size,
  is_symmetric: Bool,
}
  claim 0 < rolls_of(@squared_dice + @squared_dice + @odd_dice) < pow2(@count_bits)
  claim @slots == 2 * span_of(@squared_dice) + span_of(@odd_dice) + 1

// The pool after this step.
spec fn Step.dice(self) -> [Factor] { @squared_dice + @squared_dice + @odd_dice }

// Whether slots of this size hold everything that lands in one during the step.
spec fn Step.fits(self, stride: Int, width: Int) -> Bool {
  opaque

  half = @squared_dice
  factor_fits = every k: Int { slot_holds(stride, width, ways_to_roll(half, k)) }
  square_fits = every k: Int { slot_holds(stride, width, square_at(half, k)) }
  fold_fits = every k: Int {
    every fold: Int {
      slot_holds(stride, width, square_at(half, k) - 3 * square_at(half, k + fold))
    }
  }

  odd_dice_fit = every added in 0..=@odd_dice.size {
    every k: Int {
      slot_holds(stride, width, ways_to_roll(half + half + @odd_dice[..added], k))
    }
  }

  factor_fits and square_fits and fold_fits and odd_dice_fit
}

spec fn Step.fits_in(self, square: Square) -> Bool { @fits(square.layout.stride, square.width) }

// Whether these are the kinds' dice, in any order, once each number has been halved so many times.
spec fn has_dice(dice: [Factor], kinds: [Kind], halvings: Int) -> Bool {
  halvings >= 0 and every die: Factor {
    dice.count_of(die)
      == kinds.sum(kind => if kind.die == die { kind.count >> halvings } else { 0 })
  }
}

fn steps_for(kinds: [Kind]) -> List<Step> {
  // The steps start from no dice, and each squares the pool that the one before it left.
  claim every i, step in result {
    step.squared_dice == if i == 0 { [] } else { result[i - 1].dice() }
  }

  // They end with just the dice that were asked for.
  claim result.last() is some(last) and has_dice(last.dice(), kinds, 0)

  var steps = List<Step>(), slots: Size = 1, rolls = Ceiling(1)
  spec var dice: List<Factor> = []
  is_symmetric = kinds.all(kind => kind.die.is_symmetric())
  most = kinds.map(kind => kind.count).max() else 0
  halvings = max(u64(most).bit_width(), 1)
  proof no_dice_are_left(kinds, most, halvings)
  for bit in reverse 0..halvings {
    invariant has_dice(dice, kinds, bit) and slots == span_of(dice) + 1
    invariant 0 < rolls_of(dice) <= rolls.value()
    invariant dice == if steps.last() is some(last) { last.dice() } else { [] }

    odd_dice = widest_first(odd_dice_at(kinds, bit))
    proof doubling_undoes_a_halving(dice, odd_dice, kinds, bit)
    proof ways.rolls_multiply(dice, dice)
    (slots, rolls) = (2 * slots - 1, rolls.times(rolls))
    for i, die in odd_dice {
      invariant 0 < rolls_of(dice + dice + odd_dice[..i]) <= rolls.value()
      invariant slots == 2 * span_of(dice) + span_of(odd_dice[..i]) + 1

      prove dice + dice + odd_dice[..i] + [die] == dice + dice + odd_dice[..i + 1]
      (slots, rolls) = (slots + die.span(), rolls.times(Ceiling(die.sides())))
    }

    count_bits = rolls.bit_width()
    steps.push(Step { squared_dice: proof_only(dice), odd_dice, slots, count_bits, is_symmetric })
    spec dice = steps[steps.size - 1].dice()
  }

  steps
}

// Returns a die of each kind whose number has this bit set.
fn odd_dice_at(kinds: [Kind], bit: Size) -> List<Factor> {
  require bit < 64
  claim every die: Factor {
    result.count_of(die)
      == kinds.sum(kind => if kind.die == die { (kind.count >> bit) & 1 } else { 0 })
  }

  kinds.filter_map(kind => if (kind.count >> bit) & 1 == 1 { kind.die } else { none })
}

// Each die shortens a batch by its span for those that follow, so this order takes the least work.
fn widest_first(take dice: List<Factor>) -> List<Factor> {
  claim every die: Factor { result.count_of(die) == (old dice).count_of(die) }

  dice.sort_by(die => -die.span())
  dice
}

// How many slots the odd dice add to the square.
fn Step.span(self) -> Size {
  claim result == span_of(@odd_dice)

  @odd_dice.sum(die => die.span())
}

fn Step.likely_digit_bits(self, is_folded: Bool) -> DigitBits {
  // A factor has half as many slots as its square, and they're under half full.
  product_bits = @slots * @count_bits
  transform.likely_digit_bits(product_bits, product_bits / 9 * 2, is_folded)
}

// A fold may need smaller digits, and be worth it.
fn Step.best_digit_bits(self) -> DigitBits {
  (whole, folded) = (@likely_digit_bits(false), @likely_digit_bits(true))
  is_better = folded >= min_digit_bits and @layout(folded).size() < @layout(whole).size()
  if is_better { folded } else { whole }
}

fn Step.layout(self, bits: DigitBits) -> Layout {
  claim @fits(result.stride, width_of(bits)) by {
    wider_slots_hold(
      stride_for(@count_bits, width_of(bits)),
      result.stride,
      width_of(bits),
      4 * (pow2(@count_bits) - 1),
    )
    everything_fits(self, result.stride, width_of(bits))
  }

  // Every total has a slot, and the square wraps around once at most.
  claim result.slots == span_of(@squared_dice) + 1
  claim if result.fold is some(fold) { @is_symmetric and fold >= result.slots }

  stride = stride_for(@count_bits, width_of(bits))
  whole = Layout { slots: (@slots - @span() + 1) / 2, stride }
  if @is_symmetric and bits <= @likely_digit_bits(true) { whole.folded() else whole } else { whole }
}

// Returns none if the digits turn out to be too large for a square to be exact.
fn last_square(steps: [Step], bits: DigitBits) -> Square? {
  proved require every i in 1..steps.size { steps[i].squared_dice == steps[i - 1].dice() }

  // Each step's square is taken in slots that hold all of that step.
  claim before Square.of(_, layout, digit_bits) {
    steps.get(Square.of.calls.size) is some(step) and step.fits(layout.stride, width_of(digit_bits))
  }

  claim if result is some(square) { steps.last() is some(step) and step.fits_in(square) }

  var square: Square? = none
  for i, step in steps {
    invariant if square is some(before) {
      i > 0 and steps[i - 1].fits_in(before) and before.width == width_of(bits)
    }

    layout = step.layout(bits)
    var number = List.filled(layout.slots * layout.stride, 0)
    if square is some(before) {
      steps[i - 1].repack(before, edit number, layout.stride)
    } else {
      number[0] = 1
    }

    // The last square is let go first, so that its memory can be used again.
    square = none
    square = try Square.of(number, layout, bits)
  }

  square
}

// Writes the step's result into slots with another stride.
fn Step.repack(self, square: Square, edit number: [Int], stride: Size) {
  proved require @fits_in(square)
  proved require every k: Int { slot_holds(stride, square.width, ways_to_roll(@dice(), k)) }

  // A fold's slots can be wider than they need to be, and their extra words are zeros.
  used = min(square.layout.stride, stride)
  size = @batch_size(square) * stride
  number.edit_split(@slots_to_find() * stride, (edit first, edit mirrored) => {
    first.parallel_chunks(size, (start, edit batch) => {
      slots = @finish(square, start / stride, batch.size / stride)
      for slot in 0..slots.count {
        batch.chunk(slot, stride)[..used].copy_from(slots.range(slot, slot + 1)[..used])
      }
    })

    last = mirrored.size / stride - 1
    mirrored.parallel_chunks(size, (start, edit batch) => {
      for slot in 0..batch.size / stride {
        batch.chunk(slot, stride).copy_from(first.chunk(last - start / stride - slot, stride))
      }
    })
  })
}

fn Step.unpack(self, square: Square) -> List<Natural> {
  proved require @fits_in(square)

  var counts = List.filled(@slots, Natural(0))
  counts.edit_split(@slots_to_find(), (edit first, edit mirrored) => {
    first.parallel_chunks(@batch_size(square), (start, edit batch) => {
      slots = @finish(square, start, batch.size)
      for slot, edit count in batch {
        count = Natural.from_limbs(words.to_limbs(slots.range(slot, slot + 1), slots.width))
      }
    })

    last = mirrored.size - 1
    mirrored.parallel_chunks(@batch_size(square), (start, edit batch) => {
      for k, edit count in batch { count = copy first[last - start - k] }
    })
  })

  counts
}

// The rest are their mirror image.
fn Step.slots_to_find(self) -> Size {
  if @is_symmetric { @slots.ceil_div(2) } else { @slots }
}

// A thread finishes about this many words at a time, so that they stay in its cache.
const batch_words = 4096

// Each batch also has to work through the `span` slots before it.
fn Step.batch_size(self, square: Square) -> Size {
  max(batch_words.ceil_div(square.layout.stride), 4 * @span())
}

// Returns `count` slots of the square times the odd dice, from `start` on.
fn Step.finish(self, square: Square, start: Size, count: Size) -> Slots {
  proved require @fits_in(square)

  // The odd dice go in, and the counts come out, in slots that hold them.
  claim before Slots.multiply(slots, _) { @fits(slots.stride, slots.width) }
  claim @fits(result.stride, result.width)

  // Slots before the square's first, or after its last, are left as zeros.
  lowest = start - @span()
  (first, end) = (max(lowest, 0), min(start + count, square.slots()))
  var slots = Slots.zeros(@span() + count, square.layout.stride, square.width, @odd_dice.size)

  known = if @is_symmetric { min(end, square.layout.slots) } else { end }
  square.read(first, edit slots.range(first - lowest, known - lowest))
  slots.mirror(known - 1 - lowest, end - lowest)

  for die in @odd_dice { slots.multiply(die) }
  slots
}
