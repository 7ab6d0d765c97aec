// Factors for testing multiplication, and the reference that products are compared with.
import big { Integer, Nat }
import random
import ./complex { Complex, lanes }

// Random limbs almost never carry or borrow far, and the other patterns do.
pub type Pattern = noise | all_ones | extremes

pub fn sample(size: Size, pattern: Pattern, seed: Int) -> List<u64> {
  var rng = random.new(seed)
  List.filled_by(size, _ => match pattern {
    :noise => u64(rng.below(1 << 32)) << 32 | u64(rng.below(1 << 32))
    :all_ones => u64.max_value()
    :extremes => [0, 0, 1, u64.max_value(), u64.max_value()][rng.below(5)]
  })
}

pub fn reference_product(a: [u64], b: [u64]) -> List<u64> {
  Nat.from_limbs(a).mul(Nat.from_limbs(b)).low_limbs(a.size + b.size)
}

// Returns terms whose parts are whole numbers from -100 to 100.
pub fn sample_terms(size: Size, seed: Int) -> List<Complex> {
  var rng = random.new(seed)
  List.filled_by(size, _ => Complex {
    re: lanes(_ => F64(rng.below(201) - 100)),
    im: lanes(_ => F64(rng.below(201) - 100)),
  })
}

pub fn are_near(a: [Complex], b: [Complex]) -> Bool {
  a.size == b.size and List.filled_by(a.size, i => a[i].minus(b[i])).all(gap => {
    gap.re.all(part => part.abs() < 1e-6) and gap.im.all(part => part.abs() < 1e-6)
  })
}

pub fn value_of_words(words: [Int], width: Size) -> Integer {
  decreases words.size

  if words.size <= 1 { return Integer.from_int(words.first() else 0) }
  half = words.size / 2
  value_of_words(words[half..], width).shl(half * width).add(value_of_words(words[..half], width))
}
