// Arithmetic modulo a prime of 60 bits, without division in the common cases.
//
// The four spare bits of a limb let a residue stay a few multiples of the prime too large, which
// saves most reductions. Each function says how large its result can be.
import u128 { U128, mul_wide }

// Each prime is 1 more than a multiple of 2^48, so it has a root of unity whose order is any power
// of two that a list's size can be.
pub const max_order_bits = 48

pub type Modulus = u64 where 1 << 59 < it < 1 << 60

// `non_square` is any number that has no square root modulo the prime.
pub data Prime { modulus: Modulus, non_square: u64 }

pub const primes = [
  Prime { modulus: 0xfd0_0000_0000_0001, non_square: 3 },
  Prime { modulus: 0xfe8_0000_0000_0001, non_square: 3 },
  Prime { modulus: 0xfeb_0000_0000_0001, non_square: 3 },
]

// Subtracts `bound` if that can be done, which takes a number under twice the bound to one under
// it.
pub inline fn reduce_once(number: u64, bound: u64) -> u64 { min(number, number -% bound) }

// Returns the product, fully reduced. It divides, so it's for setting up and not for inner loops.
pub fn Prime.times(self, a: u64, b: u64) -> u64 {
  wide = mul_wide(a, b)
  (wide.high % @modulus).div_wide(wide.low, @modulus).1
}

pub fn Prime.power(self, base: u64, exponent: u64) -> u64 {
  var power = u64(1)
  for bit in reverse 0..exponent.bit_width() {
    power = @times(power, power)
    if (exponent >> bit) & 1 == 1 { power = @times(power, base) }
  }

  power
}

// This is Fermat's little theorem.
pub fn Prime.inverse(self, number: u64) -> u64 { @power(number, @modulus - 2) }

// Returns a root of unity whose order is exactly 2^order_bits.
pub fn Prime.root_of_unity(self, order_bits: Size) -> u64 {
  require order_bits <= max_order_bits

  @power(@non_square, (@modulus - 1) >> order_bits)
}

// A number that many others will be multiplied by. `quotient` is value * 2^64 / modulus, which
// stands in for the division in each product (Shoup's method).
pub data Factor { value: u64, quotient: u64 }

pub fn Prime.factor(self, value: u64) -> Factor {
  require value < @modulus

  Factor { value, quotient: value.div_wide(0, @modulus).0 }
}

// Returns the product with any limb, as a residue under twice the modulus.
pub inline fn Factor.times(self, number: u64, modulus: Modulus) -> u64 {
  number *% @value -% number.mul_high(@quotient) *% modulus
}

// Returns wide / 2^64, as a residue of at most wide.high + modulus (Montgomery's reduction).
pub inline fn divide_by_limb_base(wide: U128, modulus: Modulus) -> u64 {
  // The modulus is 1 + k where k^2 is a multiple of 2^64, so its inverse modulo 2^64 is 1 - k.
  multiple = wide.low *% (u64(2) -% modulus)
  wide.high + modulus - multiple.mul_high(modulus)
}
