// What the programs that the scripts run have in common.
import odds

pub const prime = (1 << 61) - 1

pub fn remainder_of(number: odds.Natural) -> i128 {
  var remainder = i128(0)
  for limb in reverse number.limbs { remainder = ((remainder << 64) + limb) % prime }
  remainder
}
