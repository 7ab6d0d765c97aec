// Karatsuba's multiplication, which makes a product from three of half the size, and not four.
import ./limbs

// Schoolbook multiplication is quicker when either factor has fewer limbs than this.
const min_limbs = 24

// Returns a * b, in a.size + b.size limbs.
pub fn multiply(a: [u64], b: [u64]) -> List<u64> {
  var product = List.filled(a.size + b.size, u64(0))
  is_short = min(a.size, b.size) < min_limbs
  var scratch = List.filled(if is_short { 0 } else { scratch_size(max(a.size, b.size)) }, u64(0))
  multiply_into(edit product, a, b, edit scratch)
  product
}

// Each level of the recursion keeps two sums of halves and their product.
fn scratch_size(longer: Size) -> Size {
  var total: Size = 0, size = longer
  while size >= min_limbs {
    size = size.ceil_div(2) + 1
    total += 4 * size
  }

  total
}

// allow(may-not-terminate): each level about halves the longer factor, until one is under min_limbs.
fn multiply_into(edit product: [u64], a: [u64], b: [u64], edit scratch: [u64]) {
  require product.size == a.size + b.size

  if a.size < b.size {
    multiply_into(edit product, b, a, edit scratch)
  } else if b.size < min_limbs {
    limbs.schoolbook(edit product, a, b)
  } else if b.size <= a.size.ceil_div(2) {
    split_longer(edit product, a, b, edit scratch)
  } else {
    split_both(edit product, a, b, edit scratch)
  }
}

// Multiplies each half of a by all of b, which is too short to be cut at the same place.
fn split_longer(edit product: [u64], a: [u64], b: [u64], edit scratch: [u64]) {
  half = a.size.ceil_div(2)
  multiply_into(edit product[..half + b.size], a[..half], b, edit scratch)
  product[half + b.size..].fill(0)

  high_size = product.size - half
  multiply_into(edit scratch[..high_size], a[half..], b, edit scratch[high_size..])
  _ = limbs.add(edit product[half..], scratch[..high_size])
}

// With a = a0 + a1 x and b = b0 + b1 x, the product's middle term, a0 b1 + a1 b0, is
// (a0 + a1)(b0 + b1) - a0 b0 - a1 b1. The last two are its outer terms, which it needs anyway.
fn split_both(edit product: [u64], a: [u64], b: [u64], edit scratch: [u64]) {
  half = a.size.ceil_div(2)
  multiply_into(edit product[..2 * half], a[..half], b[..half], edit scratch)
  multiply_into(edit product[2 * half..], a[half..], b[half..], edit scratch)

  sum_size = half + 1
  scratch.edit_split(2 * sum_size, (edit middle, edit rest) => {
    rest.edit_split(2 * sum_size, (edit sums, edit deeper) => {
      add_halves(edit sums[..sum_size], a)
      add_halves(edit sums[sum_size..], b)
      multiply_into(edit middle, sums[..sum_size], sums[sum_size..], edit deeper)
    })

    _ = limbs.subtract(edit middle, product[..2 * half])
    _ = limbs.subtract(edit middle, product[2 * half..])

    // The whole product fits, so any limbs of the middle term that lie past its end are zeros.
    _ = limbs.add(edit product[half..], middle.first_items(product.size - half))
  })
}

// Cuts `number` one limb short of the size of `sum`, and adds the two parts.
fn add_halves(edit sum: [u64], number: [u64]) {
  half = sum.size - 1
  sum[..half].copy_from(number[..half])
  sum[half] = limbs.add(edit sum[..half], number[half..])
}
