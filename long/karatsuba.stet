// Karatsuba's multiplication, which makes a product from three of half the size, and not four.
import ./limbs { place, value }

// Schoolbook multiplication is quicker when either factor has fewer limbs than this.
const min_limbs = 24

// Returns a * b, in a.size + b.size limbs.
pub fn multiply(a: [u64], b: [u64]) -> List<u64> {
  claim value(result) == value(a) * value(b)

  var product = List.filled(a.size + b.size, u64(0))
  is_short = min(a.size, b.size) < min_limbs
  var scratch = List.filled(if is_short { 0 } else { scratch_size(max(a.size, b.size)) }, u64(0))
  multiply_into(edit product, a, b, edit scratch)
  product
}

// Each level of the recursion keeps two sums of halves and their product.
fn scratch_size(longer: Size) -> Size {
  var total: Size = 0, size = longer
  while size >= min_limbs {
    size = size.ceil_div(2) + 1
    total += 4 * size
  }

  total
}

// allow(may-not-terminate): each level about halves the longer factor, until one is under min_limbs.
fn multiply_into(edit product: [u64], a: [u64], b: [u64], edit scratch: [u64]) {
  require product.size == a.size + b.size
  claim value(product) == value(a) * value(b)

  if a.size < b.size {
    multiply_into(edit product, b, a, edit scratch)
  } else if b.size < min_limbs {
    limbs.schoolbook(edit product, a, b)
  } else if b.size <= a.size.ceil_div(2) {
    split_longer(edit product, a, b, edit scratch)
  } else {
    split_both(edit product, a, b, edit scratch)
  }
}

// Multiplies each half of a by all of b, which is too short to be cut at the same place.
fn split_longer(edit product: [u64], a: [u64], b: [u64], edit scratch: [u64]) {
  require product.size == a.size + b.size
  claim value(product) == value(a) * value(b)

  half = a.size.ceil_div(2)
  multiply_into(edit product[..half + b.size], a[..half], b, edit scratch)
  spec low = product[..half + b.size]
  product[half + b.size..].fill(0)
  prove value(product) == value(a[..half]) * value(b) by {
    limbs.joining(product, low, product[half + b.size..])
  }

  high_size = product.size - half
  multiply_into(edit scratch[..high_size], a[half..], b, edit scratch[high_size..])
  prove value(product) + place(half) * value(scratch[..high_size]) == value(a) * value(b) by {
    limbs.cutting(a, half)
  }

  proof limbs.product_fits(a, b)
  add_at(edit product, half, scratch[..high_size])
}

// With a = a0 + a1 x and b = b0 + b1 x, the product's middle term, a0 b1 + a1 b0, is
// (a0 + a1)(b0 + b1) - a0 b0 - a1 b1. The last two are its outer terms, which it needs anyway.
fn split_both(edit product: [u64], a: [u64], b: [u64], edit scratch: [u64]) {
  require product.size == a.size + b.size, b.size >= a.size.ceil_div(2)
  claim value(product) == value(a) * value(b)

  half = a.size.ceil_div(2)
  spec (a0, a1, b0, b1) = (value(a[..half]), value(a[half..]), value(b[..half]), value(b[half..]))
  multiply_into(edit product[..2 * half], a[..half], b[..half], edit scratch)
  multiply_into(edit product[2 * half..], a[half..], b[half..], edit scratch)
  prove value(product[..2 * half]) == a0 * b0 and value(product[2 * half..]) == a1 * b1
  prove value(product) + place(half) * (a0 * b1 + a1 * b0) == value(a) * value(b) by {
    // Each number is its low part, plus its high part moved up.
    limbs.cutting(a, half)
    limbs.cutting(b, half)
    limbs.cutting(product, 2 * half)
    limbs.places_multiply(half, half)
  }

  proof limbs.product_fits(a, b)
  scratch.edit_split(2 * (half + 1), (edit middle, edit rest) => {
    multiply_sums(edit middle, a, b, half, edit rest)
    take_away(edit middle, product[..2 * half])
    take_away(edit middle, product[2 * half..])

    // That leaves the middle term.
    prove value(middle) == a0 * b1 + a1 * b0
    add_at(edit product, half, middle)
  })
}

// Sets `product` to (a0 + a1)(b0 + b1), where each factor is cut at `half`.
fn multiply_sums(edit product: [u64], a: [u64], b: [u64], half: Size, edit scratch: [u64]) {
  require half <= a.size, half <= b.size
  spec a0 = value(a[..half])
  spec a1 = value(a[half..])
  spec b0 = value(b[..half])
  spec b1 = value(b[half..])
  claim value(product) == a0 * b0 + a0 * b1 + a1 * b0 + a1 * b1

  sum_size = half + 1
  scratch.edit_split(2 * sum_size, (edit sums, edit deeper) => {
    add_halves(edit sums[..sum_size], a)
    add_halves(edit sums[sum_size..], b)
    prove value(sums[..sum_size]) == a0 + a1 and value(sums[sum_size..]) == b0 + b1
    multiply_into(edit product, sums[..sum_size], sums[sum_size..], edit deeper)
  })
}

fn take_away(edit number: [u64], part: [u64]) {
  proved require value(part) <= value(number)
  claim value(number) == value(old number) - value(part)

  _ = limbs.subtract(edit number, part)
  proof limbs.under_next_place(number)
}

// Adds a term, from the limb `at` on. The sum fits, so any of its limbs past the end are zeros.
fn add_at(edit sum: [u64], at: Size, term: [u64]) {
  require at <= sum.size
  proved require value(sum) + place(at) * value(term) < place(sum.size)
  claim value(sum) == value(old sum) + place(at) * value(term)

  spec low = sum[..at]
  proof limbs.cutting(sum, at)
  proof limbs.places_multiply(at, sum.size - at)
  prove value(sum[at..]) + value(term) < place(sum.size - at)

  used = min(term.size, sum.size - at)
  prove value(term[..used]) == value(term)
  _ = limbs.add(edit sum[at..], term[..used])
  proof limbs.joining(sum, low, sum[at..])
}

// Cuts `number` one limb short of the size of `sum`, and adds the two parts.
fn add_halves(edit sum: [u64], number: [u64]) {
  require 1 <= sum.size <= number.size + 1
  claim value(sum) == value(number[..sum.size - 1]) + value(number[sum.size - 1..])

  half = sum.size - 1
  sum[..half].copy_from(number[..half])
  sum[half] = limbs.add(edit sum[..half], number[half..])
}
