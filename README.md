# odds

Exact odds for pools of hundreds of dice, as a Stet package. Add it with `stet add DIR games/odds`, where DIR is this folder.

```stet
import games/odds { Die, Pool }

fn main() {
  var pool = Pool()
  pool.add(200, Die.numbered(7))
  pool.add(50, Die.numbered(13))

  chance = pool.distribution().above(1200)
  Console.print("{chance.ways} of {chance.rolls} rolls")  // Each has over 220 digits.
  Console.print(chance.to_float().to_fixed(4))  // 0.0962

  // A pool can also be read from dice notation.
  totals = odds.parse("2d6 + d\{0,0,1} - 1").distribution()
  Console.print("{totals.at_least(10)}")  // 12/108
}
```

demo/main.stet is a whole program that uses it:

    stet build demo/main.stet -o tmp/demo
    tmp/demo '200d7 + 50d13' 1200

## Calls

| Call | What it gives |
|-|-|
| `Die.numbered(7)`, `Die.from_range(0, 9)` | A die with each of those numbers once |
| `Die.custom([-1, 0, 0, 2])` | A die with any faces, at least one. With only one, it's a fixed bonus |
| `pool.add(count, die)` | Adds dice. It fails with `TooLarge` if a total wouldn't fit in an Int |
| `odds.parse(text)` | A pool, from terms such as `3d6`, `d20`, `4d{-1,0,1}` and `5`, joined by `+` and `-`. It fails with `BadNotation`, which says where, or with `TooLarge` |
| `pool.distribution()` | The `counts` of rolls for each total from `lowest` to `highest()`. Keep it to ask many questions. It fails with `TooLarge` if they could take over 256 MiB |
| `above(t)`, `at_least(t)`, `exactly(t)`, `at_most(t)`, `under(t)` | A `Chance`, which is `ways` out of `rolls`, not reduced. `above` is the chance of beating t, so it leaves out a tie |
| `chance.compare(other)` | Whether it's `:less_likely`, `:as_likely` or `:more_likely` than the other, exactly. They may come from different pools, of any size |
| `Polynomial.from_counts([1, 2, 3])` | A polynomial, constant term first, with `times`, `squared`, `power` and `coefficients` |
| `Natural(7)` | A long integer, with `plus`, `minus`, `times`, `power` and `limbs`. It prints in decimal |

**To ask which of two chances is better, use `compare`, and not `==` or `to_float`.** `==` compares forms. A 7 on `2d6` is 6/36 and a 1 on `d6` is 1/6, so `==` says that they differ, and `compare` says `:as_likely`. Dice are compared by form too, so `Die.numbered(3)` isn't equal to `Die.custom([1, 2, 3])`. `to_float` rounds, and gives 1 both for a certainty and for a near one.

## Size

Time and memory grow with the range of totals times the digits in a count, since `counts` has an entry for every total, even one that can't be rolled. So faces that are far apart cost as much as a die with every face between them. **If your faces are far apart, divide them by any factor that all the pool's faces have in common.** `300d{0,1000000}` is refused, but `300d{0,1}` gives the same odds at once, with its totals in millions.

`pool.distribution()` fails with `TooLarge`, before doing any work, if the counts could take more than **256 MiB (268,435,456 bytes)**. The failure names the limit. A pool that's exactly at it is answered, so `d8388608` and `453d1001` are, and `d8388609` and `454d1001` aren't.

To raise or lower the limit, pass your own, as in `pool.distribution(max_bytes: 400_000_000)`, which admits `500d1001`. **A raised limit is at your own risk:** a pool that's too large for the machine then ends the program.

The limit is on the counts, and working them out takes more. **Allow 24 times the limit, plus 16 MiB, which is 6,160 MiB for the default,** besides the pool itself and three working copies of it, which only matter if it has millions of listed faces or kinds of dice. The figure is for limits of up to 256 MiB, where a digit has 9 bits or more. Each digit of a product takes a 64-bit float for each factor, and up to a quarter more in padding, which makes 18 times. The rest is for the factors and the answer. Larger pools need smaller digits, so allow more for them. The same allowance covers comparing two pools' chances.

A simple pool needs 9 times. That's one with at least 100 totals, whose kinds of dice have at most 200 listed faces between them, where a numbered kind counts as two. Neither figure is proved. The worst pools that a search found took 20.3 and 8.3 times, on four cores.

With the default limit, a pool of a few hundred dice is answered or refused within seconds, however far apart its faces are. Most that fill the limit take 1 to 6 s on four cores. The slowest that a search found has about a hundred kinds of wide dice, and takes 13 s.

## How it works

A die is a polynomial that counts its faces, and a pool is their product. To multiply polynomials, each is packed into a long integer with one slot for each coefficient, and the one product is sliced apart again.

- **A pool** squares all its kinds of dice together, and stays packed from one square to the next (counting.stet). A die that's left over is multiplied in by shifts and sums (packed.stet). If the pool is symmetric, as numbered dice are, its square is taken modulo a number of about half the size, and the symmetry gives back the rest (squares.stet).
- **A `Polynomial`** is packed afresh for each product (slots.stet). So are the parts of a pool that has very many kinds of dice, or of listed faces.
- **The long arithmetic,** in long/, has 64-bit limbs. It uses schoolbook multiplication under 24 limbs, Karatsuba's under 200, and then a Fourier transform in floats, in vectors and on every core. bench/main.stet times the three. Floats don't make an answer approximate: a product is only accepted if its rounding errors, at their worst, are too small to change a digit (long/transform.stet).
- **Decimal text** comes from a table for up to 64 limbs. A longer number is first cut at powers of ten (digits.stet), by a division that's made of products (divisor.stet).

| Load | Time on four cores | Memory |
|-|-:|-:|
| 200d7 + 50d13 | 0.003 s | 3 MB |
| 301d101 | 0.04 s | 36 MB |
| 300d101 + 300d99 + 300d97 | 0.3 s | 310 MB |
| 2501d101, with a raised limit | 2.2 s | 2.6 GB |
| bench/sweep.stet, with 302 pools and 30,200 chances | 1.7 s | 110 MB |

Those are with AVX-512. With only AVX2, the sweep takes 3 s.

## What's proved

All of this is about the calls that return. It isn't proved that nothing panics.

- **A pool's slots are wide enough.** At every step, the slots that are really used hold each count of the pool so far, of its square, and of that square times each odd die in turn. They also hold one count less three times another, which is what a fold leaves, and have three bits to spare. The steps end with just the dice that they were given. This is about the true counts, as ways.stet defines them. That the packed arithmetic arrives at those counts is only tested.
- **So are a `Polynomial`'s.** They hold every coefficient of both factors, and of their term-by-term convolution. Packing gives the polynomial's value at 2^width, and slicing gives a number's digits in that base.
- `plus` and `minus` are exact, and `minus` returns none just when the answer would be negative. A `Natural`'s `times` and `squared` are exact if a factor has under 200 limbs, which covers schoolbook multiplication and Karatsuba's.
- Given a folded slot and its partner, unfolding gives the count exactly. A slot's words become a `Natural` of the same value. Fetching the right slots is only tested.
- Each of the five chances adds up the counts of just the totals that it names, out of the sum of all the counts, and is never more than certain.
- `compare` is exact if both chances' `rolls` have under 200 limbs, which is about 3,800 digits.
- A numbered die has each of its numbers once, and a new pool has no dice.
- `pool.add` adds just those dice, or fails and leaves the pool as it was. It fails just when a total wouldn't fit in an Int, or there would be over 2^56 dice of the kind. A pool's `lowest` and `highest` are the sums of its dice's.
- `pool.distribution` fails just when its estimate of the counts' size is over the limit, which is 256 MiB unless `max_bytes` is given, and 2^48 at most. It then names that limit, and hasn't begun to count. The estimate allows each total 24 bytes, and the limbs for the number of rolls, with each die's sides rounded up to a power of two.

**Two parts are only tested,** and the other proofs suppose that they're right:
1. The Fourier transform multiplies exactly (`multiplies_exactly`, in long/transform.stet).
2. Squaring packed dice together gives the product of their polynomials (`counts_exactly`, in counting.stet). That takes in the folded square, the vector sums for odd dice, mirroring and repacking. Most pools are counted this way.

**Proved, given the first:** a `Natural`'s products and powers are exact at every size, and so is `compare`. `pool.rolls()` is the product of the side counts. A product or a square of `Polynomial`s is their term-by-term convolution, and `power` and `product` give the true power and product.

**Proved, given both:** the counts from `pool.distribution()` are the coefficients of the product of its dice's polynomials, from its lowest total on, however its dice were grouped.

**Checked on every call:**
- A pool's counts add up to `pool.rolls()`. If they didn't, `distribution` would panic. It's proved that no answer gets around this check.
- The bound on a transform's rounding errors is under a half. If it isn't, the work is done again with smaller digits. The bound itself is argued in comments, and isn't proved. Tests hold it to that argument, on both sides of its limit.

**Also only tested:** notation, decimal text, floats, time, memory, and that a distribution's `highest()` is its pool's.

Products of polynomials are compared with term-by-term convolution, pools with adding one die at a time and with powers of polynomials, and long arithmetic with Stet's own big integers. A `tested claim` is skipped on large inputs, so those are left to scripts, most of which need Python:
- test/every_count.py checks all the counts of over 500 pools, most of them drawn, by their polynomial's value modulo a prime. It also holds each pool to the memory that's given above, with limits of up to 75 MiB. slow/most_memory.py does that for the worst pools known, up to 256 MiB, and for comparing the longest chances. It needs 6 GB, so it's only run by hand.
- test/growth.py holds long numbers, long notation, comparisons and products of many factors to a time limit. It also counts pools that just fit the default limit, and two that need a higher one.
- test/large_pools.py compares pools of up to 2,000 dice with a closed formula, and holds each to a time limit.
- slow/longest_time.py holds pools of a few hundred dice that fill the default limit to a time limit, and checks their counts and memory. It's only run by hand.
- test/sweep.sh checks that the sweep's answers never change.
