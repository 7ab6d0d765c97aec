# odds

Exact odds for pools of hundreds of dice, as a Stet package. Add it with `stet add DIR games/odds`, where DIR is this folder.

```stet
import games/odds { Die, Pool }

fn main() {
  var pool = Pool()
  pool.add(200, Die.numbered(7))
  pool.add(50, Die.numbered(13))

  chance = pool.distribution().above(1200)
  Console.print("{chance.ways} of {chance.rolls} rolls")  // Each has over 220 digits.
  Console.print(chance.to_float().to_fixed(4))  // 0.0962

  // A pool can also be read from dice notation.
  totals = odds.parse("2d6 + d\{0,0,1} - 1").distribution()
  Console.print("{totals.at_least(10)}")  // 12/108
}
```

demo/main.stet is a whole program that uses it:

    stet build demo/main.stet -o tmp/demo
    tmp/demo '200d7 + 50d13' 1200

## Calls

| Call | What it gives |
|-|-|
| `Die.numbered(7)`, `Die.from_range(0, 9)` | A die with each of those numbers once |
| `Die.custom([-1, 0, 0, 2])` | A die with any faces, at least one. With only one, it's a fixed bonus |
| `pool.add(count, die)` | Adds dice. It fails with `TooLarge` if a total wouldn't fit in an Int |
| `pool.add_chosen(count, die, choice)` | Adds dice of which only some count. The choice is `:keep_highest(k)`, `:keep_lowest(k)`, `:drop_highest(k)` or `:drop_lowest(k)`. It fails as `add` does, going by the kept dice |
| `odds.parse(text)` | A pool, from terms such as `3d6`, `d20`, `4d{-1,0,1}`, `4d6kh3` and `5`, joined by `+` and `-`. It fails with `BadNotation`, which says where, or with `TooLarge` |
| `pool.distribution()` | The `counts` of rolls for each total from `lowest` to `highest()`. Keep it to ask many questions. It fails with `TooLarge` if they could take over 256 MiB, or if choosing its dice is too much work |
| `pool.rolls()` | The number of possible rolls, without counting them. It fails with `TooLarge` if that number could take over 256 MiB. A distribution's own `rolls()`, and a chance's `rolls`, never fail |
| `above(t)`, `at_least(t)`, `exactly(t)`, `at_most(t)`, `under(t)` | A `Chance`, which is `ways` out of `rolls`, not reduced. `above` is the chance of beating t, so it leaves out a tie |
| `in_bands(bands)` | The `Chance` of a total that's in any `Band { first, last }` of a list |
| `chance.compare(other)` | Whether it's `:less_likely`, `:as_likely` or `:more_likely` than the other, exactly. They may come from different pools, of any size |
| `Polynomial.from_counts([1, 2, 3])` | A polynomial, constant term first, with `times`, `squared`, `power` and `coefficients` |
| `Natural(7)` | A long integer, with `plus`, `minus`, `times`, `power` and `limbs`. It prints in decimal |

**To ask which of two chances is better, use `compare`, and not `==` or `to_float`.** `==` compares forms. A 7 on `2d6` is 6/36 and a 1 on `d6` is 1/6, so `==` says that they differ, and `compare` says `:as_likely`. Dice are compared by form too, so `Die.numbered(3)` isn't equal to `Die.custom([1, 2, 3])`. `to_float` rounds, and gives 1 both for a certainty and for a near one.

## Bands of totals

A result on a combat table has a band of totals, or several. `in_bands` gives the chance of landing in one of them, on any pool.

```stet
import games/odds { Band }

fn main() {
  totals = odds.parse("2d6").distribution()
  exchange = totals.in_bands([Band { first: 6, last: 8 }])
  no_effect = totals.in_bands([Band { first: 2, last: 3 }, Band { first: 11, last: 12 }])
  Console.print("{exchange} {no_effect}")  // 16/36 6/36
}
```

- A band includes both its ends. To name one total, give it as both. If `first` is above `last`, the band holds no totals.
- Either end may be any Int. Totals that can't be rolled add nothing.
- There may be any number of bands, in any order. An empty list has 0 ways, out of all the rolls.
- **Where bands overlap, each total counts once.** So on `2d6`, 6 to 8 and 7 to 9 give 20/36, just as 6 to 9 does. Overlapping bands aren't refused.
- The call sorts a copy of the list, whose memory isn't part of the allowance under "Size". Four million bands take under a second.

## Keeping and dropping dice

A term of numbered or custom dice may have one of these endings. K has no sign, and is 1 if it's left out.

| Ending | What it adds up | Example | Without notation |
|-|-|-|-|
| `khK` | The K highest dice | `4d6kh3` | `pool.add_chosen(4, Die.numbered(6), :keep_highest(3))` |
| `klK` | The K lowest | `2d20kl` | `:keep_lowest(1)` |
| `dhK` | All but the K highest | `3d{-1,0,2}dh2` | `:drop_highest(2)` |
| `dlK` | All but the K lowest | `4d6dl1` | `:drop_lowest(1)` |

- **`2d20kh-1` is the higher die, less one,** just as `2d20kh1 - 1` is. To keep all but one, write `dl1`.
- Dice rank by the number that they show. Where they tie, exactly as many are kept as were asked for.
- Keeping more dice than were rolled keeps them all, which is just the plain term. Dropping more drops them all, and the term is then worth 0.
- Each term chooses among its own dice, so `2d6kh1 + 2d6kh1` isn't `4d6kh2`.
- After a minus sign, the dice are chosen first, so `10 - 2d6kh1` takes away the higher die. Without notation, negate the faces and choose from the other end: `pool.add_chosen(2, Die.from_range(-6, -1), :keep_lowest(1))`.
- Dropped dice count in the number of rolls, so `4d6kh3` is out of 1296. They don't count in the lowest and highest totals, which are all that has to fit in an Int.

## Size

Time and memory grow with the range of totals times the digits in a count, since `counts` has an entry for every total, even one that can't be rolled. So faces that are far apart cost as much as a die with every face between them. **If your faces are far apart, divide them by any factor that all the pool's faces have in common.** `300d{0,1000000}` is refused, but `300d{0,1}` gives the same odds at once, with its totals in millions.

`pool.distribution()` fails with `TooLarge`, before doing any work, if the counts could take more than **256 MiB (268,435,456 bytes)**. The failure names the limit. A pool that's exactly at it is answered, so `d8388608` and `453d1001` are, and `d8388609` and `454d1001` aren't.

To raise or lower the limit, pass your own, as in `pool.distribution(max_bytes: 400_000_000)`, which admits `500d1001`. **A raised limit is at your own risk:** a pool that's too large for the machine then ends the program.

The limit is on the counts, and working them out takes more. **Allow 24 times the limit, plus 16 MiB, which is 6,160 MiB for the default,** besides the pool itself and three working copies of it, which only matter if it has millions of listed faces or kinds of dice. The figure is for limits of up to 256 MiB, where a digit has 9 bits or more. Each digit of a product takes a 64-bit float for each factor, and up to a quarter more in padding, which makes 18 times. The rest is for the factors and the answer. Larger pools need smaller digits, so allow more for them. The same allowance covers asking a pool for its number of rolls, and comparing two pools' chances. A Wasm build can't have over 4 GiB, so give it a lower limit.

A simple pool needs 9 times. That's one with at least 100 totals, whose kinds of dice have at most 200 listed faces between them, where a numbered kind counts as two. Neither figure is proved. The worst pools that a search found took 20.5 and 8.3 times, on four cores.

**In an isolated task with a memory limit, allow 28 times the limit, or 11 times for a simple pool, plus 16 MiB.** That's 7,184 MiB for any pool with the default. Such a task has a heap of its own, where the same work takes up to a fifth more. The figures cover both the task's memory limit and the program's peak, and include copying the answer out. The worst pools found took 23.7 and 9.4 times there. **Counting is also slower in an isolated task,** since it runs on one core, so allow four times as long as "Time" gives. `22500d{0,1,2,2}` needs a limit of 243 MiB, and takes 1.3 s and 1,999 MiB in `main`, but 4.7 s and 2,253 MiB in such a task.

### The number of rolls

`pool.rolls()` has the same limit: 256 MiB, unless you pass your own `max_bytes`. It fails with `TooLarge.rolls`, which names the limit, before doing any work, if the number could take more. Its size is reckoned as one count's is, at **32 + 8 × (bits / 64)** bytes, rounded down in the division. Each die that's rolled, kept or dropped, has the bits of its sides, rounded up to a power of two. So `2147483455d2` is answered, and `2147483456d2` isn't.

The range of totals and the work of choosing play no part. So a pool that can be counted always gives its rolls, under the same limit, and so may one that can't, such as `300d{0,1000000}`. The longest numbers that the default admits take 2 to 6 s.

### Time

**Every promise and figure on time in this file is for a native build.** In one, with the default limit, a pool of a few hundred dice is answered or refused within seconds, however far apart its faces are. Most that fill the limit take 1 to 6 s on four cores. The slowest that a search found has about a hundred kinds of wide dice, and takes 13 s.

Other builds **can take minutes on a pool that the default limit admits.** These were measured with demo/main.stet, and the last two columns under Node 22, where it gave the same answers:

| Pool | Native | Wasm | A script for Node |
|-|-:|-:|-:|
| `200d7 + 50d13` | 0.003 s | 0.4 s | 1.3 s |
| `301d101` | 0.04 s | 1.5 s | 13 s |
| `300d101dl1` | 3 s | 6 s | 150 s |
| `453d1001` | 1.3 s | 57 s | Not measured |

### Printing

**The times and allowances for counting leave out printing, which can take far longer.** That's any decimal text of a count, a number of rolls or a chance. Nothing refuses it, but `to_float` is quick at any size.

| To print | Allow | Measured on four cores, besides the counting |
|-|-|-|
| One chance of a few hundred dice | A second | Under 0.1 s |
| All the counts of a few hundred dice | A minute | 0.05 s for `301d101`, and 4 s for `453d1001`. The slowest found has 900 dice with 2^63 - 1 sides, and takes 35 s |
| One chance, at the default limit | 5 minutes | 175 s for `700000000d6kh0`, and up to 240 s for `268435431d255kh0`, the slowest found |
| All the counts, at the default limit | 5 minutes | 21 s for `46000d2`, and 75 s for `21000000d2kh0 + d100` |

In an isolated task, allow twice as long. The slowest took 490 s there.

For a few hundred dice, the memory that's allowed for counting covers printing too, if each text is dropped once it's written. **At the default limit, allow 1 GiB more than for counting any pool, which makes 7,184 MiB,** or 8,208 MiB in an isolated task with a memory limit. The worst found took 6,291 and 6,838 MiB. Any text that you keep is extra, at 2.4 bytes for each byte of the numbers. That's up to 650 MB for all of a pool's counts, even with a few hundred dice, and 1.3 GB for the longest chance.

### The work of choosing

The size of the counts goes by the range of kept totals and the rolls of all the dice. If that's within the limit, a pool may still fail with `TooLarge.work`, which names the limit too, before any work is done. **It does so if its terms' work adds up to more than 128 times `max_bytes`.** So a higher limit admits more work.

A term's work is **bytes × kept dice × passes**, or 0 if it keeps every die or has only one total.
- Its bytes are the size of its own counts, as if it were the whole pool. That's its number of totals times 32 + 8 × (bits / 64), where each die that's rolled has the bits of its sides, rounded up to a power of two.
- A numbered die, or one from `from_range`, takes 10 + kept / 100 passes.
- A custom die takes 2 + 2 × ahead / 5. For `ahead`, count the faces that would be kept before each different number, and add those up. So `{0,0,1,2}` has 2 + 1 with `kh` or `dl`, and 2 + 3 with `kl` or `dh`.

Each division rounds down. For `300d101dl1`, that's 29,901 × 288 × 299 × 12, which is 90% of what the default limit allows.

| Answered with the default limit | Refused as too much work |
|-|-|
| `300d112dl1` | `300d113dl1`, which needs a `max_bytes` of 270,356,697 |
| `300d1001kh50` | `300d1001kh150` |
| `300d{0,3002}dl1` | `300d{0,3003}dl1` |

The default admits any pool of up to 300 dice, however it's split into terms and whatever they keep, if each die is numbered with up to 101 sides, or has up to 20 custom faces, no two more than 20 apart. The slowest of those take 4 s. Choosing is done on one core, and the most that the default allows takes up to 10 s, besides the time for the rest of the pool. The slowest whole pool that a search found takes 13 s. It's within the same general allowance for memory, but a pool that drops dice isn't a simple one.

## How it works

A die is a polynomial that counts its faces, and a pool is their product. To multiply polynomials, each is packed into a long integer with one slot for each coefficient, and the one product is sliced apart again.

- **A pool** squares all its kinds of dice together, and stays packed from one square to the next (counting.stet). A die that's left over is multiplied in by shifts and sums (counting/packed.stet). If the pool is symmetric, as numbered dice are, its square is taken modulo a number of about half the size, and the symmetry gives back the rest (counting/squares.stet).
- **A term that drops dice** is counted by itself, and then multiplied in (chosen.stet). Its sums come from raising a floor under the dice, one face at a time, and taking away what each rise adds (chosen_sums.stet). That's all done in one long integer, which is sliced into counts at the end.
- **A `Polynomial`** is packed afresh for each product (kronecker.stet). So are the parts of a pool that has very many kinds of dice, or of listed faces.
- **The long arithmetic,** in long/, has 64-bit limbs. It uses schoolbook multiplication under 24 limbs, Karatsuba's under 200, and then a Fourier transform in floats, in vectors and on every core. bench/main.stet times the three. Floats don't make an answer approximate: a product is only accepted if its rounding errors, at their worst, are too small to change a digit (long/transform.stet).
- **Decimal text** comes from a table for up to 64 limbs. A longer number is first cut at powers of ten (digits.stet), by a division that's made of products (divisor.stet).

| Load | Native time on four cores | Memory |
|-|-:|-:|
| 200d7 + 50d13 | 0.003 s | 3 MB |
| 301d101 | 0.04 s | 36 MB |
| 300d101 + 300d99 + 300d97 | 0.3 s | 310 MB |
| 200d7kh100 + 50d13dl10 | 0.01 s | 3 MB |
| 300d101dl1 | 3 s | 30 MB |
| 2501d101, with a raised limit | 2.2 s | 2.6 GB |
| bench/sweep.stet, with 302 pools and 30,200 printed chances | 1.7 s | 110 MB |

Those are with AVX-512. With only AVX2, the sweep takes 3 s.

## What's proved

**For most pools, the counts themselves are only tested.** What's proved is that their slots are wide enough, and that each chance is added up rightly from the counts. Every proof is about the calls that return: it isn't proved that nothing panics.

### Proved outright

- **Chances.** Each of the six questions adds up the counts of just the totals that it names, out of the sum of all the counts. It's never more than certain.
- **Bands.** A total that's in several bands counts once, and reordering or repeating bands changes nothing. A single band that asks the same thing as one of the other five questions gets the same answer.
- **Comparing.** `compare` is exact if both chances' `rolls` have under 200 limbs, which is about 3,800 digits.
- **Dice.** A numbered die has each of its numbers once, and a custom die has just the faces that it was given.
- **Building a pool.** A new pool has no dice. `add` adds just the dice that it's given, and so does `add_chosen`, as a term of its own if it drops any. A pool's `lowest` and `highest` are the sums of its kept dice's.
- **Refusing dice.** Those two calls fail just when a total wouldn't fit in an Int, or there would be over 2^56 plain dice of one kind. The pool is then left as it was.
- **Refusing a pool.** `distribution` fails just when the size of its counts or its work is over the limit, as "The work of choosing" reckons them. It then says which, names the limit, and hasn't begun to count. The limit is 256 MiB unless `max_bytes` is given, and 2^48 at most.
- **Refusing a number of rolls.** `pool.rolls()` fails just when that number's size is over the limit, as "The number of rolls" reckons it. It then names the limit, and hasn't begun to multiply. The limit has the same default and maximum, and never refuses a pool that it lets be counted.
- **Usual pools aren't refused.** The default limit admits every pool of up to 300 dice that's described under "The work of choosing". A fixed bonus counts as one of the 300.
- **Slots are wide enough.** At each step of squaring a pool's plain dice, a slot has room for any true count, and for what a fold leaves in it. The steps end with just the dice that they were given. A `Polynomial`'s slots have room for every coefficient of both factors and of their product, and packing and slicing them is exact.
- **Long arithmetic.** `plus` and `minus` are exact, and `minus` returns none just when the answer would be negative. A `Natural`'s `times` and `squared` are exact if a factor has under 200 limbs.

### Proved if two tested parts are right

These two parts are only tested:
1. **The Fourier transform** multiplies the longest numbers exactly (`multiplies_exactly`, in long/transform.stet).
2. **Squaring packed dice together** gives their true counts (`counts_exactly`, in counting.stet). For most pools that drop no dice, such as `200d7 + 50d13`, that's the whole of the counting. Two small steps of it are proved, once the right slots have been fetched: getting a count back from a fold, and turning a slot into a `Natural`.

If the first is right:
- A `Natural`'s products and powers are exact at every size, and so is `compare`.
- Products and powers of `Polynomial`s are just what term-by-term convolution gives.
- `pool.rolls()` is the product of the dice's side counts, and its limbs fit in the limit.
- A term that keeps or drops dice is counted just as if every roll were listed and sorted, and its kept dice added up.

If both are right, `pool.distribution()` puts the plain dice and those terms together rightly, so each total has its true count.

### Checked on every call

- A pool's counts add up to `pool.rolls()`. If they didn't, `distribution` would panic. It's proved that no answer gets around this check.
- A bound on the transform's rounding errors is under a half, so that they can't change a digit. If it isn't, the work is done again with smaller digits. The bound itself is argued in comments and tested, but isn't proved.

### Only tested

Besides those two parts, these are only tested: reading notation, including its endings and what a minus sign does to them; printing; floats; the time and memory that a call really takes; and that a distribution's `highest()` is its pool's.

Products of polynomials are compared with term-by-term convolution, pools with adding one die at a time and with powers of polynomials, terms that drop dice with listing every roll, bands with trying each total against each band, and long arithmetic with Stet's own big integers. A `tested claim` is skipped on large inputs, so those are left to scripts, most of which need Python:
- test/every_count.py checks all the counts of over 500 pools, most of them drawn, by their polynomial's value modulo a prime. It also holds each pool to the memory that's given above, with limits of up to 75 MiB. test/in_a_task.py does the same in an isolated task with a memory limit. slow/most_memory.py does both for the worst pools known, up to 256 MiB, and for comparing the longest chances. It needs 6 GB, so it's only run by hand.
- test/kept_dice.py checks counts and memory for over 300 pools that keep or drop dice, by another formula than the package's. It checks the rule for work on both sides of each one's limit, and its time. slow/most_work.py does that by hand for pools that use up the default limit.
- test/rolls.py checks over 60 numbers of rolls, most of them drawn, modulo a prime, and holds each to the rule for its size and to that memory. slow/most_memory.py does so for the longest.
- test/loads.py holds long numbers, long notation, millions of bands, comparisons and products of many factors to a time limit. It also asks for counts and numbers of rolls that just fit the default limit, and for some that need a higher one.
- test/large_pools.py compares pools of up to 2,000 dice with a closed formula, and holds each to a time limit.
- slow/longest_time.py holds pools of a few hundred dice that fill the default limit to a time limit, and checks their counts and memory. It's only run by hand.
- slow/printing.py holds the slowest printing that's known to the time and memory that are given above. It's only run by hand.
- test/sweep.sh checks that the sweep's answers never change.
