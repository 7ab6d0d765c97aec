# odds

This Stet package gives the exact odds for a roll of hundreds of dice. It's for wargame designers, and the programmers of their tools, who need to know just how likely 200 seven-sided dice and 50 thirteen-sided ones are to beat a total. Each answer is a whole number of ways out of all the possible rolls, so nothing is sampled or rounded. Dice may have any faces, and a roll may keep only its highest or lowest dice.

## Getting the odds of a pool

Make a project, and add the package to it. DIR is the folder that holds this file.

    stet new my_odds tool empty
    cd my_odds
    stet add DIR games/odds

Put this in src/main.stet, and run it with `stet run src/main.stet`.

```stet
import games/odds { Band, Die, Pool }

fn main() {
  // Count a pool once, and then ask it as many questions as you like.
  totals = odds.parse("2d6").distribution()
  Console.print("2d6 beats 7: {totals.above(7)}")
  Console.print("2d6 rolls 6 to 8: {totals.in_bands([Band { first: 6, last: 8 }])}")

  // A pool can also be built without notation.
  var pool = Pool()
  pool.add(200, Die.numbered(7))
  pool.add(50, Die.numbered(13))
  chance = pool.distribution().above(1200)
  Console.print("200d7 + 50d13 beats 1200: {chance.to_float().to_fixed(4)}")
}
```

It prints:

    2d6 beats 7: 15/36
    2d6 rolls 6 to 8: 16/36
    200d7 + 50d13 beats 1200: 0.0962

That last chance is exact too, but its `ways` and `rolls` each have over 220 digits. To see them, run the demo from this folder:

    stet build demo/main.stet -o tmp/demo
    tmp/demo '200d7 + 50d13' 1200

## Calls

| Call | What it gives or does |
|-|-|
| `odds.parse(text)` | A pool, from terms such as `3d6`, `d20`, `4d{-1,0,1}`, `4d6kh3` and `5`, joined by `+` and `-`. It fails with `BadNotation`, which says where, or with `TooLarge` |
| `Die.numbered(7)`, `Die.from_range(0, 9)` | A die with each of those numbers once. It may have any number of sides, from one up |
| `Die.custom([-1, 0, 0, 2])` | A die with any faces, at least one. With only one, it's a fixed bonus |
| `pool.add(count, die)` | Adds those dice |
| `pool.add_chosen(count, die, choice)` | Adds dice of which only some count |
| `pool.distribution()` | The `counts` of rolls for every total from `lowest` to `highest()`, even one that can't be rolled |
| `pool.rolls()` | The number of possible rolls, without counting them |
| `above(t)`, `at_least(t)`, `exactly(t)`, `at_most(t)`, `under(t)` | A distribution's `Chance` of that, which is `ways` out of `rolls`, not reduced. `above` is the chance of beating t, so it leaves out a tie |
| `in_bands(bands)` | Its `Chance` of a total that's in any `Band { first, last }` of a list |
| `chance.compare(other)` | Whether it's `:less_likely`, `:as_likely` or `:more_likely` than the other, which may be from any pool |
| `Polynomial.from_counts([1, 2, 3])` | A polynomial, constant term first, with `times`, `squared`, `power` and `coefficients` |
| `Natural(7)` | A long integer, with `plus`, `minus`, `times`, `power` and `limbs`. It prints in decimal |

**To ask which of two chances is better, use `compare`.** `==` compares forms, so 6/36 isn't equal to 1/6, nor `Die.numbered(3)` to `Die.custom([1, 2, 3])`. `to_float` is the only answer that's rounded, and it can give 0 or 1 for what isn't quite impossible or certain.

A band includes both its ends, which may be any Int, and holds no totals if `first` is above `last`. A list may have any number of bands in any order, and an empty one has 0 ways. **Where bands overlap, each total counts once,** so on `2d6`, 6 to 8 and 7 to 9 give 20/36, just as 6 to 9 does.

### Keeping and dropping dice

A term of numbered or custom dice may have one of these endings. K has no sign, and is 1 if it's left out. So **`2d20kh-1` is the higher die, less one.** To keep all but one, write `dl1`.

| Ending | What it adds up | The `choice` for `add_chosen` |
|-|-|-|
| `khK`, as in `4d6kh3` | The K highest dice | `:keep_highest(k)` |
| `klK` | The K lowest | `:keep_lowest(k)` |
| `dhK` | All but the K highest | `:drop_highest(k)` |
| `dlK` | All but the K lowest | `:drop_lowest(k)` |

- Dice rank by the number that they show. Where they tie, exactly as many are kept as were asked for.
- Keeping more dice than were rolled keeps them all. Dropping more drops them all, and the term is then worth 0.
- Each term chooses among its own dice, so `2d6kh1 + 2d6kh1` isn't `4d6kh2`.
- After a minus sign, the dice are chosen first, so `10 - 2d6kh1` takes away the higher die. Without notation, negate the faces and choose from the other end.
- Dropped dice count in the number of rolls, so `4d6kh3` is out of 1296. They don't count in the lowest and highest totals.

## Limits and allowances

### What's refused

A call that's over a limit fails with `TooLarge`, before it does any work. One that's exactly at the limit is answered.

| Call | Case of `TooLarge` | It's refused if | Answered | Refused |
|-|-|-|-|-|
| `add`, `add_chosen`, `parse` | `total` | A total wouldn't fit in an Int | | |
| The same | `dice` | The pool would have over 2^56 plain dice of one kind | | |
| `distribution` | `counts` | Its counts could take over `max_bytes` | `d8388608`, `453d1001` | `d8388609`, `454d1001` |
| `distribution` | `work` | Its counts fit, but its terms' work adds up to over 128 × `max_bytes` | `300d112dl1`, `300d{0,3002}dl1`, `300d1001kh50` | `300d113dl1`, `300d{0,3003}dl1`, `300d1001kh150` |
| `pool.rolls` | `rolls` | That number could take over `max_bytes` | `2147483455d2` | `2147483456d2` |

**`max_bytes` is 256 MiB (268,435,456 bytes)** unless you pass your own, as in `pool.distribution(max_bytes: 400_000_000)`, which admits `500d1001`. Anything over 2^48 counts as 2^48, and a refusal names the limit that applied. **A raised limit is at your own risk,** since a pool that's too large for the machine then ends the program.

The default admits any pool of up to 300 usual dice, whatever they keep or drop. A usual die is numbered with up to 101 sides, or has up to 20 custom faces, no two more than 20 apart. Faces that are far apart cost as much as every face between them, so divide them by any factor that the whole pool has in common. `300d{0,1000000}` is refused, but `300d{0,1}` gives the same odds at once.

To check a pool of your own, reckon it as follows, and round each division down.
- **One count, or the number of rolls,** takes 32 + 8 × (bits / 64) bytes. Each die that's rolled, kept or dropped, has the bits of its sides, rounded up to a power of two.
- **The counts** take that much for every total from the lowest to the highest.
- **A term's work** is the bytes of its own counts × its kept dice × its passes, or 0 if it keeps every die or has only one total.
- **Its passes** are 10 + kept / 100 for a numbered die or a range, and 2 + 2 × ahead / 5 for a custom die. For `ahead`, count the faces that would be kept before each different number, and add those up. So `{0,0,1,2}` has 2 + 1 with `kh` or `dl`, and 2 + 3 with `kl` or `dh`.

A distribution's own `rolls()` never fails, and nothing refuses printing, which means any decimal text of a count, a number of rolls or a chance.

### Memory to allow

| To | In `main` | In an isolated task with a memory limit |
|-|-|-|
| Count a simple pool | 9 × `max_bytes` + 16 MiB | 11 × `max_bytes` + 16 MiB |
| Count any pool, ask for its rolls, or compare two pools' chances | 24 × `max_bytes` + 16 MiB | 28 × `max_bytes` + 16 MiB |
| Do that at the default limit | 6,160 MiB | 7,184 MiB |
| Count and print a few hundred dice | The same as for counting | The same as for counting |
| Count and print any pool at the default limit | 7,184 MiB | 8,208 MiB |

- A simple pool drops no dice, has at least 100 totals, and has at most 200 listed faces between its kinds of dice, where a numbered kind counts as two.
- These are for limits of up to 256 MiB, so allow more above that. A Wasm build can't have over 4 GiB, so give it a lower limit.
- A task's figures cover both its memory limit and the program's peak, and include copying the answer out.
- They leave out the pool itself and three working copies of it, which only matter with millions of listed faces or kinds of dice, and one copy of a list of bands.
- They also leave out any text that you keep, at 2.4 bytes for each byte of the numbers. That's up to 650 MB for all of a pool's counts, even with a few hundred dice, and 1.3 GB for the longest chance.

### Time to allow

These are for a native build on four cores, with the default limit, and the times to print are besides those to count. **A Wasm or JavaScript build can take minutes** on a pool that the default admits.

| To | Allow |
|-|-|
| Count `200d7 + 50d13` | A few milliseconds |
| Count any pool of up to 300 usual dice | 4 s |
| Count any pool of a few hundred dice | 1 to 6 s for most that fill the limit, and about 13 s at worst |
| Choose dice, at the most work that's allowed | 10 s, besides the rest of the pool |
| Ask for the longest number of rolls | 6 s |
| Ask about four million bands | A second |
| Print one chance of a few hundred dice | A second |
| Print all the counts of a few hundred dice | A minute |
| Print one chance, or all the counts, of any pool | 5 minutes, though `to_float` is quick at any size |
| Do any of that in an isolated task, which has one core | Four times as long to count, and twice as long to print |

## What's proved

**For most pools, the counts themselves are only tested.** What's proved is that their slots are wide enough, and that each chance is added up rightly from the counts. Every proof is about the calls that return, so it isn't proved that nothing panics.

### Proved outright

- Each of the six questions adds up the counts of just the totals that it names, once each, out of the sum of all the counts. A chance is never more than certain.
- Reordering or repeating bands changes nothing, and a single band that asks the same thing as another question gets the same answer.
- `compare` is exact if both chances' `rolls` have under 200 limbs, which is about 3,800 digits.
- A numbered die has each of its numbers once, and a custom die has just the faces that it was given.
- A new pool has no dice, and `add` and `add_chosen` add just the dice that they're given, as a term of their own if any are dropped. A pool's `lowest` and `highest` are the sums of its kept dice's.
- `add`, `add_chosen`, `distribution` and `pool.rolls` fail just when "What's refused" says so, and a refused pool is left as it was. The last two name the right case and limit, and haven't begun to multiply.
- A pool that can be counted is never refused its number of rolls, under the same limit.
- The default limit admits every pool of up to 300 usual dice. A fixed bonus counts as one of the 300.
- At each step of squaring a pool's plain dice, a slot has room for any true count, and for what a fold leaves in it. The steps end with just the dice that they were given.
- A `Polynomial`'s slots have room for every coefficient of both factors and of their product, and packing and slicing them is exact.
- A `Natural`'s `plus` and `minus` are exact, and `minus` returns none just when the answer would be negative. Its `times` and `squared` are exact if a factor has under 200 limbs.

### Proved only if a tested part is right

The first tested part is **the Fourier transform,** which multiplies the longest numbers (`multiplies_exactly`, in long/transform.stet). If it's right, then:
- A `Natural`'s products and powers are exact at every size, and so is `compare`.
- Products and powers of `Polynomial`s are just what term-by-term convolution gives.
- `pool.rolls()` is the product of the dice's side counts, and its limbs fit in the limit.
- A term that drops dice is counted just as if every roll were listed and sorted, and its kept dice added up.

The second is **squaring packed dice together** (`counts_exactly`, in counting.stet). For most pools that drop no dice, such as `200d7 + 50d13`, that's the whole of the counting. If both parts are right, `pool.distribution()` gives each total its true count.

### Only tested

Besides those two parts, these are only tested: reading notation, printing, floats, the time and memory that a call really takes, and that a distribution's `highest()` is its pool's.

Two rules are also checked on every call:
- A pool's counts add up to `pool.rolls()`, or else `distribution` panics. It's proved that no answer gets around this check.
- A bound on the transform's rounding errors is too small to change a digit, or else the work is done again with smaller digits. The bound itself is argued in comments and tested, but isn't proved.

## Finding your way in the code

A die is a polynomial that counts its faces, and a pool is their product. To multiply polynomials, the package packs each into a long integer with one slot for each coefficient, takes one product, and slices it apart again.

A module's tests are beside it, in a .tests file, and odds.tests tries the package as a user would. The slow and obvious versions that they compare with are in plain.tests. A claim is on the function that it's about, and the longer proofs are in proofs/, which is never built into a program. NOTES.md has the rules that a change must keep.

| Job | Code | In proofs/ |
|-|-|-|
| What users import | odds.stet | |
| Reading notation | notation.stet | |
| A die, and its faces counted from 0 | die.stet, factor.stet | |
| Building a pool, limiting it, and multiplying its parts | pool.stet, pool/ | pool/, sizes.stet |
| Counting plain dice, by squaring all their kinds together | counting.stet, counting/ | counting/ |
| A term that drops dice, and counting its sums | chosen.stet, chosen_sums.stet | chosen/ |
| Chances and bands | distribution.stet | |
| Polynomials, and packing them into slots | polynomial.stet, kronecker.stet | The same names |
| Long integers, multiplied by schoolbook, Karatsuba's or Fourier's method | natural.stet, long/ | |
| Decimal text | digits.stet, divisor.stet, long/decimal.stet | |

To check a change, run `stet prove --thorough` and then `stet test --thorough --scripts`. Large inputs are left to scripts, most of which need Python. They share test/harness/, and run the programs in probes/. Run those in slow/ by hand from this folder, one at a time, with 7 GB to spare.

| Script | What it checks |
|-|-|
| test/every_count.py | Every count of over 500 plain pools, modulo a prime, with their limits and memory |
| test/in_a_task.py | The same in an isolated task |
| test/kept_dice.py | The same for over 300 pools that keep or drop dice, and their time |
| test/rolls.py | Over 60 numbers of rolls, with their limits and memory |
| test/large_pools.py | The demo's answers and time, against a closed formula |
| test/loads.py | That thirteen kinds of large input don't take quadratic time, and that calls at the limits are answered |
| test/sweep.sh | That the sweep's 30,200 chances never change |
| slow/longest_time.py, slow/most_work.py | The time of the slowest pools known, without and with dropped dice |
| slow/most_memory.py | The memory of the hungriest pools known |
| slow/printing.py | The time and memory of the slowest printing known |

bench/main.stet times the three ways to multiply, and bench/sweep.stet is a designer's sweep of 302 pools.
