# Notes

## Open questions
None.

## Rules that must always hold
Every promise and figure on time is for a native build.

1. No coefficient ever carries into its neighbour: every slot is wide enough for what lands in it.
2. A product of polynomials is exactly what term-by-term convolution gives.
3. A pool's counts add up to the product of its dice's side counts, so no roll is lost or counted twice. Dropped dice count too.
4. The chance of beating a total counts just the rolls that beat it. It's never rounded, and never negative or more than certain.
5. Long arithmetic is exact at every size, whichever method does it. A product in floats is only accepted if its worst-case error can't change a digit.
6. In a native build, with the default limit, a pool of a few hundred dice is answered or refused within seconds, however far apart its faces are. That leaves out printing, which is never refused. If it drops no dice, and each die's faces span no more than about a thousand, it's answered in seconds under any limit that admits it.
7. In a native build, counting a pool and printing its odds take time nearly in proportion to the size of the pool and its counts, plus the work of choosing dice. `max_bytes` limits both, so it limits time too.
8. Unless the caller raises the limit from 256 MiB, asking a pool for its counts or its number of rolls is answered, or refused before any work is done. With the memory that README.md gives, neither ever ends the program. README.md's allowances hold in an isolated task with a memory limit too, at the figures that it gives for one.
9. A comparison of two chances is exact, however close they are, and whichever pools they come from.
10. A pool's counts are just what listing every roll, sorting each term's dice and adding up the kept ones would give, however many dice tie.
11. Whether a pool is too much work depends only on the pool and the limit. The default limit admits, whatever is kept or dropped: one term of up to 300 numbered dice with up to 101 sides; one term of up to 300 custom dice with up to 20 faces, no two more than 20 apart; and any pool of up to 300 numbered dice with up to 20 sides.
12. A term that keeps all its dice is answered or refused just as the plain term is.
13. The chance of a list of bands counts just the rolls whose total is in one of them, and each of those once, so it's never more than certain. Where no two bands share a total, that's their ways added up.
14. The order of the bands makes no difference, and a single band that asks the same thing as one of the other five questions gets the same answer.
15. A number of rolls that's answered is the exact product of the dice's side counts. A pool that can be counted gives it, under the same limit, and counts that have been worked out always do.

## Other rules
- To beat a total is to roll strictly more, so a tie doesn't beat it.
- A die may have any number of sides, from one up.
- Squaring all kinds of dice together and folding a symmetric square are within SPEC.md's method. A folded slot holds one count less three times another, and is wide enough for that.
- `counts` has an entry for every total in the range, even one that can't be rolled.
- With no `max_bytes`, the limit is 256 MiB. A pool that's exactly at its limit is answered, and a refusal names the limit that applied.
- `==` compares forms: the chance 1/2 isn't equal to 2/4, nor `Die.numbered(3)` to `Die.custom([1, 2, 3])`. Chances aren't reduced.
- A pool with no dice has one roll, whose total is 0. Adding 0 dice changes nothing.
- Any Int can be asked about. A total that can't be rolled has 0 ways, out of all the rolls.
- A pool holds at most 2^56 dice of one kind, and `add` fails with `TooLarge` past that. A term that drops dice may have 2^56 of its own.
- Totals have to fit in an Int after each `add` or `add_chosen`, or each term of notation, even if later dice would bring them back.
- A `max_bytes` over 2^48 counts as 2^48, and that's the limit that a refusal then names. That goes for a number of rolls too.
- A die with no faces is the caller's mistake, and panics. In notation, it's a `BadNotation`.
- Notation takes `D` for `d`, a sign before the first term, and spaces anywhere but inside a number. Empty text is refused, and so is a number over 2^63 - 1, even after a minus sign.
- K may be any number up to 2^63 - 1.
- A pool whose counts are too large is refused for that, even if it's also too much work.
- A polynomial drops zero coefficients at its top, and anything to the power 0 is 1, even zero.
- `to_float` is the only answer that's rounded. It can give 0 or 1 for what isn't quite impossible or certain.
