# Notes

## Rules that must always hold
1. **Slots.** No coefficient ever carries into its neighbour: every slot is wide enough for what lands in it. That goes for a folded square too, whose slots hold one count less three times another.
2. **Arithmetic.** A product of polynomials is exactly what term-by-term convolution gives, and long arithmetic is exact at every size, whichever method does it. A product in floats is only accepted if its worst-case error can't change a digit.
3. **Counts.** A pool's counts are just what listing every roll, sorting each term's dice and adding up the kept ones would give, however many dice tie.
4. **Rolls.** A pool's number of rolls is the exact product of its dice's side counts, dropped dice included, and its counts add up to that. A pool that can be counted gives that number under the same limit, and counts that have been worked out always do.
5. **Chances.** A chance counts just the rolls whose total it asks about, and each of those once. So it's never rounded, negative or more than certain. How it's asked makes no difference: bands may come in any order, and one band gets the same answer as any other question about the same totals. A comparison of two chances is exact, however close they are, and whichever pools they come from.
6. **Limits.** `max_bytes` bounds both memory and time.
   - Unless the caller raises it from 256 MiB, asking a pool for its counts or its number of rolls is answered, or refused before any work is done. With the memory that README.md allows, in `main` or in an isolated task with a memory limit, neither ever ends the program.
   - In a native build, counting a pool and printing its odds take time nearly in proportion to the size of the pool and its counts, plus the work of choosing dice.
   - In a native build, with the default limit, a pool of a few hundred dice is answered or refused within seconds, however far apart its faces are. That leaves out printing, which is never refused. If it drops no dice, and each die's faces span no more than about a thousand, it's answered in seconds under any limit that admits it.
7. **Work.** Whether a pool is too much work depends only on the pool and the limit, and a term that keeps all its dice is answered or refused just as the plain term is. The default limit admits, whatever is kept or dropped: one term of up to 300 numbered dice with up to 101 sides; one term of up to 300 custom dice with up to 20 faces, no two more than 20 apart; and any pool of up to 300 numbered dice with up to 20 sides.

## Other rules
- A pool with no dice has one roll, whose total is 0. Adding 0 dice changes nothing.
- Any Int can be asked about. A total that can't be rolled has 0 ways, out of all the rolls.
- Totals have to fit in an Int after each `add` or `add_chosen`, or each term of notation, even if later dice would bring them back.
- A term that drops dice may have 2^56 of its own, besides the pool's plain dice of that kind.
- A die with no faces is the caller's mistake, and panics. In notation, it's a `BadNotation`.
- Notation takes `D` for `d`, a sign before the first term, and spaces anywhere but inside a number. Empty text is refused, and so is a number over 2^63 - 1, even after a minus sign. K may be any number up to that.
- A polynomial drops zero coefficients at its top, and anything to the power 0 is 1, even zero.
