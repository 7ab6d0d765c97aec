# Notes

## Open questions
- SPEC.md speaks of "beating" a total. We take that to mean rolling strictly more, so a tie doesn't beat it.
- Its "odd-sided" dice are taken as examples. A die may have any number of sides, from one up.

## Rules that must always hold
1. No coefficient ever carries into its neighbour: every slot is wide enough for what lands in it.
2. A product of polynomials is exactly what term-by-term convolution gives.
3. A pool's counts add up to the product of its dice's side counts, so no roll is lost or counted twice.
4. The chance of beating a total counts just the rolls that beat it. It's never rounded, and never negative or more than certain.
5. Long arithmetic is exact at every size, whichever method does it.
6. A pool of a few hundred dice takes seconds at most.
