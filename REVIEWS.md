# Reviews

## 2027-01-07, at 9bfd7e4: no bug found

I added the package to a program of my own, and compared its answers with Python's.

- **Small pools:** 28,000 from notation, with negative and tied faces, every ending, minus signs and totals at both ends of an Int. Every count was right, and so were 300,000 chances, with their text, floats and comparisons. Half of those were lists of bands, including overlapping, backward and empty ones.
- **Larger pools:** 76,000 plain ones of up to 32 MiB, checked modulo a prime, with and without AVX-512, on one, three and four cores. Sixteen pools counted in tasks gave the same answers as one at a time.
- **Near the default limit:** 166 drawn pools, most of which drop dice, were all right. The worst took 6.8 s, and the hungriest 18 times its limit. Pools with up to a million terms stayed within README.md's allowance. Four million bands took under half a second, in each order that I tried.
- **Long arithmetic and polynomials:** 18,000 rounds of products, powers, ratios and decimal text, on all ones, repeating bits and numbers next to powers of ten, and on both sides of each change of method.
- **Notation:** about 50 odd or bad texts, such as `4d6k3`, `4dF`, `d{1-6}` and a Unicode minus. Each was read or refused as the notes say. README.md's two programs print what it says, and the pools that it says are refused are.

### For the owner to decide

None of these breaks a stated rule.

1. **`pool.rolls()` has no size limit.** `distribution()` refuses `99999999999d6` at once, but `rolls()` on the same pool passed 9 GB in 13 s, when I stopped it. Its answer alone would take 32 GB. So a program that shows the number of rolls of a typed pool can be made to run out of memory. Should it refuse such a pool too?
2. **Overlapping bands aren't refused,** which is the open question in NOTES.md. Each total counts once, so the chance is right for the bands as given. But if a table gives one result the same total twice by mistake, nothing says so.
3. **`2d6kh-1` is read as `2d6kh1 - 1`,** as NOTES.md says, and rolls 0 to 5. Someone who meant "keep all but one" gets another pool's odds, with no warning.
4. **Printing can take far longer than counting.** The default limit admits `700000000d6kh0` and counts it in 5 s, but printing one of its chances takes 80 s more. `46000d2` is counted in 1 s, and printing all its counts takes 21 s. Both are far beyond a few hundred dice.
