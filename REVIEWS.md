# Reviews

## 2027-01-07, at 9bfd7e4: no bug found

I added the package to a program of my own, and compared its answers with Python's.

- **Small pools:** 28,000 from notation, with negative and tied faces, every ending, minus signs and totals at both ends of an Int. Every count was right, and so were 300,000 chances, with their text, floats and comparisons. Half of those were lists of bands, including overlapping, backward and empty ones.
- **Larger pools:** 76,000 plain ones of up to 32 MiB, checked modulo a prime, with and without AVX-512, on one, three and four cores. Sixteen pools counted in tasks gave the same answers as one at a time.
- **Near the default limit:** 166 drawn pools, most of which drop dice, were all right. The worst took 6.8 s, and the hungriest 18 times its limit. Pools with up to a million terms stayed within README.md's allowance. Four million bands took under half a second, in each order that I tried.
- **Long arithmetic and polynomials:** 18,000 rounds of products, powers, ratios and decimal text, on all ones, repeating bits and numbers next to powers of ten, and on both sides of each change of method.
- **Notation:** about 50 odd or bad texts, such as `4d6k3`, `4dF`, `d{1-6}` and a Unicode minus. Each was read or refused as the notes say. README.md's two programs print what it says, and the pools that it says are refused are.

### For the owner to decide

None of these breaks a stated rule.

1. **`pool.rolls()` has no size limit.** `distribution()` refuses `99999999999d6` at once, but `rolls()` on the same pool passed 9 GB in 13 s, when I stopped it. Its answer alone would take 32 GB. So a program that shows the number of rolls of a typed pool can be made to run out of memory. Should it refuse such a pool too?
2. **Overlapping bands aren't refused,** which is the open question in NOTES.md. Each total counts once, so the chance is right for the bands as given. But if a table gives one result the same total twice by mistake, nothing says so.
3. **`2d6kh-1` is read as `2d6kh1 - 1`,** as NOTES.md says, and rolls 0 to 5. Someone who meant "keep all but one" gets another pool's odds, with no warning.
4. **Printing can take far longer than counting.** The default limit admits `700000000d6kh0` and counts it in 5 s, but printing one of its chances takes 80 s more. `46000d2` is counted in 1 s, and printing all its counts takes 21 s. Both are far beyond a few hundred dice.

## 2027-01-07, at c5f5b3e: no bug found

The review above compared answers up to the default limit. This one tried higher limits, other builds, and other ways of calling the package, from a program of my own. Drawn and large pools were checked against Python, modulo a prime.

- **Raised limits:** 14 pools, most needing 300 MiB to 1.5 GiB, such as `1101d1000`, `80001d{0,0,1}`, 600 kinds of dice and `500d101dl1`. All were right, and the slowest took 23 s.
- **Other builds:** 32,000 drawn pools with `--dev` and `--min`, 1,850 as Wasm and 300 as JavaScript, with and without dropped dice. All were right. Node 22's own WASI host crashed on four pools, which were right under a plain host of mine. The package also works in a caller's tests, and in a constant that's worked out at build time. I couldn't build for ARM here.
- **Stopped, nested and repeated calls:** I stopped 179 calls partway by a limit on time or memory, and the next call was right each time. So were 120 calls inside a caller's parallel loop, 1,200 in a row, and 27 in a row on pools of 160 to 256 MiB. Those stayed within README.md's allowance for one.
- **Memory as a cap:** about 150 pools of 10 to 256 MiB, each in a task whose memory limit was README.md's allowance for it. All were right, and none was stopped.
- **Calls that notation can't make:** dice that run through every Int or have the least Int as a face, a pool used after a refused `add`, an empty pool, a limit of 0, a distribution with zeros at both ends, and the 2^56th powers of 0 and 1. Each was answered or refused as the notes say.

### For the owner to decide

The four questions above are still open. These two are new, and README.md gives no figures for either setting.

1. **Wasm and JavaScript builds can take minutes, where README.md says seconds.** The answers that came were right. As Wasm, `453d1001` takes about a minute, and not 1.5 s, and 301 dice with 256 faces from 0 to 2718 take 165 s. As JavaScript, `301d101` takes 14 s, and `300d101dl1` was still running at 100 s, where a native build takes 2 s. SPEC.md's pool takes at most a second in both. Should README.md say that its times, and the limit that bounds them, are for native builds?
2. **A pool takes more memory and time in a task with a memory limit,** as `tasks.isolated` gives one. There the simple pool `22500d{0,1,2,2}`, with a limit of 243 MiB, peaked at 2,252 MiB and took 4.9 s. In `main` it took 1,998 MiB and 1.6 s. That's 2% over README.md's 9 times plus 16 MiB, though the call wasn't stopped. The allowance of 24 times held, but the worst pool took 23.6, where README.md's worst is 20.3. Should the figures cover such tasks?
