#!/usr/bin/env python3
"""Holds pools that keep or drop dice, and that use up the default limit, to a time limit, and
checks their counts and memory. Run it by itself, on four cores. To draw other pools, give any word.
"""
import sys

sys.path.insert(0, "test")
from harness.checks import check_counts
from harness.pools import Term, listed, numbered
from harness.samples import any_pool_with_endings, seeded

MAX_SECONDS = 18

POOLS = [
    # These have the most work that's allowed.
    [Term(15, numbered(273_000), "dl1")],
    [Term(41, numbered(20_600), "dl1")],
    [Term(300, numbered(780), "kh100")],
    [Term(2020, numbered(2), "dl1")],
    [Term(300, [0, 3000], "dl1")],
    [Term(300, [0] + [176] * 20, "dl1")],
    [Term(17, list(range(31)) + [16_200], "dl1")],
    [Term(2, list(range(1740)), "kh1")],
    [Term(300, list(range(10)) + [21_366] * 1000, "kh1")],
    [Term(300, list(range(10)) + [1277] * 200, "kh10")],
    [Term(300, list(range(8)) + [35] * 100, "kh100")],
    [Term(300, [0] * 100 + list(range(28, 36)), "kl100")],
    # These have the largest counts.
    [Term(2, numbered(8_388_608), "kh1")],
    [Term(300, numbered(330_000), "kl1")],
    [Term(2000, numbered(65_000), "kh1")],
    [Term(2, numbered(3700), "kh1")] * 150,
    [Term(268_435_000, [0] * 255, "kh0")],
    [Term(134_217_000, [0] * 254 + [1], "kh1")],
    [Term(214_664_478, [0] * 127, "kh0"), Term(91_999_062, [1] * 127, "kh1")],
    [Term(656_139, [0] * 127, "kh0"), Term(438, [0, 0, 0, 1], "dl1")],
    # These add the most work to slow/longest_time.py's slowest pools.
    [Term(5, numbered(129 + k)) for k in range(98)]
    + [Term(1, [0, 1, 420_000]), Term(2, list(range(1740)), "kh1")],
    [Term(3, numbered(970 + k)) for k in range(98)]
    + [Term(1, [0, 1, 1]), Term(101, numbered(1700), "dl1")],
    [Term(1, numbered(1800 + k)) for k in range(98)]
    + [Term(1, [0, 1, 1]), Term(41, numbered(20_600), "dl1")],
    [Term(1, numbered(4500 + k)) for k in range(98)]
    + [Term(1, [0, 1, 1]), Term(300, list(range(8)) + [35] * 100, "kh100")],
    [Term(301, listed(256, 2500)), Term(2, list(range(1740)), "kh1")],
]

rng = seeded(1)
for pool in [any_pool_with_endings(rng, 128, 256) for _ in range(20)] + POOLS:
    check_counts(pool, max_seconds=MAX_SECONDS)
