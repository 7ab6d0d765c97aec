#!/usr/bin/env python3
"""Checks every count of some large pools that keep or drop dice, as every_count.py does for plain
ones. It holds each to README.md's rule for work, to its account of memory, and to a time limit.
To draw other pools, give any word as an argument.
"""
from harness.checks import check_counts
from harness.pools import Term, numbered
from harness.samples import any_pool_with_endings, seeded

# Each takes under five seconds, which leaves room for a slow and busy machine.
MAX_SECONDS = 45

# The default limit has to admit these.
POOLS = [
    [Term(300, numbered(101), "dl1")],
    [Term(300, numbered(101), "kl150")],
    [Term(300, list(range(-9, 10)) + [11], "dh1")],
    [Term(300, [0] * 10 + [20] * 10, "dl1")],
    [Term(300, numbered(20), "dl1")],
    [Term(2, numbered(20), "kh1")] * 150,
    [Term(count, numbered(20), "dh1") for count in range(1, 25)],
    [Term(200, numbered(7), "kh100"), Term(50, numbered(13), "dl10")],
    [Term(1_000_000, numbered(6), "kh3")],
    [Term(3, numbered(100_000), "kl2")],
    [Term(300, [0, 1_000_000], "kh1")],
    [Term(300, numbered(112), "dl1")],  # These three are README.md's examples.
    [Term(300, [0, 3002], "dl1")],
    [Term(300, numbered(1001), "kh50")],
]

rng = seeded(1)
drawn = [any_pool_with_endings(rng, 0, 1) for _ in range(300)]
drawn += [any_pool_with_endings(rng, 4, 32) for _ in range(15)]
for pool in drawn:
    check_counts(pool, max_seconds=MAX_SECONDS)
    check_counts(pool, max_seconds=MAX_SECONDS, in_task=True)
for pool in POOLS:
    check_counts(pool, max_seconds=MAX_SECONDS)
