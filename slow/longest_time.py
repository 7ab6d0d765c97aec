#!/usr/bin/env python3
"""Holds pools of a few hundred dice that fill the default limit to a time limit, and checks their
counts and memory. Run it by itself, on four cores. To draw other pools, give any word.
"""
import sys

sys.path.insert(0, "test")
from harness.checks import check_counts
from harness.pools import Term, listed, numbered
from harness.samples import any_wide_pool, seeded

MAX_SECONDS = 18

# These are the slowest that are known. Most have many odd dice, which one core puts in by itself.
POOLS = [
    [Term(301, numbered(256))] + [Term(1, [k]) for k in range(195)] + [Term(1, [0, 1, 720_000])],
    [Term(5, numbered(129 + k)) for k in range(98)] + [Term(1, [0, 1, 425_000])],
    [Term(3, numbered(1990 + k)) for k in range(98)] + [Term(1, [0, 1, 1])],
    [Term(1, numbered(13_648 + k)) for k in range(98)] + [Term(1, [0, 1, 1])],
    [Term(1, numbered(1840 + k)) for k in range(300)],
    [Term(301, listed(256, 2718))],
]

rng = seeded(1)
for pool in POOLS + [any_wide_pool(rng, 256) for _ in range(40)]:
    check_counts(pool, max_seconds=MAX_SECONDS)
