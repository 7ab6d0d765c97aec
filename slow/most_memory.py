#!/usr/bin/env python3
"""Holds the hungriest pools that are known to README.md's account of memory, both in main and in
an isolated task with a memory limit. It needs 6 GB. To draw other simple pools, give any word.

A transform has the most padding just past 160 MiB, and the smallest digits at the largest limit.
"""
import sys

sys.path.insert(0, "test")
from harness.checks import check_counts, check_rolls
from harness.memory import ANY_POOL, DEFAULT_LIMIT, SIMPLE_POOL, allowance_for_counting
from harness.pools import Term, listed, numbered
from harness.programs import ASK, run
from harness.samples import drawn_within, seeded, up_to

POOLS = [
    [Term(134_469_386, [0] * 127), Term(57_629_736, [1] * 127)],
    [Term(214_664_478, [0] * 127), Term(91_999_062, [1] * 127)],
    [Term(1761, listed(512, 38)), Term(334, numbered(32))],
    [Term(86_300_000, [0] * 127), Term(2, [0, 0, 0, 1])],
    [Term(118_174_515, [0] * 255), Term(50_646_220, [1] * 255)],
    [Term(656_139, [0] * 127), Term(438, [0, 0, 0, 1])],
]

ROLLS = [
    [Term(134_469_386, numbered(127)), Term(57_629_736, numbered(126))],
    [Term(214_664_478, numbered(127)), Term(91_999_062, numbered(126), "kh1")],
    [Term(268_435_431, numbered(255))],
]

# The default limit just admits each of these, whose chances are the longest that there are.
ONE_TOTAL, TWO_TOTALS = Term(268_435_428, [0] * 255), Term(134_217_703, [0] * 255)
COMPARISONS = [
    (f"{ONE_TOTAL}+1", f"{ONE_TOTAL}+2", 0),
    (f"{ONE_TOTAL}+1", f"{TWO_TOTALS}+d{{0,1}}", 1),
    (f"{TWO_TOTALS}+d{{0,1}}", f"{TWO_TOTALS}+d{{0,1,1}}", -1),
    (f"{TWO_TOTALS}+d{{0,1}}", f"{Term(134_217_703, [0] * 253)}+d{{0,1}}", 0),
]


def any_simple_pool(rng):
    """Draws a simple pool near the default limit, whose sides the limit doesn't round up."""

    def draw():
        sides = 2 ** rng.randint(2, 7)
        return [Term(up_to(rng, 50_000), listed(sides, up_to(rng, 400)))]

    while True:
        pool = drawn_within(160, 256, draw)
        if allowance_for_counting(pool) == SIMPLE_POOL:
            return pool


rng = seeded(1)
for pool in [any_simple_pool(rng) for _ in range(20)] + POOLS:
    check_counts(pool)
    check_counts(pool, in_task=True)

for pool in ROLLS:
    check_rolls(pool)
    check_rolls(pool, in_task=True)

for first, second, expected in COMPARISONS:
    for in_task in [False, True]:
        memory = ANY_POOL.bytes_for(DEFAULT_LIMIT, in_task)
        found = int(run(ASK, ["compare", first, second], memory=memory, in_task=in_task))
        if found != expected:
            sys.exit(f"it gave {found}, and not {expected}")
