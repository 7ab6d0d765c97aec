#!/usr/bin/env python3
"""Checks some long numbers of rolls modulo a prime, and holds each to README.md's rule for their
size and to its account of memory, both in main and in an isolated task with a memory limit.
To draw other pools, give any word as an argument.
"""
from harness.checks import check_rolls
from harness.pools import Term, numbered, rolls_limit
from harness.samples import drawn_within, seeded, up_to

POOLS = [
    [Term(300, numbered(113), "dl1")],
    [Term(1_000_000, numbered(2**63 - 1), "kh0"), Term(1, numbered(2**62))],
    # This has the most padding.
    [Term(33_600_000, numbered(127)), Term(14_400_000, numbered(126))],
]


def any_huge_pool(rng):
    """Draws a pool that's usually far too large to count."""

    def any_term():
        return Term(up_to(rng, 10**9), numbered(up_to(rng, 2**28)), rng.choice(["", "kh1", "dl2"]))

    return drawn_within(0, 16, lambda: [any_term() for _ in range(up_to(rng, 8))], rolls_limit)


rng = seeded(1)
for pool in POOLS + [any_huge_pool(rng) for _ in range(60)]:
    check_rolls(pool)
    check_rolls(pool, in_task=True)
