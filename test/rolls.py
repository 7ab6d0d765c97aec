#!/usr/bin/env python3
"""Checks some long numbers of rolls modulo a prime, and holds each to README.md's rule for their
size and to its account of memory, both in main and in an isolated task with a memory limit.

A term is (count, sides, ending). To draw other pools, give any word as an argument.
"""
import random
import subprocess
import sys
import tempfile
from math import prod

from every_count import MOST_TIMES, PRIME, TASK_MOST_TIMES, run, up_to

POOLS = [
    [(300, 113, "dl1")],
    [(1_000_000, 2**63 - 1, "kh0"), (1, 2**62, "")],
    [(33_600_000, 127, ""), (14_400_000, 126, "")],  # This has the most padding.
]


def any_pool(rng, max_mib):
    """Draws a pool that's usually far too large to count."""
    while True:
        pool = [
            (up_to(rng, 10**9), up_to(rng, 2**28), rng.choice(["", "kh1", "dl2"]))
            for _ in range(up_to(rng, 8))
        ]
        if limit_for(pool) <= max_mib << 20:
            return pool


def limit_for(pool):
    """Returns the least max_bytes that admits the pool's number of rolls."""
    return 32 + 8 * (sum(count * (sides - 1).bit_length() for count, sides, _ in pool) // 64)


def check(program, pool):
    notation = "+".join(f"{count}d{sides}{ending}" for count, sides, ending in pool)
    limit = limit_for(pool)
    expected = prod(pow(sides, count, PRIME) for count, sides, _ in pool) % PRIME
    for times, in_task in [(MOST_TIMES, False), (TASK_MOST_TIMES, True)]:
        if run([program, notation, str(limit)], times, limit, in_task) != [expected]:
            sys.exit(f"wrong number of rolls for {notation}")


def main():
    with tempfile.TemporaryDirectory() as folder:
        program = f"{folder}/rolls"
        subprocess.check_call(["stet", "build", "bench/rolls.stet", "-o", program])
        rng = random.Random(sys.argv[1] if len(sys.argv) > 1 else 1)
        for pool in POOLS + [any_pool(rng, 16) for _ in range(60)]:
            check(program, pool)


if __name__ == "__main__":
    main()
