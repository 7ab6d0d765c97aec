#!/usr/bin/env python3
"""Holds pools of a few hundred dice that fill the default limit to a time limit, and checks their
counts and memory. Run it by itself, on four cores. To draw other pools, give any word.
"""
import random
import subprocess
import sys
import tempfile
import time

sys.path.insert(0, "test")
from every_count import any_wide_pool, check, limit_for, listed, numbered

MAX_SECONDS = 18

# These are the slowest that are known. Most have many odd dice, which one core puts in by itself.
POOLS = [
    [(301, numbered(256))] + [(1, [k]) for k in range(195)] + [(1, [0, 1, 720_000])],
    [(5, numbered(129 + k)) for k in range(98)] + [(1, [0, 1, 425_000])],
    [(3, numbered(1990 + k)) for k in range(98)] + [(1, [0, 1, 1])],
    [(1, numbered(13_648 + k)) for k in range(98)] + [(1, [0, 1, 1])],
    [(1, numbered(1840 + k)) for k in range(300)],
    [(301, listed(256, 2718))],
]

with tempfile.TemporaryDirectory() as folder:
    probe = f"{folder}/probe"
    subprocess.check_call(["stet", "build", "bench/probe.stet", "-o", probe])
    rng = random.Random(sys.argv[1] if len(sys.argv) > 1 else 1)
    for pool in POOLS + [any_wide_pool(rng, 256) for _ in range(40)]:
        assert limit_for(pool) <= 256 << 20
        start = time.monotonic()
        check(probe, pool, other_times=24)
        seconds = time.monotonic() - start
        print(f"  {seconds:.1f} s")
        if seconds > MAX_SECONDS:
            sys.exit(f"that's over {MAX_SECONDS} s")
