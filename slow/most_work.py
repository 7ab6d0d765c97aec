#!/usr/bin/env python3
"""Holds pools that keep or drop dice, and that use up the default limit, to a time limit, and
checks their counts and memory. Run it by itself, on four cores. To draw other pools, give any word.
"""
import random
import subprocess
import sys
import tempfile

sys.path.insert(0, "test")
from every_count import listed, numbered
from kept_dice import any_pool, check

MAX_SECONDS = 18

POOLS = [
    # These have the most work that's allowed.
    [(15, numbered(273_000), "dl", 1)],
    [(41, numbered(20_600), "dl", 1)],
    [(300, numbered(780), "kh", 100)],
    [(2020, numbered(2), "dl", 1)],
    [(300, [0, 3000], "dl", 1)],
    [(300, [0] + [176] * 20, "dl", 1)],
    [(17, list(range(31)) + [16_200], "dl", 1)],
    [(2, list(range(1740)), "kh", 1)],
    [(300, list(range(10)) + [21_366] * 1000, "kh", 1)],
    [(300, list(range(10)) + [1277] * 200, "kh", 10)],
    [(300, list(range(8)) + [35] * 100, "kh", 100)],
    [(300, [0] * 100 + list(range(28, 36)), "kl", 100)],
    # These have the largest counts.
    [(2, numbered(8_388_608), "kh", 1)],
    [(300, numbered(330_000), "kl", 1)],
    [(2000, numbered(65_000), "kh", 1)],
    [(2, numbered(3700), "kh", 1)] * 150,
    [(268_435_000, [0] * 255, "kh", 0)],
    [(134_217_000, [0] * 254 + [1], "kh", 1)],
    [(214_664_478, [0] * 127, "kh", 0), (91_999_062, [1] * 127, "kh", 1)],
    [(656_139, [0] * 127, "kh", 0), (438, [0, 0, 0, 1], "dl", 1)],
    # These add the most work to slow/longest_time.py's slowest pools, whose terms keep every die.
    [(5, numbered(129 + k), "dl", 0) for k in range(98)]
    + [(1, [0, 1, 420_000], "dl", 0), (2, list(range(1740)), "kh", 1)],
    [(3, numbered(970 + k), "dl", 0) for k in range(98)]
    + [(1, [0, 1, 1], "dl", 0), (101, numbered(1700), "dl", 1)],
    [(1, numbered(1800 + k), "dl", 0) for k in range(98)]
    + [(1, [0, 1, 1], "dl", 0), (41, numbered(20_600), "dl", 1)],
    [(1, numbered(4500 + k), "dl", 0) for k in range(98)]
    + [(1, [0, 1, 1], "dl", 0), (300, list(range(8)) + [35] * 100, "kh", 100)],
    [(301, listed(256, 2500), "dl", 0), (2, list(range(1740)), "kh", 1)],
]

with tempfile.TemporaryDirectory() as folder:
    probe = f"{folder}/probe"
    subprocess.check_call(["stet", "build", "bench/probe.stet", "-o", probe])
    rng = random.Random(sys.argv[1] if len(sys.argv) > 1 else 1)
    for pool in [any_pool(rng, 128, 256) for _ in range(20)] + POOLS:
        check(probe, pool, MAX_SECONDS)
