#!/usr/bin/env python3
"""Holds the hungriest pools that are known to README.md's account of memory, both in main and in
an isolated task with a memory limit. It needs 6 GB. To draw other simple pools, give any word.

A transform has the most padding just past 160 MiB, and the smallest digits at the largest limit.
"""
import random
import subprocess
import sys
import tempfile

sys.path.insert(0, "test")
import rolls
from every_count import MIN_SIMPLE_TOTALS, MOST_TIMES, TASK_MOST_TIMES, check, limit_for, listed
from every_count import numbered, run, term, totals_of, up_to

POOLS = [
    [(134_469_386, [0] * 127), (57_629_736, [1] * 127)],
    [(214_664_478, [0] * 127), (91_999_062, [1] * 127)],
    [(1761, listed(512, 38)), (334, numbered(32))],
    [(86_300_000, [0] * 127), (2, [0, 0, 0, 1])],
    [(118_174_515, [0] * 255), (50_646_220, [1] * 255)],
    [(656_139, [0] * 127), (438, [0, 0, 0, 1])],
]

ROLLS = [
    [(134_469_386, 127, ""), (57_629_736, 126, "")],
    [(214_664_478, 127, ""), (91_999_062, 126, "kh1")],
    [(268_435_431, 255, "")],
]

# The default limit just admits each of these, whose chances are the longest that there are.
ONE_TOTAL, TWO_TOTALS = term(268_435_428, [0] * 255), term(134_217_703, [0] * 255)
COMPARISONS = [
    (f"{ONE_TOTAL}+1", f"{ONE_TOTAL}+2", 0),
    (f"{ONE_TOTAL}+1", f"{TWO_TOTALS}+d{{0,1}}", 1),
    (f"{TWO_TOTALS}+d{{0,1}}", f"{TWO_TOTALS}+d{{0,1,1}}", -1),
    (f"{TWO_TOTALS}+d{{0,1}}", term(134_217_703, [0] * 253) + "+d{0,1}", 0),
]


def any_simple_pool(rng):
    """Draws a simple pool near the default limit, whose sides the limit doesn't round up."""
    while True:
        sides = 2 ** rng.randint(2, 7)
        pool = [(up_to(rng, 50_000), listed(sides, up_to(rng, 400)))]
        if 160 << 20 <= limit_for(pool) <= 256 << 20 and totals_of(pool) >= MIN_SIMPLE_TOTALS:
            return pool


with tempfile.TemporaryDirectory() as folder:
    probe = f"{folder}/probe"
    subprocess.check_call(["stet", "build", "bench/probe.stet", "-o", probe])
    rng = random.Random(sys.argv[1] if len(sys.argv) > 1 else 1)
    for pool in [any_simple_pool(rng) for _ in range(20)] + POOLS:
        check(probe, pool, other_times=MOST_TIMES)
        check(probe, pool, in_task=True)

    program = f"{folder}/rolls"
    subprocess.check_call(["stet", "build", "bench/rolls.stet", "-o", program])
    for pool in ROLLS:
        rolls.check(program, pool)

    compare = f"{folder}/compare"
    subprocess.check_call(["stet", "build", "bench/compare.stet", "-o", compare])
    for first, second, expected in COMPARISONS:
        for times, in_task in [(MOST_TIMES, False), (TASK_MOST_TIMES, True)]:
            found = run([compare, first, second], times, 256 << 20, in_task)
            if found != [expected]:
                sys.exit(f"it gave {found}, and not {expected}")
