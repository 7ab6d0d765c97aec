#!/usr/bin/env python3
"""Holds the hungriest pools that are known to README.md's account of memory. It needs 6 GB.

A transform has the most padding just past 160 MiB, and the smallest digits at the largest limit.
"""
import subprocess
import sys
import tempfile

sys.path.insert(0, "test")
import rolls
from every_count import MOST_TIMES, check, hold_to, listed, numbered, run, term

POOLS = [
    [(134_469_386, [0] * 127), (57_629_736, [1] * 127)],
    [(214_664_478, [0] * 127), (91_999_062, [1] * 127)],
    [(1761, listed(512, 38)), (334, numbered(32))],
    [(86_300_000, [0] * 127), (2, [0, 0, 0, 1])],
    [(656_139, [0] * 127), (438, [0, 0, 0, 1])],
]

ROLLS = [
    [(134_469_386, 127, ""), (57_629_736, 126, "")],
    [(214_664_478, 127, ""), (91_999_062, 126, "kh1")],
    [(268_435_431, 255, "")],
]

# The default limit just admits each of these, whose chances are the longest that there are.
ONE_TOTAL, TWO_TOTALS = term(268_435_428, [0] * 255), term(134_217_703, [0] * 255)
COMPARISONS = [
    (f"{ONE_TOTAL}+1", f"{ONE_TOTAL}+2", 0),
    (f"{ONE_TOTAL}+1", f"{TWO_TOTALS}+d{{0,1}}", 1),
    (f"{TWO_TOTALS}+d{{0,1}}", f"{TWO_TOTALS}+d{{0,1,1}}", -1),
    (f"{TWO_TOTALS}+d{{0,1}}", term(134_217_703, [0] * 253) + "+d{0,1}", 0),
]

with tempfile.TemporaryDirectory() as folder:
    probe = f"{folder}/probe"
    subprocess.check_call(["stet", "build", "bench/probe.stet", "-o", probe])
    for pool in POOLS:
        check(probe, pool, other_times=MOST_TIMES)

    program = f"{folder}/rolls"
    subprocess.check_call(["stet", "build", "bench/rolls.stet", "-o", program])
    for pool in ROLLS:
        rolls.check(program, pool)

    compare = f"{folder}/compare"
    subprocess.check_call(["stet", "build", "bench/compare.stet", "-o", compare])
    for first, second, expected in COMPARISONS:
        found, peak = run([compare, first, second])
        print(f"a comparison: {peak >> 20} MiB")
        if found != [expected]:
            sys.exit(f"it gave {found}, and not {expected}")
        hold_to(MOST_TIMES, 256 << 20, peak)
