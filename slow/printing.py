#!/usr/bin/env python3
"""Holds the slowest printing that's known to the time and memory that README.md gives for it. Run
it by itself, on four cores. It needs 7 GB, and a quarter of an hour.
"""
import subprocess
import sys
import tempfile
import time

sys.path.insert(0, "test")
from every_count import MOST_TIMES, TASK_MOST_TIMES, run

# README.md allows 1 GiB more than for counting.
LIMIT, MORE_TIMES = 256 << 20, 4

# Each has the pool, what's printed, whether that's in a task, its bytes, and the seconds allowed.
LOADS = [
    ("453d1001", "counts", False, 546_966_160, 60),
    ("900d9223372036854775807kh0+d37000", "counts", False, 631_553_000, 60),
    ("46000d2", "counts", False, 459_400_675, 300),
    ("21000000d2kh0+d100", "counts", False, 632_163_000, 300),
    ("268435431d255kh0", "chance", False, 1_292_001_303, 300),
    ("268435431d255kh0", "chance", True, 1_292_001_303, 600),
]

with tempfile.TemporaryDirectory() as folder:
    printing = f"{folder}/printing"
    subprocess.check_call(["stet", "build", "bench/printing.stet", "-o", printing])
    for pool, what, in_task, expected, max_seconds in LOADS:
        start, times = time.monotonic(), TASK_MOST_TIMES if in_task else MOST_TIMES
        found = run([printing, pool, what], times + MORE_TIMES, LIMIT, in_task)
        seconds = time.monotonic() - start
        print(f"  {seconds:.1f} s")
        if found != [expected]:
            sys.exit(f"it made {found} bytes, and not {expected}")
        if seconds > max_seconds:
            sys.exit(f"that's over {max_seconds} s")
