#!/usr/bin/env python3
"""Holds the slowest printing that's known to the time and memory that README.md gives for it. Run
it by itself, on four cores. It needs 7 GB, and a quarter of an hour.
"""
import sys

sys.path.insert(0, "test")
from harness.memory import DEFAULT_LIMIT, PRINTING
from harness.programs import ASK, run

# Each has the pool, what's printed, whether that's in a task, its bytes, and the seconds allowed.
LOADS = [
    ("453d1001", "counts", False, 546_966_160, 60),
    ("900d9223372036854775807kh0+d37000", "counts", False, 631_553_000, 60),
    ("46000d2", "counts", False, 459_400_675, 300),
    ("21000000d2kh0+d100", "counts", False, 632_163_000, 300),
    ("268435431d255kh0", "chance", False, 1_292_001_303, 300),
    ("268435431d255kh0", "chance", True, 1_292_001_303, 600),
]

for pool, what, in_task, expected, max_seconds in LOADS:
    memory = PRINTING.bytes_for(DEFAULT_LIMIT, in_task)
    found = int(run(ASK, [f"print-{what}", pool], max_seconds, memory, in_task))
    if found != expected:
        sys.exit(f"it made {found} bytes, and not {expected}")
