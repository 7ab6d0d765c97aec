#!/usr/bin/env python3
"""Holds the hungriest pools that are known to README.md's account of memory. It needs 5 GB.

A transform has the most padding just past 160 MiB, and the smallest digits at the largest limit.
"""
import subprocess
import sys
import tempfile

sys.path.insert(0, "test")
from every_count import check, listed, numbered

POOLS = [
    [(134_469_386, [0] * 127), (57_629_736, [1] * 127)],
    [(214_664_478, [0] * 127), (91_999_062, [1] * 127)],
    [(1761, listed(512, 38)), (334, numbered(32))],
    [(86_300_000, [0] * 127), (2, [0, 0, 0, 1])],
    [(656_139, [0] * 127), (438, [0, 0, 0, 1])],
]

with tempfile.TemporaryDirectory() as folder:
    probe = f"{folder}/probe"
    subprocess.check_call(["stet", "build", "bench/probe.stet", "-o", probe])
    for pool in POOLS:
        check(probe, pool, other_times=24)
