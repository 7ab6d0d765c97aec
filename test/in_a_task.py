#!/usr/bin/env python3
"""Does what every_count.py does, but in an isolated task, whose memory limit is what README.md says
to allow there. To draw other pools, give any word as an argument.
"""
import random
import subprocess
import sys
import tempfile

from every_count import POOLS, any_narrow_pool, any_pool, any_wide_pool, check

# This simple pool takes more there than is allowed in main.
HUNGRY_POOL = [(22_500, [0, 1, 2, 2])]

with tempfile.TemporaryDirectory() as folder:
    probe = f"{folder}/probe"
    subprocess.check_call(["stet", "build", "bench/probe.stet", "-o", probe])
    rng = random.Random(sys.argv[1] if len(sys.argv) > 1 else 2)
    pools = [HUNGRY_POOL] + POOLS + [any_pool(rng, 0, 1) for _ in range(200)]
    for _ in range(10):
        pools += [any_pool(rng, 8, 38), any_narrow_pool(rng), any_wide_pool(rng, 32)]
    for pool in pools:
        check(probe, pool, in_task=True)
