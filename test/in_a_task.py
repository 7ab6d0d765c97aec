#!/usr/bin/env python3
"""Does what every_count.py does, but in an isolated task, whose memory limit is what README.md says
to allow there. To draw other pools, give any word as an argument.
"""
from harness.checks import check_counts
from harness.pools import Term
from harness.samples import PLAIN_POOLS, any_narrow_pool, any_plain_pool, any_wide_pool, seeded

# This simple pool takes more there than is allowed in main.
HUNGRY_POOL = [Term(22_500, [0, 1, 2, 2])]

rng = seeded(2)
pools = [HUNGRY_POOL] + PLAIN_POOLS + [any_plain_pool(rng, 0, 1) for _ in range(200)]
for _ in range(10):
    pools += [any_plain_pool(rng, 8, 38), any_narrow_pool(rng), any_wide_pool(rng, 32)]
for pool in pools:
    check_counts(pool, in_task=True)
