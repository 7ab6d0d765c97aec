#!/usr/bin/env python3
"""Checks every count of some large pools that drop no dice, and holds each to README.md's account
of memory. Most of the pools are drawn. To draw others, give any word as an argument.
"""
from harness.checks import check_counts
from harness.samples import PLAIN_POOLS, any_narrow_pool, any_plain_pool, any_wide_pool, seeded

for pool in PLAIN_POOLS:
    check_counts(pool)

rng = seeded(1)
for _ in range(500):
    check_counts(any_plain_pool(rng, 0, 1))
for _ in range(25):
    check_counts(any_plain_pool(rng, 8, 38))
    check_counts(any_narrow_pool(rng))
for _ in range(25):
    check_counts(any_wide_pool(rng, 32))
