#!/usr/bin/env python3
"""Checks every count of some large pools that keep or drop dice, as every_count.py does for plain
ones. It holds each to README.md's rule for work, to its account of memory, and to a time limit.

A term is (count, faces, ending, K). To draw other pools, give any word as an argument.
"""
import random
import subprocess
import sys
import tempfile
import time
from bisect import bisect
from collections import Counter

from every_count import MOST_TIMES, POINT, PRIME, TASK_MOST_TIMES, any_die, numbered, run, span_of
from every_count import term, up_to, value_of as plain_value_of

# Each takes under five seconds, which leaves room for a slow and busy machine.
MAX_SECONDS = 45
DEFAULT_LIMIT = 256 << 20

# The default limit has to admit these.
POOLS = [
    [(300, numbered(101), "dl", 1)],
    [(300, numbered(101), "kl", 150)],
    [(300, list(range(-9, 10)) + [11], "dh", 1)],
    [(300, [0] * 10 + [20] * 10, "dl", 1)],
    [(300, numbered(20), "dl", 1)],
    [(2, numbered(20), "kh", 1)] * 150,
    [(count, numbered(20), "dh", 1) for count in range(1, 25)],
    [(200, numbered(7), "kh", 100), (50, numbered(13), "dl", 10)],
    [(1_000_000, numbered(6), "kh", 3)],
    [(3, numbered(100_000), "kl", 2)],
    [(300, [0, 1_000_000], "kh", 1)],
    [(300, numbered(112), "dl", 1)],  # These three are README.md's examples.
    [(300, [0, 3002], "dl", 1)],
    [(300, numbered(1001), "kh", 50)],
]


def kept_of(count, ending, amount):
    return min(amount, count) if ending[0] == "k" else max(count - amount, 0)


def counts_bytes(pool):
    totals = sum(kept_of(count, *choice) * span_of(faces) for count, faces, *choice in pool) + 1
    bits = sum(count * (len(faces) - 1).bit_length() for count, faces, *_ in pool)
    return totals * (32 + 8 * (bits // 64))


def work_of(count, faces, ending, amount):
    kept = kept_of(count, ending, amount)
    if kept == count or span_of(faces) == 0:
        return 0
    if isinstance(faces, range):
        passes = 10 + kept // 100
    else:
        ranks = sorted(face if ending in ("kh", "dl") else -face for face in faces)
        passes = 2 + 2 * sum(len(ranks) - bisect(ranks, rank) for rank in set(ranks)) // 5
    return counts_bytes([(count, faces, ending, amount)]) * kept * passes


def limit_for(pool):
    """Returns the least max_bytes that admits the pool."""
    return max(counts_bytes(pool), -(-sum(work_of(*entry) for entry in pool) // 128))


def value_of(count, faces, ending, amount):
    """Returns the term's polynomial at the point, by another method than the package's.

    It sorts the rolls by the face of the last die that's kept, and by how many dice rank ahead of
    that. The other dice mustn't be ahead, and at most the dropped ones may be behind.
    """
    kept = kept_of(count, ending, amount)
    if kept in (0, count):
        return pow(plain_value_of(faces) if kept else len(faces), count, PRIME)

    dropped, picks, spreads = count - kept, [1], [1]
    for k in range(1, kept):
        picks.append(picks[-1] * (count - k + 1) * pow(k, -1, PRIME) % PRIME)
        spreads.append(spreads[-1] * (dropped + k) * pow(k, -1, PRIME) % PRIME)

    value, ahead, behind = 0, 0, len(faces)
    for face, tied in sorted(Counter(faces).items(), reverse=ending in ("kh", "dl")):
        behind -= tied
        worth, too_many = pow(POINT, face, PRIME), pow(behind, dropped + 1, PRIME)
        others, part, tied_worth = pow(behind + tied, dropped, PRIME), 0, 1
        for k in range(kept):
            others = (others * (behind + tied) - spreads[k] * too_many) % PRIME
            too_many, tied_worth = too_many * tied % PRIME, tied_worth * worth % PRIME
            part = (part * ahead + picks[kept - 1 - k] * others * tied_worth) % PRIME
        value, ahead = value + part, (ahead + tied * worth) % PRIME
    return value


def any_pool(rng, min_mib, max_mib):
    while True:
        pool = []
        for _ in range(up_to(rng, 4)):
            count, ending = up_to(rng, 400), rng.choice(["kh", "kl", "dh", "dl"])
            pool.append((count, any_die(rng), ending, up_to(rng, count + 1) - 1))
        if min_mib << 20 <= limit_for(pool) <= max_mib << 20:
            return pool


def check(probe, pool, max_seconds=MAX_SECONDS, in_task=False):
    notation = "+".join(f"{term(count, faces)}{ending}{k}" for count, faces, ending, k in pool)
    lowest = sum(kept_of(count, *choice) * min(faces) for count, faces, *choice in pool)
    highest = sum(kept_of(count, *choice) * max(faces) for count, faces, *choice in pool)
    limit = limit_for(pool)
    if limit > DEFAULT_LIMIT:
        sys.exit(f"the default limit doesn't admit {notation}")

    start, times = time.monotonic(), TASK_MOST_TIMES if in_task else MOST_TIMES
    found = run([probe, notation, str(limit), str(POINT)], times, limit, in_task)
    seconds = time.monotonic() - start
    print(f"  {seconds:.1f} s")

    value = pow(POINT, -lowest, PRIME)
    for entry in pool:
        value = value * value_of(*entry) % PRIME
    if found != [lowest, highest, value]:
        sys.exit(f"wrong counts for {notation}")
    if seconds > max_seconds:
        sys.exit(f"that's over {max_seconds} s")


def main():
    with tempfile.TemporaryDirectory() as folder:
        probe = f"{folder}/probe"
        subprocess.check_call(["stet", "build", "bench/probe.stet", "-o", probe])
        rng = random.Random(sys.argv[1] if len(sys.argv) > 1 else 1)
        drawn = [any_pool(rng, 0, 1) for _ in range(300)]
        drawn += [any_pool(rng, 4, 32) for _ in range(15)]
        for pool in drawn:
            check(probe, pool)
            check(probe, pool, in_task=True)
        for pool in POOLS:
            check(probe, pool)


if __name__ == "__main__":
    main()
