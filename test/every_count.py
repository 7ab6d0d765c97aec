#!/usr/bin/env python3
"""Checks every count of some large pools, and holds each to README.md's account of memory.

The counts' polynomial has to equal the product of the dice's at a point, modulo a large prime.
Unlike their sum, that notices a count that's in the wrong place.

Most of the pools are drawn. To draw others, give any word as an argument.
"""
import os
import random
import resource
import subprocess
import sys
import tempfile
from math import prod

PRIME = 2**61 - 1
POINT = 0x123456789ABCDEF

# These are from README.md.
MAX_SIMPLE_FACES, MIN_SIMPLE_TOTALS, EXTRA_BYTES = 200, 100, 16 << 20
SIMPLE_TIMES, MOST_TIMES = 9, 24
TASK_SIMPLE_TIMES, TASK_MOST_TIMES = 11, 28

# README.md allows any other pool 24 times in main. These are tighter: for one that's simple but for
# its number of totals, and for the rest, at this script's sizes.
NARROW_TIMES, OTHER_TIMES = 14, 20


def numbered(sides):
    return range(1, sides + 1)


def listed(sides, highest):
    return [0, highest] + [k * k % highest for k in range(sides - 2)]


# The limit is tightest when the numbers of sides are powers of two.
POOLS = [
    [(2, numbered(6))],
    [(301, numbered(128))],
    [(3, numbered(300_000))],
    [(200, numbered(4)), (1, numbered(300_000))],
    [(255, [-40, -3, 3, 40]), (127, numbered(64))],
    [(301, listed(128, 400))],
    [(17, listed(16, 27)), (9, listed(32, 1477)), (4389, numbered(2))],
    [(200, listed(128, 400)), (1, listed(72, 400))],  # This is just simple, and the next isn't.
    [(200, listed(128, 400)), (1, listed(73, 400))],
    [(301, listed(256, 400))],
    [(1603, listed(512, 3)), (29, listed(16, 89))],
    [(20, listed(128, 400 + k)) for k in range(10)],
    [(1, numbered(sides)) for sides in range(2, 400)],
    [(1_758_994, [0] * 3), (28_868_405, [0] * 10)],  # These have very few totals.
    [(30_000_000, [0] * 127), (2, [0, 0, 1])],
]


def up_to(rng, most):
    """Draws a number from 1 up, whose every order of magnitude is as likely."""
    return int((most + 1) ** rng.random())


def any_die(rng):
    kind = rng.choice(["numbered", "listed", "mirrored", "lopsided", "level"])
    if kind == "numbered":
        return numbered(up_to(rng, 3000))

    # A word has room for 10 or 170 listed faces, and a group for 200.
    sides = rng.choice([up_to(rng, 300), 2 ** rng.randrange(10), 10, 127, 170, 255])
    span = 0 if kind == "level" else up_to(rng, 3000)
    if kind == "lopsided":
        return [0] * (sides - 1) + [span]
    faces = [rng.randint(0, span) for _ in range(sides)]
    return faces[::2] + [-face for face in faces[::2]] if kind == "mirrored" else faces


def any_pool(rng, min_mib, max_mib):
    while True:
        pool = [
            (up_to(rng, rng.choice([4, 3000, 10**9])), any_die(rng)) for _ in range(up_to(rng, 5))
        ]
        if min_mib << 20 <= limit_for(pool) <= max_mib << 20:
            return pool


def any_narrow_pool(rng):
    """Draws a pool with few totals and long counts, which `any_pool` seldom does."""
    coins = (up_to(rng, rng.choice([8, 300])) - 1, rng.choice([[0, 1], [0, 0, 1]]))
    sides = rng.choice([2, 15, 127, 255])
    bits = (rng.randint(8, 75) << 23) // totals_of([coins])
    return [coins, (bits // (sides - 1).bit_length(), [0] * sides)]


def any_wide_pool(rng, max_mib):
    """Draws up to a few hundred dice, some with faces as far apart as the limit allows."""
    while True:
        pool = [(up_to(rng, 100), any_die(rng)) for _ in range(up_to(rng, 5) - 1)]
        pool += [(1, [bonus]) for bonus in range(up_to(rng, 100) - 1)]
        for _ in range(up_to(rng, 3)):
            span = up_to(rng, max_mib << 15)
            between = [rng.randint(0, span) for _ in range(up_to(rng, 300) - 1)]
            pool.append((up_to(rng, 300), rng.choice([numbered(span), [0, span] + between])))
        rng.shuffle(pool)
        if max_mib << 19 <= limit_for(pool) <= max_mib << 20:
            return pool


def totals_of(pool):
    return sum(count * span_of(faces) for count, faces in pool) + 1


def span_of(faces):
    return len(faces) - 1 if isinstance(faces, range) else max(faces) - min(faces)


def limit_for(pool):
    """Returns the least max_bytes that admits the pool."""
    bits = sum(count * (len(faces) - 1).bit_length() for count, faces in pool)
    return totals_of(pool) * (32 + 8 * (bits // 64))


def term(count, faces):
    sides = len(faces) if isinstance(faces, range) else "{" + ",".join(map(str, faces)) + "}"
    return f"{count}d{sides}"


def value_of(faces):
    """Returns the die's polynomial at the point. A numbered die's is a geometric series."""
    if isinstance(faces, range):
        return (pow(POINT, faces.stop, PRIME) - POINT) * pow(POINT - 1, -1, PRIME)
    return sum(pow(POINT, face, PRIME) for face in faces)


def run(command, times, limit, in_task):
    """Returns the numbers that it prints, and holds it to so many times the limit in memory.

    If it's to work in an isolated task, that much is also the task's memory limit.
    """
    allowance = times * limit + EXTRA_BYTES
    task = {"TASK_BYTES": str(allowance)} if in_task else {}
    process = subprocess.Popen(command, stdout=subprocess.PIPE, env=os.environ | task)
    output = process.stdout.read()
    _, status, usage = os.wait4(process.pid, 0)
    if status != 0:
        sys.exit(f"the probe failed on {command[1]}")

    peak, place = peak_of(usage), "in a task" if in_task else "in main"
    print(f"{command[1][:40]}: {peak >> 20} MiB {place}, with a limit of {limit >> 20}")

    # A child's peak starts at its parent's, so up to that it says nothing of the probe.
    if peak > max(allowance, peak_of(resource.getrusage(resource.RUSAGE_SELF))):
        sys.exit(f"that's over {times} times the limit")
    return [int(word) for word in output.split()]


def peak_of(usage):
    return usage.ru_maxrss * (1 if sys.platform == "darwin" else 1024)


def times_for(pool, other_times, in_task):
    """Returns how many times its limit the pool may take."""
    if sum(2 if isinstance(faces, range) else len(faces) for _, faces in pool) > MAX_SIMPLE_FACES:
        return TASK_MOST_TIMES if in_task else other_times
    if totals_of(pool) < MIN_SIMPLE_TOTALS:
        return TASK_MOST_TIMES if in_task else NARROW_TIMES
    return TASK_SIMPLE_TIMES if in_task else SIMPLE_TIMES


def check(probe, pool, other_times=OTHER_TIMES, in_task=False):
    notation = "+".join(term(count, faces) for count, faces in pool)
    lowest = sum(count * min(faces) for count, faces in pool)
    highest = sum(count * max(faces) for count, faces in pool)
    limit, times = limit_for(pool), times_for(pool, other_times, in_task)

    found = run([probe, notation, str(limit), str(POINT)], times, limit, in_task)
    value = pow(POINT, -lowest, PRIME) * prod(
        pow(value_of(faces), count, PRIME) for count, faces in pool
    )
    if found != [lowest, highest, value % PRIME]:
        sys.exit(f"wrong counts for {notation}")


def main():
    with tempfile.TemporaryDirectory() as folder:
        probe = f"{folder}/probe"
        subprocess.check_call(["stet", "build", "bench/probe.stet", "-o", probe])
        for pool in POOLS:
            check(probe, pool)

        rng = random.Random(sys.argv[1] if len(sys.argv) > 1 else 1)
        for _ in range(500):
            check(probe, any_pool(rng, 0, 1))
        for _ in range(25):
            check(probe, any_pool(rng, 8, 38))
            check(probe, any_narrow_pool(rng))
        for _ in range(25):
            check(probe, any_wide_pool(rng, 32))


if __name__ == "__main__":
    main()
