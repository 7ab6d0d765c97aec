#!/usr/bin/env python3
"""Runs large pools through the built demo, and compares its odds with a closed formula."""
import sys
from collections import Counter
from decimal import Context
from math import comb, prod

from harness.programs import run

# Each takes under two seconds on four cores, which leaves room for a slow and busy machine.
MAX_SECONDS = 30

POOLS = [
    [(200, 7), (50, 13)],
    [(511, 101)],  # Every step of the squaring has an odd factor to put in.
    [(300, 101), (200, 99), (100, 97)],
    [(1, sides) for sides in range(3, 202, 2)],
    [(2000, 7)],
    [(3, 300_001)],
    # A tuple lists custom faces. The first two of these aren't symmetric, so they aren't folded.
    [(250, (-3, 0, 7, 7, 20)), (249, 31), (200, 29)],
    [(31, (0, 0, 1)), (500, 101)],
    [(255, (-3, 2, 15, 20)), (127, 31)],
    # These faces are as far apart as the default limit allows.
    [(300, (0, 13_981))],
    [(299, (0, 0, 1)), (1, (0, 1, 2_580_000))],
]


def faces_of(die):
    return die if isinstance(die, tuple) else range(1, die + 1)


def custom_counts(groups):
    """Counts the rolls of the custom dice for each total, by adding one die at a time."""
    counts = Counter({0: 1})
    for count, die in groups:
        for _ in range(count if isinstance(die, tuple) else 0):
            before, counts = counts, Counter()
            for total, ways in before.items():
                for face in die:
                    counts[total + face] += ways
    return counts


def ways_at_most(groups, total):
    """Counts rolls by inclusion and exclusion over the dice that would pass their top face."""
    weights = custom_counts(groups)
    groups = [(count, die) for count, die in groups if not isinstance(die, tuple)]
    dice = sum(count for count, _ in groups)
    for count, sides in groups:
        terms = [(k * sides, (-1) ** k * comb(count, k)) for k in range(count + 1)]
        before, weights = weights, Counter()
        for used, weight in before.items():
            for more, factor in terms:
                if used + more <= total - dice:
                    weights[used + more] += weight * factor
    return sum(
        weight * comb(total - used, dice) for used, weight in weights.items() if used <= total
    )


def check(groups):
    notation = " + ".join(f"{count}d{die}" for count, die in groups)
    notation = notation.replace("(", "{").replace(")", "}")
    rolls = prod(len(faces_of(die)) ** count for count, die in groups)
    total = sum(count * sum(faces_of(die)) // len(faces_of(die)) for count, die in groups) + 50

    output = run("demo/main.stet", [notation, total], MAX_SECONDS)
    expected = [str(rolls - ways_at_most(groups, total)), "out of", str(rolls)]
    if output.splitlines()[2:] != expected:
        sys.exit(f"wrong odds of beating {total} with {notation}:\n{output}")


def check_long_odds(count):
    """Python's ints are slow to print at this size, and its decimals aren't."""
    rolls = str(Context(prec=count, Emax=count).power(3, count))
    output = run("demo/main.stet", [f"{count}d{{1,1,1}}", 0], MAX_SECONDS)
    if output.splitlines()[2:] != [rolls, "out of", rolls]:
        sys.exit(f"wrong digits for 3^{count}")


for groups in POOLS:
    check(groups)
check_long_odds(8_000_000)
