"""The memory that a call is allowed."""
from typing import NamedTuple

from .pools import counts_limit, totals_of

MIB = 1 << 20
DEFAULT_LIMIT = 256 * MIB


class Allowance(NamedTuple):
    """So many times the limit, plus 16 MiB."""

    times_in_main: int
    times_in_task: int

    def bytes_for(self, limit, in_task):
        return (self.times_in_task if in_task else self.times_in_main) * limit + 16 * MIB


# These are README.md's.
SIMPLE_POOL = Allowance(9, 11)
ANY_POOL = Allowance(24, 28)
PRINTING = Allowance(28, 32)  # That's 1 GiB more than for any pool, at the default limit.

# These are tighter than README.md, so that the scripts notice if such pools get hungrier.
SIMPLE_BUT_NARROW_POOL = Allowance(14, 28)
SMALL_PLAIN_POOL = Allowance(20, 28)


def allowance_for_counting(pool):
    if any(term.kept < term.count for term in pool):
        return ANY_POOL
    if sum(2 if term.is_numbered else len(term.faces) for term in pool) <= 200:
        return SIMPLE_POOL if totals_of(pool) >= 100 else SIMPLE_BUT_NARROW_POOL
    return SMALL_PLAIN_POOL if counts_limit(pool) < 128 * MIB else ANY_POOL
