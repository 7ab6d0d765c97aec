"""The memory that a call is allowed."""
from typing import NamedTuple

MIB = 1 << 20
DEFAULT_LIMIT = 256 * MIB


class Allowance(NamedTuple):
    """So many times the limit, plus 16 MiB."""

    times_in_main: int
    times_in_task: int

    def bytes_for(self, limit, in_task):
        return (self.times_in_task if in_task else self.times_in_main) * limit + 16 * MIB


# These are README.md's.
ANY_POOL = Allowance(24, 28)
PRINTING = Allowance(28, 32)  # That's 1 GiB more than for any pool, at the default limit.
