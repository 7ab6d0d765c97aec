"""A pool is a list of terms. This describes them, and has README.md's rules for their limits."""
from bisect import bisect
from typing import NamedTuple


class Term(NamedTuple):
    count: int
    faces: range | list  # A range is a numbered die.
    ending: str = ""  # It's written as in notation, with its K, such as "kh3".

    @property
    def is_numbered(self):
        return isinstance(self.faces, range)

    @property
    def lowest_face(self):
        return self.faces[0] if self.is_numbered else min(self.faces)

    @property
    def span(self):
        return len(self.faces) - 1 if self.is_numbered else max(self.faces) - min(self.faces)

    @property
    def kept(self):
        if not self.ending:
            return self.count
        amount = min(int(self.ending[2:]), self.count)
        return amount if self.ending[0] == "k" else self.count - amount

    @property
    def keeps_highest(self):
        return self.ending[:2] in ("kh", "dl")

    def __str__(self):
        sides = len(self.faces) if self.is_numbered else "{" + ",".join(map(str, self.faces)) + "}"
        return f"{self.count}d{sides}{self.ending}"


def numbered(sides):
    return range(1, sides + 1)


def listed(sides, highest):
    """Returns some uneven faces from 0 to `highest`."""
    return [0, highest] + [k * k % highest for k in range(sides - 2)]


def notation_of(pool):
    return "+".join(map(str, pool))


def lowest_of(pool):
    return sum(term.kept * term.lowest_face for term in pool)


def totals_of(pool):
    return sum(term.kept * term.span for term in pool) + 1


def rolls_limit(pool):
    """Returns the least max_bytes that admits its number of rolls, which is a count's size."""
    bits = sum(term.count * (len(term.faces) - 1).bit_length() for term in pool)
    return 32 + 8 * (bits // 64)


def counts_limit(pool):
    """Returns the least max_bytes that admits its counts, and the work of choosing its dice."""
    return max(counts_bytes(pool), -(-sum(map(work_of, pool)) // 128))


def counts_bytes(pool):
    return totals_of(pool) * rolls_limit(pool)


def work_of(term):
    if term.kept == term.count or term.span == 0:
        return 0
    if term.is_numbered:
        passes = 10 + term.kept // 100
    else:
        ranks = sorted(face if term.keeps_highest else -face for face in term.faces)
        passes = 2 + 2 * sum(len(ranks) - bisect(ranks, rank) for rank in set(ranks)) // 5
    return counts_bytes([term]) * term.kept * passes
