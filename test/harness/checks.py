"""Asks the package about a pool, under the least limit that README.md's rules say will admit it.
One byte less has to be refused, the answer has to be right modulo a large prime, and the call has
to stay within its allowance of memory.
"""
import sys
from collections import Counter
from math import prod

from .memory import ANY_POOL, DEFAULT_LIMIT, allowance_for_counting
from .pools import counts_limit, lowest_of, notation_of, rolls_limit, totals_of
from .programs import ASK, run

PRIME = 2**61 - 1
POINT = 0x123456789ABCDEF


def check_rolls(pool, in_task=False):
    notation, limit = notation_of(pool), rolls_limit(pool)
    memory = ANY_POOL.bytes_for(limit, in_task)
    output = run(ASK, ["rolls", notation, limit], memory=memory, in_task=in_task)
    if int(output) != prod(pow(len(term.faces), term.count, PRIME) for term in pool) % PRIME:
        sys.exit(f"wrong number of rolls for {notation}")


def check_counts(pool, in_task=False, max_seconds=None):
    """The counts' polynomial has to equal the product of the terms' at a point. Unlike their sum,
    that notices a count that's in the wrong place.
    """
    notation, limit = notation_of(pool), counts_limit(pool)
    if limit > DEFAULT_LIMIT:
        sys.exit(f"the default limit doesn't admit {notation}")

    memory = allowance_for_counting(pool).bytes_for(limit, in_task)
    output = run(ASK, ["counts", notation, limit, POINT], max_seconds, memory, in_task)

    lowest = lowest_of(pool)
    value = pow(POINT, -lowest, PRIME) * prod(map(term_value, pool)) % PRIME
    if [int(word) for word in output.split()] != [lowest, lowest + totals_of(pool) - 1, value]:
        sys.exit(f"wrong counts for {notation}")


def die_value(term):
    """Returns one die's polynomial at the point. A numbered die's is a geometric series."""
    if term.is_numbered:
        return (pow(POINT, term.faces.stop, PRIME) - POINT) * pow(POINT - 1, -1, PRIME)
    return sum(pow(POINT, face, PRIME) for face in term.faces)


def term_value(term):
    """Returns the term's polynomial at the point, by another method than the package's.

    It sorts the rolls by the face of the last die that's kept, and by how many dice rank ahead of
    that. The other dice mustn't be ahead, and at most the dropped ones may be behind.
    """
    count, faces, kept = term.count, term.faces, term.kept
    if kept in (0, count):
        return pow(die_value(term) if kept else len(faces), count, PRIME)

    dropped, picks, spreads = count - kept, [1], [1]
    for k in range(1, kept):
        picks.append(picks[-1] * (count - k + 1) * pow(k, -1, PRIME) % PRIME)
        spreads.append(spreads[-1] * (dropped + k) * pow(k, -1, PRIME) % PRIME)

    value, ahead, behind = 0, 0, len(faces)
    for face, tied in sorted(Counter(faces).items(), reverse=term.keeps_highest):
        behind -= tied
        worth, too_many = pow(POINT, face, PRIME), pow(behind, dropped + 1, PRIME)
        others, part, tied_worth = pow(behind + tied, dropped, PRIME), 0, 1
        for k in range(kept):
            others = (others * (behind + tied) - spreads[k] * too_many) % PRIME
            too_many, tied_worth = too_many * tied % PRIME, tied_worth * worth % PRIME
            part = (part * ahead + picks[kept - 1 - k] * others * tied_worth) % PRIME
        value, ahead = value + part, (ahead + tied * worth) % PRIME
    return value
