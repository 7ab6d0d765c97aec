"""The pools that several scripts try, both chosen and drawn."""
import random
import sys

from .memory import MIB
from .pools import Term, counts_limit, listed, numbered, totals_of

# The limit is tightest when the numbers of sides are powers of two.
PLAIN_POOLS = [
    [Term(2, numbered(6))],
    [Term(301, numbered(128))],
    [Term(3, numbered(300_000))],
    [Term(200, numbered(4)), Term(1, numbered(300_000))],
    [Term(255, [-40, -3, 3, 40]), Term(127, numbered(64))],
    [Term(301, listed(128, 400))],
    [Term(17, listed(16, 27)), Term(9, listed(32, 1477)), Term(4389, numbered(2))],
    # This is just simple, and the next isn't.
    [Term(200, listed(128, 400)), Term(1, listed(72, 400))],
    [Term(200, listed(128, 400)), Term(1, listed(73, 400))],
    [Term(301, listed(256, 400))],
    [Term(1603, listed(512, 3)), Term(29, listed(16, 89))],
    [Term(20, listed(128, 400 + k)) for k in range(10)],
    [Term(1, numbered(sides)) for sides in range(2, 400)],
    [Term(1_758_994, [0] * 3), Term(28_868_405, [0] * 10)],  # These have very few totals.
    [Term(30_000_000, [0] * 127), Term(2, [0, 0, 1])],
]


def seeded(default):
    """A script draws the same pools each time, unless it's given a word as an argument."""
    return random.Random(sys.argv[1] if len(sys.argv) > 1 else default)


def up_to(rng, most):
    """Draws a number from 1 up, whose every order of magnitude is as likely."""
    return int((most + 1) ** rng.random())


def any_die(rng):
    kind = rng.choice(["numbered", "listed", "mirrored", "lopsided", "level"])
    if kind == "numbered":
        return numbered(up_to(rng, 3000))

    # A word has room for 10 or 170 listed faces, and a group for 200.
    sides = rng.choice([up_to(rng, 300), 2 ** rng.randrange(10), 10, 127, 170, 255])
    span = 0 if kind == "level" else up_to(rng, 3000)
    if kind == "lopsided":
        return [0] * (sides - 1) + [span]
    faces = [rng.randint(0, span) for _ in range(sides)]
    return faces[::2] + [-face for face in faces[::2]] if kind == "mirrored" else faces


def drawn_within(min_mib, max_mib, draw, limit_of=counts_limit):
    """Draws pools until one needs a limit in this range."""
    while True:
        pool = draw()
        if min_mib * MIB <= limit_of(pool) <= max_mib * MIB:
            return pool


def any_plain_pool(rng, min_mib, max_mib):
    def any_term():
        return Term(up_to(rng, rng.choice([4, 3000, 10**9])), any_die(rng))

    return drawn_within(min_mib, max_mib, lambda: [any_term() for _ in range(up_to(rng, 5))])


def any_pool_with_endings(rng, min_mib, max_mib):
    def any_term():
        count, letters = up_to(rng, 400), rng.choice(["kh", "kl", "dh", "dl"])
        return Term(count, any_die(rng), f"{letters}{up_to(rng, count + 1) - 1}")

    return drawn_within(min_mib, max_mib, lambda: [any_term() for _ in range(up_to(rng, 4))])


def any_narrow_pool(rng):
    """Draws a pool with few totals and long counts, which `any_plain_pool` seldom does."""
    coins = Term(up_to(rng, rng.choice([8, 300])) - 1, rng.choice([[0, 1], [0, 0, 1]]))
    sides = rng.choice([2, 15, 127, 255])
    bits = 8 * rng.randint(8, 75) * MIB // totals_of([coins])
    return [coins, Term(bits // (sides - 1).bit_length(), [0] * sides)]


def any_wide_pool(rng, max_mib):
    """Draws up to a few hundred dice, some with faces as far apart as the limit allows."""

    def draw():
        pool = [Term(up_to(rng, 100), any_die(rng)) for _ in range(up_to(rng, 5) - 1)]
        pool += [Term(1, [bonus]) for bonus in range(up_to(rng, 100) - 1)]
        for _ in range(up_to(rng, 3)):
            span = up_to(rng, max_mib << 15)
            between = [rng.randint(0, span) for _ in range(up_to(rng, 300) - 1)]
            pool.append(Term(up_to(rng, 300), rng.choice([numbered(span), [0, span] + between])))
        rng.shuffle(pool)
        return pool

    return drawn_within(max_mib / 2, max_mib, draw)
