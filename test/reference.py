#!/usr/bin/env python3
"""Checks every statement that the built program prints against Python's own fractions."""
import os
import random
import re
import subprocess
from fractions import Fraction

REJECTION = re.compile(
    r"Impossible: .*\n\nStandardize .*\n(?P<weights>(?:  .*\n)+)"
    r"The sum's variance would be exactly (?P<variance>\S+), .*\n\n"
    r"To pass, .* by (?P<enough>\S+)%\. (?P<too_little>\S+)% isn't enough\.\n"
    r"Shrunk by (?P<used>\S+)% .* at (?P<places>\d+) places?, .*\n\n"
    r"(?P<repair>(?s:.*))"
)


def run(text, *arguments):
    done = subprocess.run(
        [os.environ["PROGRAM"], *arguments], input=text, capture_output=True, text=True
    )
    assert done.stderr == "", done.stderr
    return done.returncode, done.stdout


def symmetric(size, below):
    """A square of whole numbers, each of which is a count of the table's last place."""
    lower = [[below(i, j) for j in range(i + 1)] for i in range(size)]
    return [[lower[max(i, j)][min(i, j)] for j in range(size)] for i in range(size)]


def as_text(units, places):
    return "".join(",".join(f"{x}e-{places}" for x in row) + "\n" for row in units)


def rank_if_possible(table):
    """Textbook elimination in fractions, which always takes the largest pivot."""
    rank = 0
    while any(any(row) for row in table):
        k = max(range(len(table)), key=lambda i: table[i][i])
        if table[k][k] <= 0:
            return None
        rest = [i for i in range(len(table)) if i != k]
        top = table[k]
        table = [[table[i][j] - top[i] * top[j] / top[k] for j in rest] for i in rest]
        rank += 1
    return rank


def shrunk(table, percent):
    keep = 1 - Fraction(percent) / 100
    return [[x if i == j else x * keep for j, x in enumerate(row)] for i, row in enumerate(table)]


def check_rejection(units, places, *arguments):
    """Checks all that needs no elimination, and returns the output's parts and the repair."""
    code, output = run(as_text(units, places), *arguments)
    assert code == 1, output
    parts = REJECTION.fullmatch(output)

    lines = [line.split() for line in parts["weights"].splitlines()]
    weights = {int(name[1:]) - 1: int(weight) for weight, name in lines}
    variance = sum(v * w * units[i][j] for i, v in weights.items() for j, w in weights.items())
    assert Fraction(variance, 10**places) == Fraction(parts["variance"]) < 0
    assert Fraction(parts["enough"]) - Fraction(parts["too_little"]) == Fraction(1, 100)

    rows = [line.split(",")[1:] for line in parts["repair"].splitlines()[1:]]
    repair = [[Fraction(cell) for cell in row] for row in rows]
    unit = 10 ** int(parts["places"])
    exact = shrunk([[Fraction(x, 10**places) for x in row] for row in units], parts["used"])
    assert repair == [[Fraction(int(x * unit), unit) for x in row] for row in exact]
    assert run(parts["repair"])[0] == 0
    return parts, repair


def check_acceptance(units, places, rank):
    code, output = run(as_text(units, places))
    assert code == 0, output
    if rank < len(units):
        assert f"rank {rank} of {len(units)}," in output
    else:
        assert "rank" not in output


def check_fully(units, places, *arguments):
    table = [[Fraction(x, 10**places) for x in row] for row in units]
    rank = rank_if_possible(table)
    if rank is not None:
        return check_acceptance(units, places, rank)
    parts, repair = check_rejection(units, places, *arguments)
    assert rank_if_possible(shrunk(table, parts["enough"])) is not None
    assert rank_if_possible(shrunk(table, parts["too_little"])) is None
    assert rank_if_possible(repair) is not None


def real_table(size, dimensions, nonzero, coordinate, places):
    """The dot products of unit vectors, each with `nonzero` coordinates of one magnitude."""
    assert nonzero * coordinate**2 == 10**places
    vectors = []
    for _ in range(size):
        axes = random.sample(range(dimensions), nonzero)
        vectors.append({axis: random.choice([-coordinate, coordinate]) for axis in axes})

    def dot(i, j):
        return sum(x * vectors[j].get(axis, 0) for axis, x in vectors[i].items())

    return symmetric(size, dot)


def nudged(units, extra_places):
    """Changes one correlation by 1 in a new last place."""
    units = [[x * 10**extra_places for x in row] for row in units]
    i, j = random.sample(range(len(units)), 2)
    units[i][j] = units[j][i] = units[i][j] + random.choice([-1, 1])
    return units


random.seed(1)
for _ in range(60):
    size, places = random.randint(2, 20), random.choice([1, 2, 5, 17])
    reach = int(10**places * random.uniform(0.5, 2) / size**0.5)
    noise = symmetric(size, lambda i, j: 10**places if i == j else random.randint(-reach, reach))
    check_fully(noise, places, "--places", str(random.randint(0, 6)))

    singular = real_table(size, random.randint(4, 12), 4, 5, 2)
    check_fully(singular, 2)
    extra_places = random.choice([0, 3, 25])
    check_fully(nudged(singular, extra_places), 2 + extra_places)

# This one is too large for fractions, but it's singular by construction, so a nudge breaks it.
large = real_table(300, 250, 100, 1, 2)
check_acceptance(large, 2, rank=250)
check_rejection(nudged(large, 0), 2)
