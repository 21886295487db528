#!/usr/bin/env python3
"""Checks that long numbers and options don't take far longer than they need to."""
import random

from timing import by_hand, suspects_in, timed

ONE = 10**17  # The tables with a related group count units of their 17th place.


def check_tiny_correlation():
    """Without its one tiny correlation, this table takes a tenth of a second."""
    rows = [[f"{random.randint(-300, 300)}e-4" for _ in range(i)] for i in range(200)]
    rows[5][2] = "1e-300"
    timed(rows, limit=30, exit_code=0)

    # Its default places are 300, but the zeros that pad the rest cost nothing when it's read back.
    output, _ = timed(rows, "--repair-only", limit=30, exit_code=0)
    assert output.count("\n") == 201


def small_number(places):
    """A correlation within 0.01 of zero, which needs just this many places."""
    return f"{random.choice('+-')}{random.randrange(1, 10 ** (places - 2), 2)}e-{places}"


def check_long_pairs(size, pairs, is_possible):
    """This takes a few seconds at most. With long numbers in every cell, it would take minutes."""
    rows = [[small_number(4) for _ in range(i)] for i in range(size)]
    for pair in pairs:
        rows[max(pair)][min(pair)] = small_number(250)
    if not is_possible:
        rows[1][0] = "1.5"
    timed(rows, limit=30, exit_code=0 if is_possible else 1)


def check_mixed_places(size=120):
    """A few long numbers don't cost what a whole table of them would, wherever they are."""
    for is_possible in [True, False]:
        for count in [1, 3]:
            pairs = [random.sample(range(size), 2) for _ in range(count)]
            check_long_pairs(size, pairs, is_possible)
        for i in [0, random.randrange(size), size - 1]:
            check_long_pairs(size, [(i, j) for j in range(size) if j != i], is_possible)


def check_all_are_suspects():
    """Every variable is a suspect, so each one needs a search for its shrinkage."""
    rows = [[f"{random.randint(-131, -72)}e-4" for _ in range(i)] for i in range(100)]
    output, _ = timed(rows, "--suspects", limit=50)
    assert len(suspects_in(output)) == 100, output


def check_suspects(size, count, correlation):
    """A few variables, anywhere in the table, have a correlation that they can't all share."""
    rows = [[f"{random.randint(-150, 150)}e-4" for _ in range(i)] for i in range(size)]
    members = random.sample(range(size), count)
    for i in members:
        for j in members:
            if j < i:
                rows[i][j] = correlation

    expected, seconds = by_hand(rows)
    output, _ = timed(rows, "--suspects", limit=2 * seconds)  # The margin is for noise.
    assert suspects_in(output) == expected and len(expected) == count, output


def check_places(size, parts, weight, correlation, option):
    """A variable is the sum of `parts` others times `weight`, and all of them are kept."""
    lower = [[random.randint(-ONE // 25, ONE // 25) for _ in range(i + 1)] for i in range(size)]
    square = [[lower[max(i, j)][min(i, j)] for j in range(size)] for i in range(size)]
    doubted, total, *members = random.sample(range(size), parts + 2)
    for i in range(size):
        square[i][doubted] = square[doubted][i] = 4 * square[i][doubted]
    for i in members:
        for j in members:
            square[i][j] = correlation if i != j else ONE
    for i in range(size):
        square[i][total] = square[total][i] = sum(square[i][j] for j in members) * weight // ONE

    rows = [[f"{x}e-17" for x in row[:i]] for i, row in enumerate(square)]
    named = [doubted] if option == "--doubt" else [total, *members]
    arguments = [option, ",".join(f"x{i + 1}" for i in named)]
    _, seconds = timed(rows, *arguments, "--places", "21")  # Nothing is rounded.
    for places in [[], *(["--places", str(n)] for n in [2, 6, 8, 9, 16])]:
        output, _ = timed(rows, *arguments, *places, limit=3 * seconds)
        assert "Shrunk by" in output, output


def check_least_shrinkage(size):
    """The last variable is partly explained by how far a kept total is from its parts' sum."""
    rows = [[random.randint(-ONE // 25, ONE // 25) for _ in range(i)] for i in range(size)]
    weight = 70710678118654750
    rows[1:3], rows[-1] = [[0], [weight, weight]], [4 * x for x in rows[-1]]
    for row in rows[3:]:
        row[2] = (row[0] + row[1]) * weight // ONE

    def timed_with(gap, limit=None):
        last = rows[-1][:2] + [rows[-1][2] + gap] + rows[-1][3:]
        written = [[f"{x}e-17" for x in row] for row in rows[:-1] + [last]]
        return timed(written, "--doubt", f"x{size}", "--places", "21", limit=limit)[1]

    timed_with(ONE // 10**8, limit=3 * timed_with(0))


def check_options():
    for count, correlation in [(2, 1.5), (3, -0.9), (3, -0.6), (4, -0.45), (5, -0.3)]:
        check_suspects(180, count, correlation)

    for option in ["--doubt", "--keep"]:
        check_places(150, 2, 70710678118654750, 0, option)  # A total, which is nearly singular.
        check_places(150, 2, -ONE, -ONE // 2, option)  # Shares of a whole, which are singular.
    check_places(150, 20, 22360679774997890, 0, "--doubt")
    check_least_shrinkage(150)


for check in [check_tiny_correlation, check_mixed_places, check_all_are_suspects, check_options]:
    random.seed(1)
    check()
