#!/usr/bin/env python3
"""Checks that an option doesn't take far longer than other ways to get such an answer."""
import random

from timing import by_hand, suspects_in, timed


def check_suspects(size, count, correlation):
    """A few variables, anywhere in the table, have a correlation that they can't all share."""
    rows = [[f"{random.randint(-150, 150)}e-4" for _ in range(i)] for i in range(size)]
    members = random.sample(range(size), count)
    for i in members:
        for j in members:
            if j < i:
                rows[i][j] = correlation

    expected, seconds = by_hand(rows)
    output, _ = timed(rows, "--suspects", limit=2 * seconds)  # The margin is for noise.
    assert suspects_in(output) == expected and len(expected) == count, output


random.seed(1)
for count, correlation in [(2, 1.5), (3, -0.9), (3, -0.6), (4, -0.45), (5, -0.3)]:
    check_suspects(180, count, correlation)
