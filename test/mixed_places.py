#!/usr/bin/env python3
"""Checks that a few long numbers don't cost what a whole table of them would, wherever they are."""
import os
import random
import subprocess

SIZE = 120
LONG_PLACES = 250

# Each case takes a few seconds at most. With long numbers in every cell, it would take minutes.
SECONDS = 30


def number(places):
    """A correlation within 0.01 of zero, which needs just this many places."""
    return f"{random.choice('+-')}{random.randrange(1, 10 ** (places - 2), 2)}e-{places}"


def check(name, long_pairs, is_possible):
    rows = [[number(4) for _ in range(i)] + ["1"] for i in range(SIZE)]
    for pair in long_pairs:
        rows[max(pair)][min(pair)] = number(LONG_PLACES)
    if not is_possible:
        rows[1][0] = "1.5"

    text = "".join(",".join(row) + "\n" for row in rows)
    try:
        done = subprocess.run(
            [os.environ["PROGRAM"]], input=text, capture_output=True, text=True, timeout=SECONDS
        )
    except subprocess.TimeoutExpired:
        raise SystemExit(f"{name}: no answer in {SECONDS} s")
    assert done.returncode == (0 if is_possible else 1), (name, done.returncode, done.stderr)


random.seed(1)
for is_possible in [True, False]:
    for count in [1, 3]:
        pairs = [random.sample(range(SIZE), 2) for _ in range(count)]
        check(f"long numbers at {pairs}", pairs, is_possible)
    for i in [0, random.randrange(SIZE), SIZE - 1]:
        pairs = [(i, j) for j in range(SIZE) if j != i]
        check(f"long numbers for all of variable {i}", pairs, is_possible)
