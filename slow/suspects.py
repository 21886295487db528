#!/usr/bin/env python3
"""Times --suspects on 400 variables with one impossible trio. Set PROGRAM to the built program."""
import os
import random
import sys

sys.path.append(os.path.join(os.path.dirname(__file__), "..", "test"))
from timing import by_hand, suspects_in, timed

random.seed(1)
rows = [[f"{random.randint(-150, 150)}e-4" for _ in range(i)] for i in range(400)]
rows[1], rows[2] = [0.9], [0.9, -0.9]
expected, seconds = by_hand(rows)
output, _ = timed(rows, "--suspects", limit=seconds)
assert suspects_in(output) == expected == [("79.05", "x3"), ("79.22", "x2"), ("79.50", "x1")]
