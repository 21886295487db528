#!/usr/bin/env python3
"""Times each --places on 300 variables with a kept total. Set PROGRAM to the built program."""
import os
import random
import sys

sys.path.append(os.path.join(os.path.dirname(__file__), "..", "test"))
from timing import timed

random.seed(1)
r = 0.7071067811865475
rows = [[random.uniform(-0.03, 0.03) for _ in range(i)] for i in range(300)]
rows[1], rows[2], rows[-1] = [0], [r, r], [5 * c for c in rows[-1]]
for row in rows[3:]:
    row[2] = (row[0] + row[1]) * r

output, seconds = timed(rows, "--doubt", "x300")
assert "Shrunk by 37.02% and rounded toward 0 at 22 places" in output
known = {6: "40.57%", 4: "99.75%", 8: "37.23%"}
for places in [*known, 0, 1, 2, 3, 5, 7, 9, 10, 16, 21]:
    output, _ = timed(rows, "--doubt", "x300", "--places", str(places), limit=1.5 * seconds)
    assert f"Shrunk by {known.get(places, '')}" in output, places
