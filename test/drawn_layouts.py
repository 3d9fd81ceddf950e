#!/usr/bin/env python3
"""Points are within the tolerance however they lie, and tracers that aren't are reported."""
from support import build, output_of

# What the points are around, how many flows to draw, and the most particles and points in one.
READINGS = [
    ("rings", 6000, 600, 6000),
    ("rings", 200, 200, 300_000),
    ("rings", 16, 20_000, 20_000),
    ("others", 2000, 600, 6000),
]


def rows_of(layouts, batch):
    """Returns each evaluation's error in tolerances, whether it's reported, and its line."""
    lines = output_of(layouts, *batch).splitlines()
    assert len(lines) == batch[1] * (1 if batch[0] == "opposed" else 3)
    return [(float(line.split()[-2]), line.endswith("true"), line) for line in lines]


layouts, wrong = build("trials/drawn_layouts.stet"), []
for batch in READINGS:
    rows = rows_of(layouts, batch)
    print(batch, "worst:", max(rows)[-1])
    wrong += [line for error, is_reported, line in rows if is_reported or not error <= 1]

# Close opposed rings in a wide core can miss. An estimate is noisy, so it may call an error
# that's near the tolerance either way.
rows = rows_of(layouts, ("opposed", 30_000, 300, 2000))
assert sum(error > 1.5 for error, _, _ in rows) >= 5
wrong += [line for error, is_reported, line in rows if not is_reported and not error <= 1.5]
wrong += [line for error, is_reported, line in rows if is_reported and error < 0.7]

assert not wrong, f"{len(wrong)} are wrong: {wrong}"
