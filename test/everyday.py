#!/usr/bin/env python3
"""Clouds, rings, sheets and tubes are within the tolerance of their own velocity, and say so."""
from support import build, output_of

# How many flows to draw, and the least and the most particles in one. For rings that are then
# remeshed, those are stations. A flow that's read at points has from one to that most of them.
BATCHES = [
    ("drawn", 2800, 2, 3000),
    ("drawn", 56, 3000, 200_000),
    ("remeshed", 300, 4, 100),
    ("remeshed", 12, 100, 1000),
    ("points", 3500, 2, 3000),
    ("points", 70, 3000, 200_000),
]

everyday = build("trials/everyday.stet")
for batch in BATCHES:
    rows = [line.split() for line in output_of(everyday, *batch).splitlines()]
    assert len(rows) == 3 * batch[1]
    print("worst:", *max(rows, key=lambda row: float(row[-2])))
    over = [row for row in rows if not (float(row[-2]) <= 1 and row[-1] == "false")]
    assert not over, over
