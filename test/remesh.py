#!/usr/bin/env python3
"""Remeshing a million particles loses nothing, repeats its bits, and is cheap however they lie."""
from support import each_setup, measure

MILLION = 1_000_000

# The fingerprints of the new particles, and of the totals before, after and dropped. Then the
# number dropped.
RECORDED = {
    "cloud": ("67200a871d42ac96", "880b7dac1a55e3b1", "100070"),
    "halves": ("7f5dbaf6a9c99e74", "771ad95afff63595", "225990"),
    "sheet_x": ("fc4732655aa317db", "9c6369500927b0da", "3291560"),
    "pile": ("61d0c6d82c0cd017", "8e322b245a2b3661", "106"),
}

SIZES = {"cloud": MILLION, "pile": MILLION, "line_x": 200_000, "line_z": 200_000, "scatter": 80_000}


def remesh(meshing, layout, count, threads):
    found = measure(meshing, "remesh", layout, count, threads=threads)
    assert float(found["imbalance"]) <= 1e-12
    return found


for threads, meshing in each_setup("trials/meshing.stet"):
    for layout, expected in RECORDED.items():
        found = remesh(meshing, layout, MILLION, threads)
        assert (found["particles"], found["totals"], found["dropped"]) == expected

# On one thread, CPU time hardly depends on what else is running.
cloud, halves = (remesh(meshing, layout, MILLION, 1) for layout in ["cloud", "halves"])
assert halves["cpu"] < 3 * cloud["cpu"] and halves["memory"] < 3 * cloud["memory"]
assert cloud["cpu"] < measure(meshing, "rates", "cloud", MILLION, threads=1)["cpu"]

# An eighth of the particles cost about an eighth as much. A square law would make that 64.
for layout, count in SIZES.items():
    small, large = (remesh(meshing, layout, size, 1) for size in [count // 8, count])
    assert large["cpu"] < 20 * small["cpu"] and large["memory"] < 12 * small["memory"]
