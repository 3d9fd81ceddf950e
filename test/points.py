#!/usr/bin/env python3
"""Velocities at many points repeat their bits, and cost in line with the particles and points."""
from support import each_setup, measure

# The particles and their count, the points and theirs, the core and the accuracy. Most have enough
# points to be taken in branches.
RECORDED = {
    "cloud 140000 cloud 100000 0.02 modest": "a48c874e67fa0ec2",
    "cascade 140000 piles 70000 1e-9 modest": "9e29ac6d67807d0c",
    "loop_of_line 70000 clusters 70000 0.02 fine": "1e1969d3832e6b51",
    "clusters 20000 sheet 40000 0.01 finest": "794bcfe762f6afc6",
    "stray 200000 lattice 5 0.02 modest": "1a34df5d448de67d",
    "one_vortex 10 lattice 140000 0.01 finest": "80499db9fd358c74",
    "wavy 140000 wavy 50000 0.02 modest": "b4760f597353cc09",
    # This takes all three tries.
    "slanted 100000 slanted 70000 0.02 modest": "ae3428f7e1188580",
}

# Pairs of particles and points. Piles of repeated points lie right on the piles of particles.
GROWING = [("cloud", "cloud"), ("piles", "piles"), ("cloud", "cascade"), ("cascade", "sheet")]

estimates = {}
for threads, readings in each_setup("trials/large_readings.stet"):
    for job, expected in RECORDED.items():
        found = measure(readings, *job.split(), threads=threads)
        assert found["fingerprint"] == expected
        assert found["estimate"] == estimates.setdefault(job, found["estimate"])
        assert (found["is_over"] == "true") == job.startswith("slanted")

# An eighth of both cost about an eighth as much. A square law would make that 64. On one thread,
# CPU time hardly depends on what else is running.
for flow, layout in GROWING:
    small, large = (
        measure(readings, flow, count, layout, count, "1e-6", "modest", threads=1)
        for count in [125_000, 1_000_000]
    )
    assert large["cpu"] < 24 * small["cpu"] and large["memory"] < 12 * small["memory"]
    assert large["is_over"] == "false"

# So they do for a reading that takes all three tries, the last of which is much the closest.
small, large = (
    measure(readings, "slanted", count, "slanted", count, 0.02, "modest", threads=1)
    for count in [125_000, 1_000_000]
)
assert large["cpu"] < 24 * small["cpu"] and large["memory"] < 12 * small["memory"]
assert small["is_over"] == large["is_over"] == "true"
