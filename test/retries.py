#!/usr/bin/env python3
"""Large flows that need more than one try get them, in time that grows in line with the count."""
from support import build, measure


def run(flows, job, shape, count):
    """On one thread, none of the CPU time is spent waiting."""
    return measure(flows, job, shape, count, 0.02, "modest", threads=1)


flows = build("trials/large_flows.stet")

# Its first try is 2.5e-2 off. test/repeatable.py has its bits.
rates, step = (run(flows, job, "wavy", 140_000) for job in ["rates", "step"])
assert 1.5e-3 < float(rates["velocity"]) < 2.5e-3
for printed in [rates, step]:
    assert 1e-3 < float(printed["estimate"]) < 5e-3 and printed["is_over"] == "false"

# An estimate is only left over the tolerance after three tries. These take a step, since the
# program's own direct sums for `rates` grow with the square of the count.
small, large = (run(flows, "step", "slanted", count) for count in [25_000, 200_000])
assert small["is_over"] == large["is_over"] == "true"
assert large["user"] / 200_000 < 3 * small["user"] / 25_000
