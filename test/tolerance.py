#!/usr/bin/env python3
"""Every accuracy is within its tolerance on flows that give it a deep tree and several branches."""
import itertools

from support import build, printed_by

COUNT = 70_000
TOLERANCES = {"modest": 1e-2, "fine": 1e-4, "finest": 1e-6}
STRETCHED = ["cloud", "clusters", "cascade", "stray", "piles"]
UNSTRETCHED = ["lattice", "sheet", "loop_of_line", "one_vortex", "beads"]
FLOWS = [(shape, COUNT, core) for shape in STRETCHED + UNSTRETCHED for core in [1e-4, 0.05]]
# This one moves at only 0.7% of its top speed.
FLOWS.append(("cloud", 100_000, 0.05))

flows = build("trials/large_flows.stet")
for (shape, count, core), accuracy in itertools.product(FLOWS, TOLERANCES):
    args = ["rates", shape, count, core, accuracy]
    printed = printed_by(flows, *args)
    print(args, printed)
    assert float(printed["velocity"]) <= TOLERANCES[accuracy] and printed["is_over"] == "false"
    assert shape in UNSTRETCHED or float(printed["stretching"]) <= TOLERANCES[accuracy]
