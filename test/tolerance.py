#!/usr/bin/env python3
"""Every accuracy is within its tolerance on flows that give it a deep tree and several branches."""
import itertools
import subprocess
import tempfile

COUNT = 70_000
TOLERANCES = {"modest": 1e-2, "fine": 1e-4, "finest": 1e-6}
STRETCHED = ["cloud", "clusters", "cascade", "stray", "piles"]
UNSTRETCHED = ["lattice", "sheet", "loop_of_line", "one_vortex", "beads"]
FLOWS = [(shape, COUNT, core) for shape in STRETCHED + UNSTRETCHED for core in [1e-4, 0.05]]
# This one moves at only 0.7% of its top speed.
FLOWS.append(("cloud", 100_000, 0.05))

with tempfile.TemporaryDirectory() as folder:
    survey = f"{folder}/survey"
    subprocess.run(["stet", "build", "trials/survey.stet", "-o", survey], check=True)
    for (shape, count, core), accuracy in itertools.product(FLOWS, TOLERANCES):
        args = ["rates", shape, str(count), str(core), accuracy]
        output = subprocess.check_output([survey] + args, text=True)
        printed = dict(line.split() for line in output.splitlines())
        print(args, printed)
        assert float(printed["velocity"]) <= TOLERANCES[accuracy] and printed["is_over"] == "false"
        assert shape in UNSTRETCHED or float(printed["stretching"]) <= TOLERANCES[accuracy]
