#!/usr/bin/env python3
"""Every accuracy is within its tolerance on flows that give it a deep tree and several branches."""
import itertools
import subprocess
import tempfile

COUNT = 70_000
TOLERANCES = {"modest": 1e-2, "fine": 1e-4, "finest": 1e-6}
STRETCHED = ["cloud", "clusters", "cascade", "stray", "piles"]
UNSTRETCHED = ["lattice", "sheet", "loop_of_line", "one_vortex", "beads"]

with tempfile.TemporaryDirectory() as folder:
    survey = f"{folder}/survey"
    subprocess.run(["stet", "build", "trials/survey.stet", "-o", survey], check=True)
    for shape, core, accuracy in itertools.product(STRETCHED + UNSTRETCHED, [1e-4, 0.05], TOLERANCES):
        args = ["rates", shape, str(COUNT), str(core), accuracy]
        output = subprocess.check_output([survey] + args, text=True)
        printed = dict(line.split() for line in output.splitlines())
        print(args, printed)
        assert float(printed["velocity"]) <= TOLERANCES[accuracy]
        assert shape in UNSTRETCHED or float(printed["stretching"]) <= TOLERANCES[accuracy]
