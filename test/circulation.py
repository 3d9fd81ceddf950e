#!/usr/bin/env python3
"""Reading the collision's velocities leaves its bits alone, and shows its circulation."""
import os
import subprocess
import tempfile


def run(command, **env):
    output = subprocess.check_output(command, env=dict(os.environ, **env), text=True)
    return dict(line.split() for line in output.splitlines())


with tempfile.TemporaryDirectory() as folder:
    probed = f"{folder}/probed"
    subprocess.run(["stet", "build", "trials/probed.stet", "-o", probed], check=True)

    for threads in "1234":
        found = run([probed, "grid"], STET_CORES=threads)
        assert found == {"run": "d56f0755130fc9c9", "velocities": "696a65e569a512b8"}, found

    found = run([probed, "loop"])
    assert 0.92 <= float(found["circulation"]) <= 0.94, found
    assert -0.645 <= float(found["strengths"]) <= -0.635, found
