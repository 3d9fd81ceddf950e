#!/usr/bin/env python3
"""A run goes on from its numbers as text with the same bits, and negative steps take it back."""
import subprocess
import tempfile

with tempfile.TemporaryDirectory() as folder:
    replay = f"{folder}/replay"
    subprocess.run(["stet", "build", "trials/replay.stet", "-o", replay], check=True)
    found = dict(line.split() for line in subprocess.check_output([replay], text=True).splitlines())

# The second is also the fingerprint of an unbroken run, which README.md shows.
assert (found["halfway"], found["resumed"]) == ("465a1244ad5e323f", "839f19b75b80fe6d"), found
assert [round(float(part), 6) for part in found["first"].split(",")] == [0.187603, 0.919530, 0], found
assert float(found["gap"]) <= 1e-10, found
