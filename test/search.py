#!/usr/bin/env python3
"""Every accuracy is within its tolerance on thousands of flows whose errors don't average out."""
import hashlib
import os
import subprocess
import tempfile

COUNT = 5000

with tempfile.TemporaryDirectory() as folder:
    search = f"{folder}/search"
    subprocess.run(["stet", "build", "trials/search.stet", "-o", search], check=True)
    lines = subprocess.check_output([search, str(COUNT)], text=True).splitlines()

    # One flow in twenty takes another try. Threads mustn't change which, nor a later version.
    for threads in ["1", "2", "3", "4"]:
        output = subprocess.check_output([search, "500"], env=dict(os.environ, STET_CORES=threads))
        assert hashlib.sha256(output).hexdigest()[:16] == "31091d84181935b6", threads

assert len(lines) == COUNT
over = [line for line in lines if not all(float(error) <= 1 for error in line.split()[1:])]
print(*over, sep="\n")
assert not over, f"{len(over)} of {COUNT} flows are over a tolerance"
