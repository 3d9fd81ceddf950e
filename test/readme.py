#!/usr/bin/env python3
"""README.md's example is never over the tolerance, and has the same bits with or without asking."""
import os
import pathlib
import re
import subprocess
import tempfile

asking = pathlib.Path("README.md").read_text().split("```stet\n")[1].split("```")[0]
assert "step_with_estimate" in asking

# This is the example as it was before any call gave an estimate.
PLAIN_LOOP = "  for _ in 0..100 { solver.step(edit particles, 0.05) }\n"
plain, count = re.subn(r"^  for .*?^  }\n", PLAIN_LOOP, asking, flags=re.M | re.S)
assert count == 1

with tempfile.TemporaryDirectory() as folder:
    app = pathlib.Path(folder, "app")
    subprocess.run(["stet", "new", "app", "tool", "empty"], cwd=folder, check=True)
    subprocess.run(["stet", "add", os.getcwd(), "lab/smokering"], cwd=app, check=True)
    (app / "src/main.tests").unlink(missing_ok=True)
    for source in [asking, plain]:
        (app / "src/main.stet").write_text(source)
        subprocess.run(["stet", "build", "-o", "example"], cwd=app, check=True)
        done = subprocess.run([app / "example"], capture_output=True, text=True, check=True)
        assert (done.stdout, done.stderr) == ("839f19b75b80fe6d\n", ""), done
