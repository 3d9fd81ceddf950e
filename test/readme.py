#!/usr/bin/env python3
"""README.md's examples raise no alarm and print their bits, the first with or without asking."""
import pathlib
import re
import subprocess

from support import new_importer

BITS = "839f19b75b80fe6d\n"
REMESHED = """\
impulse 5.916, with 2642 points dropped
impulse 5.915, with 10517 points dropped
impulse 5.914, with 11865 points dropped
impulse 5.913, with 12795 points dropped
d56f0755130fc9c9
"""

README = pathlib.Path("README.md").read_text()
asking, replaying, remeshing, measuring = re.findall(r"```stet\n(.*?)```", README, re.S)
assert "step_with_estimate" in asking

# This is the first example without asking for an estimate.
PLAIN_LOOP = "  for _ in 0..100 { solver.step(edit particles, 0.05) }\n"
plain, count = re.subn(r"^  for .*?^  }\n", PLAIN_LOOP, asking, flags=re.M | re.S)
assert count == 1

app = new_importer()
cases = [
    (asking, BITS),
    (plain, BITS),
    (replaying, BITS),
    (remeshing, REMESHED),
    (measuring, "0.98\n"),
]
for source, printed in cases:
    (app / "src/main.stet").write_text(source)
    subprocess.run(["stet", "build", "-o", "example"], cwd=app, check=True)
    done = subprocess.run([app / "example"], capture_output=True, text=True, check=True)
    assert (done.stdout, done.stderr) == (printed, ""), done
