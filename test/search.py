#!/usr/bin/env python3
"""Every accuracy is within its tolerance on thousands of flows whose errors don't average out."""
import hashlib

from support import build, output_of

COUNT = 5000

search = build("trials/search.stet")
lines = output_of(search, COUNT).splitlines()

# One flow in twenty takes another try. Threads mustn't change which, nor a later version.
for threads in [1, 2, 3, 4]:
    output = output_of(search, 500, threads=threads).encode()
    assert hashlib.sha256(output).hexdigest()[:16] == "31091d84181935b6", threads

assert len(lines) == COUNT
over = [line for line in lines if not all(float(error) <= 1 for error in line.split()[1:])]
print(*over, sep="\n")
assert not over, f"{len(over)} of {COUNT} flows are over a tolerance"
