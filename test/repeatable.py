#!/usr/bin/env python3
"""The built programs give the same bits on any number of threads, and with narrower vectors."""
import os
import time

from support import CPUS, each_setup, start

# The first three are also in examples/bench.tests, which uses no threads and no vectors.
RECORDED = [
    ("bench", ["3000", "modest"], "946dac4716bd0c2f"),
    ("bench", ["3000", "fine"], "f8db359ddc057fd0"),
    ("bench", ["3000", "finest"], "968d1889553d9db7"),
    ("bench", ["30000", "modest"], "efeb8e3cddb3fca2"),
    ("bench", ["30000", "fine"], "bd3bf717f46b90eb"),
    ("leapfrog", ["rings.svg", "2"], "f46f194db2b71abd"),
    # These are over `branch_size` and `most_held`, so they're taken in branches and batches. The
    # stray and the cascade also have cells below the root that are too large to hold.
    ("large_flows", ["rates", "cloud", "140000", "0.02", "modest"], "0c914d44ba2b4d58"),
    ("large_flows", ["rates", "cascade", "140000", "1e-9", "modest"], "35bf270e9797a93f"),
    ("large_flows", ["rates", "piles", "140000", "0.001", "modest"], "ad736d9dc792a10a"),
    ("large_flows", ["rates", "clusters", "140000", "0.05", "fine"], "106c36f541a5957a"),
    ("large_flows", ["rates", "sheet", "140000", "0.01", "finest"], "2af821254c01c745"),
    ("large_flows", ["step", "stray", "70000", "0.02", "modest"], "f5342b53687dc5d0"),
    # Each of these evaluations takes two tries.
    ("large_flows", ["rates", "wavy", "140000", "0.02", "modest"], "1ca41a063026e819"),
    ("large_flows", ["step", "wavy", "140000", "0.02", "modest"], "ba557818893975f2"),
    # And this takes three.
    ("large_flows", ["rates", "slanted", "200000", "0.02", "modest"], "8c0b4e619ce8b6ce"),
]

SOURCES = ["examples/bench.stet", "examples/leapfrog.stet", "trials/large_flows.stet"]


def watch(child):
    """Returns the words that a program prints, and the most threads that it was seen with."""
    seen = 0
    while child.poll() is None:
        seen = max(seen, len(os.listdir(f"/proc/{child.pid}/task")))
        time.sleep(0.005)
    assert child.returncode == 0, child.args
    return child.stdout.read().split(), seen


estimates = {}
for threads, *built in each_setup(*SOURCES):
    programs, most = {program.name: program for program in built}, 0
    for name, args, expected in RECORDED:
        words, seen = watch(start(programs[name], *args, threads=threads))
        message = f"{name} {args} on {threads} threads gave {words}"
        assert words[-1] == expected, message
        if name == "large_flows":
            estimate = words[words.index("estimate") + 1]
            assert estimate == estimates.setdefault(tuple(args), estimate), message
        most = max(most, seen)

    # Without this, a solver that never used a second thread would pass.
    assert (most > 1) == (min(threads, CPUS) > 1), f"asked for {threads} threads, saw {most}"
