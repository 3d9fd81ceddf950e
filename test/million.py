#!/usr/bin/env python3
"""A million particles are within the tolerance, and cost about eight times what an eighth do."""
import os
import subprocess
import tempfile


def measure(bench, count):
    """Returns the error, the CPU time in seconds, the peak memory in MB and the fingerprint."""
    child = subprocess.Popen([bench, str(count)], stdout=subprocess.PIPE, text=True)
    printed = dict(line.split() for line in child.stdout)
    _, status, usage = os.wait4(child.pid, 0)
    assert status == 0
    print(count, printed, f"{usage.ru_utime:.1f} s of CPU, {usage.ru_maxrss // 1024} MB")
    return float(printed["error"]), usage.ru_utime, usage.ru_maxrss / 1024, printed["fingerprint"]


with tempfile.TemporaryDirectory() as folder:
    bench = f"{folder}/bench"
    subprocess.run(["stet", "build", "examples/bench.stet", "-o", bench], check=True)
    _, small_time, small_memory, _ = measure(bench, 125_000)
    error, time, memory, bits = measure(bench, 1_000_000)

assert error < 1e-3
# This was recorded before the solver took a large flow in batches and branches.
assert bits == "7e186b05771ccd04"
# CPU time hardly depends on what else is running. Direct summation would take 64 times as long.
assert time < 20 * small_time
assert memory < 12 * small_memory and memory < 300
