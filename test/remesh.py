#!/usr/bin/env python3
"""Remeshing a million particles loses nothing, repeats its bits, and is cheap however they lie."""
import os
import subprocess
import tempfile

CPUS = len(os.sched_getaffinity(0))
MILLION = 1_000_000

# The fingerprints of the new particles, and of the totals before, after and dropped. Then the
# number dropped. The cloud is the owner's case 6.
RECORDED = {
    "cloud": ("67200a871d42ac96", "880b7dac1a55e3b1", "100070"),
    "halves": ("7f5dbaf6a9c99e74", "771ad95afff63595", "225990"),
    "sheet_x": ("fc4732655aa317db", "9c6369500927b0da", "3291560"),
    "pile": ("61d0c6d82c0cd017", "8e322b245a2b3661", "106"),
}

SIZES = {"cloud": MILLION, "pile": MILLION, "line_x": 200_000, "line_z": 200_000, "scatter": 80_000}


def run(meshing, job, layout, count, threads):
    """Returns what the program prints, with its CPU time and its peak memory in MB."""
    env = dict(os.environ, STET_CORES=str(threads))
    command = [meshing, job, layout, str(count)]
    child = subprocess.Popen(command, env=env, stdout=subprocess.PIPE, text=True)
    printed = dict(line.split() for line in child.stdout)
    _, status, usage = os.wait4(child.pid, 0)
    assert status == 0
    printed.update(cpu=usage.ru_utime + usage.ru_stime, memory=usage.ru_maxrss / 1024)
    print(job, layout, count, threads, printed)
    assert job == "rates" or float(printed["imbalance"]) <= 1e-12
    return printed


with tempfile.TemporaryDirectory() as folder:
    meshing = f"{folder}/meshing"
    for flags, counts in [(["--no-avx512"], [CPUS]), ([], sorted({1, 2, 3, 4, CPUS}))]:
        subprocess.run(["stet", "build", "trials/meshing.stet", "-o", meshing] + flags, check=True)
        for threads in counts:
            for layout, expected in RECORDED.items():
                found = run(meshing, "remesh", layout, MILLION, threads)
                assert (found["particles"], found["totals"], found["dropped"]) == expected

    # On one thread, CPU time hardly depends on what else is running.
    cloud, halves = (run(meshing, "remesh", layout, MILLION, 1) for layout in ["cloud", "halves"])
    assert halves["cpu"] < 3 * cloud["cpu"] and halves["memory"] < 3 * cloud["memory"]
    assert cloud["cpu"] < run(meshing, "rates", "cloud", MILLION, 1)["cpu"]

    # An eighth of the particles cost about an eighth as much. A square law would make that 64.
    for layout, count in SIZES.items():
        small, large = (run(meshing, "remesh", layout, size, 1) for size in [count // 8, count])
        assert large["cpu"] < 20 * small["cpu"] and large["memory"] < 12 * small["memory"]
