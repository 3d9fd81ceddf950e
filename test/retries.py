#!/usr/bin/env python3
"""Large flows that need more than one try get them, in time that grows in line with the count."""
import os
import subprocess
import tempfile


def measure(survey, job, shape, count):
    """Returns what the survey prints, and its CPU time. On one thread, none of that is waiting."""
    command = [survey, job, shape, str(count), "0.02", "modest"]
    env = dict(os.environ, STET_CORES="1")
    child = subprocess.Popen(command, env=env, stdout=subprocess.PIPE, text=True)
    printed = dict(line.split() for line in child.stdout)
    _, status, usage = os.wait4(child.pid, 0)
    assert status == 0
    printed["seconds"] = usage.ru_utime
    print(job, shape, count, printed)
    return printed


with tempfile.TemporaryDirectory() as folder:
    survey = f"{folder}/survey"
    subprocess.run(["stet", "build", "trials/survey.stet", "-o", survey], check=True)

    # Its first try is 2.5e-2 off. test/repeatable.py has its bits.
    rates, step = (measure(survey, job, "wavy", 140_000) for job in ["rates", "step"])
    assert 1.5e-3 < float(rates["velocity"]) < 2.5e-3
    for printed in [rates, step]:
        assert 1e-3 < float(printed["estimate"]) < 5e-3 and printed["is_over"] == "false"

    # An estimate is only left over the tolerance after three tries. These take a step, since the
    # survey's own direct sums for `rates` grow with the square of the count.
    small, large = (measure(survey, "step", "slanted", count) for count in [25_000, 200_000])
    assert small["is_over"] == large["is_over"] == "true"
    assert large["seconds"] / 200_000 < 3 * small["seconds"] / 25_000
