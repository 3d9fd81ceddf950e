#!/usr/bin/env python3
"""Large flows that need more than one try get them."""
import subprocess
import tempfile


def measure(survey, job, shape, count):
    """Returns what the survey prints."""
    output = subprocess.check_output([survey, job, shape, str(count), "0.02", "modest"], text=True)
    printed = dict(line.split() for line in output.splitlines())
    print(job, shape, count, printed)
    return printed


with tempfile.TemporaryDirectory() as folder:
    survey = f"{folder}/survey"
    subprocess.run(["stet", "build", "trials/survey.stet", "-o", survey], check=True)

    # Its first try is 2.5e-2 off. test/repeatable.py has its bits.
    rates, step = (measure(survey, job, "wavy", 140_000) for job in ["rates", "step"])
    assert 1.5e-3 < float(rates["velocity"]) < 2.5e-3
    for printed in [rates, step]:
        assert 1e-3 < float(printed["estimate"]) < 5e-3 and printed["is_over"] == "false"
