#!/usr/bin/env python3
"""Reading the collision's velocities leaves its bits alone, and shows its circulation."""
from support import build, printed_by

readings = build("trials/collision_readings.stet")

for threads in [1, 2, 3, 4]:
    found = printed_by(readings, "grid", threads=threads)
    assert found == {"run": "d56f0755130fc9c9", "velocities": "696a65e569a512b8"}, found

found = printed_by(readings, "loop")
assert 0.92 <= float(found["circulation"]) <= 0.94, found
assert -0.645 <= float(found["strengths"]) <= -0.635, found
