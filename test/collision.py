#!/usr/bin/env python3
"""Two rings survive their collision, with the same bits on any number of threads: cases 7 and 8."""
import collections
import os
import pathlib
import subprocess
import tempfile

Row = collections.namedtuple("Row", "time count impulse dropped lengths over bits")


def rows_of(command, **env):
    output = subprocess.check_output(command, env=dict(os.environ, **env), text=True)
    lines = [line.split() for line in output.splitlines()[1:]]
    return [Row(*map(float, words[:-1]), words[-1]) for words in lines]


with tempfile.TemporaryDirectory() as folder:
    collision, traced, picture = (f"{folder}/{name}" for name in ["collision", "traced", "out.svg"])
    subprocess.run(["stet", "build", "examples/collision.stet", "-o", collision], check=True)
    subprocess.run(["stet", "build", "trials/traced.stet", "-o", traced], check=True)

    for threads in "1234":
        last = rows_of([collision, picture, "1"], STET_CORES=threads)[-1]
        assert 7900 <= last.count <= 8200 and 5.91 <= last.impulse <= 5.92, last
        assert last.bits == "d56f0755130fc9c9", last
    assert subprocess.check_output([traced], text=True).split() == ["true", last.bits]

    rows = rows_of([collision, picture])
    assert [row.time for row in rows] == [quarter / 4 for quarter in range(49)]
    assert all(abs(row.impulse / 5.916 - 1) <= 0.015 and row.over == 0 for row in rows), rows
    assert 34_000 <= rows[-1].count <= 36_000 and 11.5 <= rows[-1].lengths <= 11.8, rows[-1]
    assert rows[-1].bits == "1cf0389a05f1577a", rows[-1]
    assert pathlib.Path(picture).read_text().count("<g ") == 2 * 7
