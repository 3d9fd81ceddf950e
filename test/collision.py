#!/usr/bin/env python3
"""Two rings survive their collision, with the same bits on any number of threads."""
import collections

from support import FOLDER, build, output_of

Row = collections.namedtuple("Row", "time count impulse dropped lengths over bits")


def rows_of(output):
    lines = [line.split() for line in output.splitlines()[1:]]
    return [Row(*map(float, words[:-1]), words[-1]) for words in lines]


collision, picture = build("examples/collision.stet"), FOLDER / "out.svg"
tracers = build("trials/collision_tracers.stet")

for threads in [1, 2, 3, 4]:
    last = rows_of(output_of(collision, picture, 1, threads=threads))[-1]
    assert 7900 <= last.count <= 8200 and 5.91 <= last.impulse <= 5.92, last
    assert last.bits == "d56f0755130fc9c9", last

# A remesh keeps tracers as they were, and they change no other particle.
assert output_of(tracers).split() == ["true", last.bits]

rows = rows_of(output_of(collision, picture))
assert [row.time for row in rows] == [quarter / 4 for quarter in range(49)]
assert all(abs(row.impulse / 5.916 - 1) <= 0.015 and row.over == 0 for row in rows), rows
assert 34_000 <= rows[-1].count <= 36_000 and 11.5 <= rows[-1].lengths <= 11.8, rows[-1]
assert rows[-1].bits == "1cf0389a05f1577a", rows[-1]
assert picture.read_text().count("<g ") == 2 * 7
