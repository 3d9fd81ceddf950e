#!/usr/bin/env python3
"""A run goes on from its numbers as text with the same bits, and negative steps take it back."""
from support import build, printed_by

replay = build("trials/replay.stet")
found = printed_by(replay)

# The second is also the fingerprint of an unbroken run, which README.md shows.
assert (found["halfway"], found["resumed"]) == ("465a1244ad5e323f", "839f19b75b80fe6d"), found
first = [round(float(part), 6) for part in found["first"].split(",")]
assert first == [0.187603, 0.919530, 0], found
assert float(found["gap"]) <= 1e-10, found
