#!/usr/bin/env python3
"""A million particles are within the tolerance, and cost about eight times what an eighth do."""
from support import build, measure

bench = build("examples/bench.stet")
small, large = (measure(bench, count) for count in [125_000, 1_000_000])

assert float(large["error"]) < 1e-3
# Taking a large flow in batches and branches changes no bit, so the whole at once gives this too.
assert large["fingerprint"] == "7e186b05771ccd04"
# CPU time hardly depends on what else is running. Direct summation would take 64 times as long.
assert large["user"] < 20 * small["user"]
assert large["memory"] < 12 * small["memory"] and large["memory"] < 300
