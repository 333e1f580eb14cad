#!/usr/bin/env python3
"""Replans made-up labs again and again, while samples come, go and are edited, and equipment fails.
As in audit.py, a technician follows each plan, but only until the next one starts, and then carries
on with the refrigerators as they stand. Every place that could be kept has to be, and CHANGES has to
say what happened. No entry may pass as done unless it's the one that was measured.
"""
import sys
from collections import Counter

sys.dont_write_bytecode = True

from support import made_up
from support.weeks import live_through

# If the made-up weeks stopped reaching one of these, a part of the test would check nothing.
MUST_COME_UP = ["new", "moved", "dropped", "done", "withdrawn", "under way", "guest", "mounts",
                "lines", "put back", "impostor"]


def main():
    seen = Counter()
    for seed in range(200):
        live_through(seen, made_up.varied_lab, seed)
    for seed in range(12):
        live_through(seen, made_up.large_lab, seed, count=100, days=[20, 60, 150][seed % 3],
                     change=made_up.with_limits_and_sweeps if seed % 2 else None)
    print(seen)
    assert all(seen[word] for word in MUST_COME_UP)


if __name__ == "__main__":
    main()
