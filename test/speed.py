#!/usr/bin/env python3
"""Checks that large labs are planned in good time, and without giving up on their samples."""
import sys

sys.dont_write_bytecode = True

from support import made_up
from support.program import time_plan


def check_long_queue():
    planned, _ = time_plan(*made_up.large_lab(1, 2000, 1, made_up.with_one_deadline))
    assert planned >= 1700, planned


def check_shape(change, count):
    """No kind of lab takes far longer than a usual one with as many samples."""
    _, usual = time_plan(*made_up.large_lab(1, count, count))
    _, seconds = time_plan(*made_up.large_lab(1, count, count, change))
    print(f"{change.__name__}: {seconds:.1f} s, against {usual:.1f} s", flush=True)
    return seconds <= 12 * usual


if __name__ == "__main__":
    assert all([
        check_shape(made_up.with_one_deadline, 1200),
        check_shape(made_up.with_far_deadlines, 600),
        check_shape(made_up.with_many_lines, 100),
        check_shape(made_up.with_many_mounts, 200),
        check_shape(made_up.with_many_fridges, 200),
    ])
    check_long_queue()
