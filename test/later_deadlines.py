#!/usr/bin/env python3
"""Checks that a large lab isn't worse off for allowing its samples more time."""
import sys

sys.dont_write_bytecode = True

from support import made_up
from support.quality import check_against_two_runs, measure_plan


def check_one_late_deadline_keeps_waits_short():
    """With their own deadlines, these samples are back in about 15 days."""
    lab, [samples] = made_up.large_lab(3, 1000, 700, made_up.with_last_deadline)
    found = measure_plan(lab, samples)
    assert found.planned >= 985 and found.mean_days <= 20, found


def check_each_change_against_two_runs():
    """The plan for the earlier deadlines still keeps every rule."""
    changes = [made_up.with_last_deadline, made_up.with_three_more_months, made_up.with_more_time]
    for seed in range(11, 17):
        change = changes[seed % 3]
        print(f"{change.__name__}, seed {seed}", flush=True)
        lab, [earlier] = made_up.large_lab(seed, 800, 560)
        _, [later] = made_up.large_lab(seed, 800, 560, change)
        check_against_two_runs(lab, earlier, later)


check_each_change_against_two_runs()
check_one_late_deadline_keeps_waits_short()
