#!/usr/bin/env python3
"""Checks that equipment that's away for months doesn't hold up the samples that don't need it."""
import sys

sys.dont_write_bytecode = True

from support import made_up
from support.quality import check_against_two_runs, measure_plan

VNAS = ["vna0", "vna1", "vna2"]

# What's away, and whether a sample can do without it.
OUTAGES = [
    (VNAS, lambda sample: "vna" not in sample["instruments"]),
    (["awg0", "awg1", "awg2"], lambda sample: "awg" not in sample["instruments"]),
    (["awg0", "awg1"], lambda sample: sample["instruments"].count("awg") < 2),
    (["F0", "F2"], lambda sample: sample["field_mt"][0] <= 0 <= sample["field_mt"][1]),
]


def check_samples_still_share_cooldowns():
    """With the VNAs away, those that need none mustn't go in one at a time, or be turned away."""
    outage = made_up.with_outage(VNAS, "2027-10-01", "2028-01-31")
    lab, [samples] = made_up.large_lab(1, 400, 200, outage)
    found = measure_plan(lab, samples)
    assert found.planned == 400 and found.cooldowns <= 180, found


def check_each_outage_against_two_runs():
    """Those that can do without it are planned first, to show what's possible."""
    for seed in range(11, 19):
        names, can_do_without = OUTAGES[seed % 4]
        until = "2027-06-01" if seed < 15 else "2027-09-01"
        print(f"{names} until {until}, seed {seed}", flush=True)
        outage = made_up.with_outage(names, until, "2028-04-30")
        lab, [samples] = made_up.large_lab(seed, 400, 200, outage)
        check_against_two_runs(lab, list(filter(can_do_without, samples)), samples)


check_each_outage_against_two_runs()
check_samples_still_share_cooldowns()
