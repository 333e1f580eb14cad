#!/usr/bin/env python3
"""Checks that equipment that's away for months doesn't hold up the samples that don't need it."""
import sys

sys.dont_write_bytecode = True

import made_up
from quality import plan

VNAS = ["vna0", "vna1", "vna2"]


def check_reviewed_lab():
    outage = made_up.with_outage(VNAS, "2027-10-01", "2028-01-31")
    lab, [samples] = made_up.large_lab(1, 400, 200, outage)
    found = plan(lab, samples)
    assert found.planned == 400 and found.cooldowns <= 180, found


check_reviewed_lab()
