#!/usr/bin/env python3
"""Checks that a large lab isn't worse off for allowing its samples more time."""
import sys

sys.dont_write_bytecode = True

import made_up
from quality import plan


def check_reviewed_lab():
    lab, [samples] = made_up.large_lab(3, 1000, 700, made_up.with_last_deadline)
    found = plan(lab, samples)
    assert found.planned >= 985 and found.mean_days <= 20, found


check_reviewed_lab()
