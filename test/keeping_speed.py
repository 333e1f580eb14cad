#!/usr/bin/env python3
"""Checks that planning on takes about as long as planning afresh, or less."""
import sys

sys.dont_write_bytecode = True

from support import made_up
from support.program import time_plan


def check(lab, samples, *cases):
    """A case has the samples that are promised, and how many times as long keeping them may take."""
    _, afresh = time_plan(lab, [samples])
    for promised, most in cases:
        time_plan(lab, [promised], "--save=plan")
        _, seconds = time_plan(lab, [samples], "--keep=plan")
        print(f"keeping {len(promised)}: {seconds:.1f} s, against {afresh:.1f} s", flush=True)
        assert seconds <= most * afresh


usual_lab, [queue] = made_up.large_lab(1, 2000, 2000)
check(usual_lab, queue, (queue[20:], 1), (queue[::10], 2))

# Here each promised cooldown has room for dozens of guests.
roomy_lab, [queue] = made_up.large_lab(3, 1500, 200, made_up.with_many_mounts)
check(roomy_lab, queue, (queue[::10], 2))
