#!/usr/bin/env python3
"""Checks that planning on takes about as long as planning afresh, or less."""
import sys

sys.dont_write_bytecode = True

import made_up
from speed import plan

lab, [samples] = made_up.large_lab(1, 2000, 2000)
_, afresh = plan(lab, [samples])
for promised, most in [(samples[20:], 1), (samples[::10], 2)]:
    plan(lab, [promised], "--save=plan")
    _, seconds = plan(lab, [samples], "--keep=plan")
    print(f"keeping {len(promised)}: {seconds:.1f} s, against {afresh:.1f} s", flush=True)
    assert seconds <= most * afresh
