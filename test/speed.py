#!/usr/bin/env python3
"""Checks that large labs are planned in good time, and without giving up on their samples."""
import os
import re
import resource
import subprocess
import sys

sys.dont_write_bytecode = True

import made_up
from audit import write_input


def plan(lab, sample_files):
    """Returns how many samples were planned, and how many seconds of the processor that took."""
    command = [os.environ["PROGRAM"], "--effort=2", *write_input(lab, sample_files)]
    before = resource.getrusage(resource.RUSAGE_CHILDREN).ru_utime
    run = subprocess.run(command, capture_output=True, encoding="utf-8", check=False, timeout=90)
    seconds = resource.getrusage(resource.RUSAGE_CHILDREN).ru_utime - before
    assert run.stderr == "", run.stderr
    return int(re.match(r"Planned (\S+)", run.stdout)[1].replace(",", "")), seconds


def check_long_queue():
    planned, _ = plan(*made_up.large_lab(1, 2000, 1, made_up.with_one_deadline))
    assert planned >= 1650, planned


def check_many_lines():
    _, usual = plan(*made_up.large_lab(1, 100, 60))
    _, seconds = plan(*made_up.large_lab(1, 100, 60, made_up.with_many_lines))
    assert seconds <= 12 * usual, (seconds, usual)


if __name__ == "__main__":
    check_many_lines()
    check_long_queue()
