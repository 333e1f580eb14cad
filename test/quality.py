"""Measures how good a plan is, by following it as audit.py does."""
import os
import subprocess
from datetime import timedelta
from types import SimpleNamespace

from audit import write_input
from releasing import follow


def plan(lab, samples, *options, kept=()):
    paths = write_input(lab, [samples])
    run = subprocess.run([os.environ["PROGRAM"], *options, *paths],
                         capture_output=True, encoding="utf-8", check=False)
    assert run.stderr == "", run.stderr
    audit = follow(run.stdout, paths, kept)
    waits = [(place.cooldown.unloaded_at - audit.samples[name].ready) / timedelta(days=1)
             for name, place in audit.places.items()]
    return SimpleNamespace(planned=len(waits), cooldowns=len(audit.cooldowns),
                           mean_days=round(sum(waits) / len(waits), 2), cost_days=audit.cost.days)
