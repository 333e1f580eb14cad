"""Measures how good a plan is, by following it as audit.py does."""
from datetime import timedelta
from types import SimpleNamespace

from .program import print_plan, write_input
from .technician import follow


def measure_plan(lab, samples, *options, kept=()):
    paths = write_input(lab, [samples])
    audit = follow(print_plan(paths, *options), paths, kept)
    waits = [(place.cooldown.unloaded_at - audit.samples[name].ready) / timedelta(days=1)
             for name, place in audit.places.items()]
    return SimpleNamespace(planned=len(waits), cooldowns=len(audit.cooldowns),
                           mean_days=round(sum(waits) / len(waits), 2), cost_days=audit.cost.days)


def check_against_two_runs(lab, first, samples):
    """One run should do about as well as planning `first`, and then planning on from that."""
    print_plan(write_input(lab, [first]), "--effort=0", "--save=plan")
    known = measure_plan(lab, samples, "--effort=0", "--keep=plan",
                         kept={each["name"] for each in first})
    found = measure_plan(lab, samples, "--effort=1")
    assert found.planned >= 0.99 * known.planned, (found, known)
    assert found.cost_days <= 1.15 * known.cost_days, (found, known)
