#!/usr/bin/env python3
"""Plans made-up labs with the built program, and then follows the printed calendar and checklists
step by step, as a technician would, checking each step against the input files. The summary has to
say what happened on the way, each reason for leaving a sample out has to be true, and no sample may
wait while a refrigerator stands idle for it.

With the arguments SEED COUNT DAYS, it only writes a large lab's files.
"""
import sys
from types import SimpleNamespace

sys.dont_write_bytecode = True

from support import made_up
from support.left_out import CROWDED_OUT
from support.program import print_plan, write_input
from support.technician import follow

# If the made-up labs stopped reaching one of these, a part of the audit would check nothing.
MUST_COME_UP = [
    "and the lab has", "large enough\n", "large enough and has", "to meet this need", "at once",
    "can't hold 0 to 20 mK", "can't hold -900 to -0.125 mT", "to warm, and", "the lab to itself",
    CROWDED_OUT, "in 0 cooldowns", "; put in", "then start warming", "to gate 1 2",
    "can't sweep 80.25 to 300 mK", "can't sweep -50 to 50 mT", "at 15.5 to 50 mK and",
    "and -900 to -0.125 mT",
]


def plan_and_audit(maker, seed, **size):
    """Returns the plan's text and its cost."""
    print(f"{maker.__name__}, seed {seed}", flush=True)
    paths = write_input(*maker(seed, **size))
    printed = print_plan(paths, "--effort=1")
    return SimpleNamespace(text=printed, cost=follow(printed, paths).cost)


def main():
    if len(sys.argv) > 1:
        write_input(*made_up.large_lab(*map(int, sys.argv[1:])))
        return
    plans = [plan_and_audit(made_up.varied_lab, seed) for seed in range(300)]
    for phrase in MUST_COME_UP:
        assert any(phrase in plan.text for plan in plans), phrase
    for seed in range(10):
        plan_and_audit(made_up.large_lab, seed, count=40, days=20)
    assert CROWDED_OUT in plan_and_audit(made_up.large_lab, 10, count=200, days=20).text
    assert CROWDED_OUT not in plan_and_audit(made_up.large_lab, 11, count=2000, days=3650).text

    # In this one, a sample that's left out would have to settle for a sweep that goes through 0.
    plan_and_audit(made_up.varied_lab, 620)
    for seed, days in enumerate([20, 100, 300]):
        plan_and_audit(made_up.large_lab, seed, count=200, days=days,
                       change=made_up.with_limits_and_sweeps)

    # The search alone leaves a sample out of this one, though a refrigerator is idle for 13 days.
    plan_and_audit(made_up.large_lab, 23, count=600, days=300)

    # Later deadlines leave the same plan possible, so where there's room they should cost little.
    # A few very late ones can cost more, where taking them last lets one more sample in.
    for seed in range(3):
        usual = plan_and_audit(made_up.large_lab, seed, count=300, days=400)
        for change, most in [(made_up.with_more_time, 1.1), (made_up.with_some_far_deadlines, 1.2)]:
            relaxed = plan_and_audit(made_up.large_lab, seed, count=300, days=400, change=change)
            assert relaxed.cost <= most * usual.cost, relaxed.cost / usual.cost
    plan_and_audit(made_up.large_lab, 3, count=300, days=150, change=made_up.with_more_time)


if __name__ == "__main__":
    main()
