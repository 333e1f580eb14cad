#!/usr/bin/env python3
"""Corrects refrigerators' times again and again, just before and after the steps of their cooldowns.
Each step that's still to come has to stay in the calendar, or else the run has to be refused.
"""
import random
import sys
from collections import Counter, namedtuple
from copy import deepcopy
from datetime import timedelta
from pathlib import Path

sys.dont_write_bytecode = True

from support import made_up
from support.files import length, moment, stamp
from support.program import launch, print_plan, write_input
from support.technician import split
from support.wording import when

TIMES = ["open_time", "cool_time", "warm_time", "settle_time"]
MINUTE = timedelta(minutes=1)

# If the made-up labs stopped reaching one of these, a part of the test would check nothing.
MUST_COME_UP = ["lost Start", "lost Go", "retimed Start", "retimed Go", "retimed to start"]
seen = Counter()

Step = namedtuple("Step", "fridge at text")


def steps_of(printed):
    """Every step that somebody has to do, which is all but a refrigerator's getting cold."""
    rows = [(day[4:14], *row.split(maxsplit=2))
            for day in split(printed)[1].get("CALENDAR", []) for row in day.splitlines()[1:]]
    return [Step(fridge, moment(f"{date} {time}"), text)
            for date, time, fridge, text in rows if not text.startswith("Cold at")]


def still_to_come(steps, start):
    """The steps from `start` on, in the cooldowns that are under way then."""
    opened, found = set(), []
    for step in steps:
        if step.at >= start and step.text.startswith("Opening"):
            opened.add(step.fridge)
        elif step.at >= start and step.fridge not in opened:
            found.append(step)
    return found


def is_preparation(step):
    return step.text == "Start cooling" or (step.text.startswith("Go to") and " mK " in step.text)


def correct(rng, fridge):
    """Changes some of a refrigerator's times, and returns how much longer each has become."""
    longer = dict.fromkeys(TIMES, timedelta())
    for name in rng.sample(TIMES, rng.choice([1, 1, 2, 3])):
        before = length(fridge[name])
        after = max(before + rng.choice([-90, -30, -1, 1, 30, 90]) * MINUTE, MINUTE)
        if name == "open_time":
            after = min(after, 300 * MINUTE)  # It has to fit in the shortest made-up working day.
        fridge[name], longer[name] = f"{after // MINUTE}m", after - before
    return longer


def retimed(step, fridge, longer):
    if step.fridge != fridge["name"] or not is_preparation(step):
        return step
    shift = longer["open_time"] if step.text == "Start cooling" else -longer["settle_time"]
    return step._replace(at=step.at + shift)


def keep_correcting(maker, seed, **size):
    print(f"{maker.__name__}, seed {seed}", flush=True)
    rng = random.Random(seed)
    saved_lab, files = maker(seed, **size)
    samples = sum(files, [])
    steps = steps_of(print_plan(write_input(saved_lab, [samples]), "--effort=0", "--save=plan"))
    for _ in range(12):
        preparations = [step for step in steps if is_preparation(step)]
        if not preparations:
            return
        near = rng.choice(preparations[:3])
        start = max(near.at + rng.choice([-90, -30, -1, 0, 1]) * MINUTE, moment(saved_lab["start"]))
        lab = {**deepcopy(saved_lab), "start": stamp(start)}
        [fridge] = [each for each in lab["fridges"] if each["name"] == near.fridge]
        longer = correct(rng, fridge)
        rng.shuffle(samples)

        file = Path("plan").read_bytes()
        outcome = launch(write_input(lab, [samples]), "--effort=0", "--keep=plan", "--save=plan")
        moves = [(step, retimed(step, fridge, longer)) for step in still_to_come(steps, start)]
        lost = [step for step, moved in moves if moved.at < start]
        if "would break a rule" in outcome.stderr:
            assert any(longer[name] > timedelta() for name in TIMES), outcome.stderr
        elif lost:
            step = lost[0]
            seen[f"lost {step.text.split()[0]}"] += 1
            assert (f"{step.fridge}'s step \"{step.text}\" is due at {when(step.at)},"
                    in outcome.stderr), f"{step.text} at {step.at} is lost at {start}"
        else:
            assert outcome.stderr == "", outcome.stderr
            saved_lab, steps = lab, steps_of(outcome.stdout)
            for step, moved in moves:
                assert moved in steps, moved
                seen[f"retimed {step.text.split()[0]}"] += moved != step
                seen["retimed to start"] += moved != step and moved.at == start
            continue
        assert (outcome.returncode, outcome.stdout) == (2, "")
        assert Path("plan").read_bytes() == file


for number in range(200):
    keep_correcting(made_up.varied_lab, number)
for number in range(30):
    keep_correcting(made_up.large_lab, number, count=30, days=10,
                    change=made_up.with_limits_and_sweeps if number % 2 else None)
print(seen)
assert all(seen[word] for word in MUST_COME_UP)
