#!/usr/bin/env python3
"""Replans made-up labs again and again, while samples come, go and are edited, and equipment fails.
As in audit.py, a technician follows each plan, but only until the next one starts, and then carries
on with the refrigerators as they stand. Every place that could be kept has to be, and CHANGES has to
say what happened. No entry may pass as done unless it's the one that was measured.
"""
import random
import sys
from collections import Counter
from copy import deepcopy
from datetime import timedelta
from pathlib import Path

sys.dont_write_bytecode = True

from support import made_up
from support.files import read_lab, read_samples, record, stamp
from support.program import launch, print_plan, write_input
from support.promises import can_match, keepers, line_requests, mount_requests
from support.technician import Audit, split
from support.wording import name_and_owner

# If the made-up weeks stopped reaching one of these, a part of the test would check nothing.
MUST_COME_UP = ["new", "moved", "dropped", "done", "withdrawn", "under way", "guest", "mounts",
                "lines", "put back", "impostor"]
seen = Counter()


def edit_sample(rng, sample, start):
    sample.update(rng.choice([
        {"owner": "Noor"}, {"measures_alone": True}, {"measuring_time": "7h"},
        {"max_field_mt": max(abs(end) for end in sample.get("field_mt", [0]))},
        {"max_trapped": "40h"}, {"size_mm": [30, 35, 10]}, {"instruments": ["vna"]},
        {"lines": sample["lines"] + [{"kind": "drive", "count": rng.randint(1, 5), "port": "new"}]},
        {"temperature_mk": [15, 90], "sweeps": []},
        {rng.choice(["ready", "deadline"]): stamp(start + timedelta(days=rng.randint(0, 9)))},
    ]))


def edit_lab(rng, lab, start, inside):
    """Takes something away, unless the samples that are inside need it."""
    fridge = rng.choice(lab["fridges"])
    there = [place for place in inside if place.cooldown.fridge == fridge["name"]]
    soon = start + timedelta(days=rng.randint(0, 5))
    kind = rng.randrange(10)
    if kind == 0:
        for group in fridge["lines"]:
            group["names"] = [name for name in group["names"] if rng.random() < 0.7
                              or any(name in place.lines for place in there)]
    elif kind == 1:
        fridge["mounts"] = [mount for mount in fridge["mounts"] if rng.random() < 0.6
                            or any(mount["name"] in place.mounts for place in there)]
    elif kind == 2 and not there:
        fridge["free_from"] = stamp(soon)
    elif kind == 3 and not there and len(lab["fridges"]) > 1:
        lab["fridges"].remove(fridge)
    elif kind == 4:
        lab["instruments"] = [each for each in lab.get("instruments", []) if rng.random() < 0.8
                              or any(each["name"] in place.instruments for place in inside)]
    elif (kind == 5 and "working_hours" in lab
          and all(place.cooldown.unloaded_at.date() != soon.date() for place in inside)):
        lab["working_hours"].setdefault("holidays", []).append(f"{soon:%Y-%m-%d}")
    for names in [lab["fridges"], lab.get("instruments", []), fridge["mounts"], fridge["lines"],
                  *(group["names"] for group in fridge["lines"])]:
        rng.shuffle(names)


def times(place):
    cooldown = place.cooldown
    return cooldown.fridge, cooldown.loaded_at, cooldown.unloaded_at, place.start, place.end


def check_kept(before, audit):
    after = audit.places
    for name in audit.kept:
        assert times(after[name]) == times(before[name]), name
        assert after[name].conditions == before[name].conditions, name
        assert after[name].instruments == before[name].instruments, name
    for cooldown in audit.cooldowns:
        kept = {name: before[name] for name in cooldown.samples if name in audit.kept}
        seen["guest"] += 0 < len(kept) < len(cooldown.samples)
        fridge = audit.lab.fridges[cooldown.fridge]
        for part, ask in [("mounts", mount_requests), ("lines", line_requests)]:
            suited = [name for name, place in kept.items()
                       if ask(fridge, audit.samples[name], place)
                       == [[each] for each in getattr(place, part)]]
            if any(getattr(after[name], part) != getattr(kept[name], part) for name in suited):
                seen[part] += 1
                assert not can_match([one for name in cooldown.samples
                                      for one in ask(fridge, audit.samples[name], kept.get(name))])


def changes(listed, done, before, after, earlier_samples):
    """Yields each sample that CHANGES should have, with its word."""
    for name, sample in listed.items():
        if name in done:
            yield sample, "done"
        elif (name in before) != (name in after):
            yield sample, "new" if name in after else "dropped"
        elif name in before and times(before[name]) != times(after[name]):
            yield sample, "moved"
    for name, sample in earlier_samples.items():
        if name in before and name not in listed:
            yield sample, "withdrawn"


def hand_over(audit, lab, samples, places):
    """Gives today's files to a technician who has followed the last plan until their start."""
    audit.lab, audit.samples = lab, samples
    audit.past += [each for each in audit.cooldowns if hasattr(each, "unloaded_at")]
    audit.cooldowns = sorted((fridge.cooldown for fridge in audit.fridges.values() if fridge.mounted),
                             key=lambda each: (each.loaded_at, list(lab.fridges).index(each.fridge)))
    for cooldown in audit.cooldowns:
        seen["under way"] += 1
        cooldown.samples.sort(key=lambda name: (places[name].start, list(samples).index(name)))
    audit.finished = {name: end for name, end in audit.finished.items() if name in samples}
    for name, entry in lab.fridges.items():
        audit.fridges[name].entry = entry
    for sample in samples.values():
        sample.ready = max(sample.ready, lab.start)


def meaning(entry):
    return record({**entry, "instruments": [kind.lower() for kind in entry.get("instruments", [])]})


def turn_away_impostors(lab_entry, entries, measured):
    """Each entry that differs from the measured one of its name has to be refused, and is undone."""
    for at, entry in enumerate(entries):
        name = entry["name"]
        if name in measured and meaning(entry) != meaning(measured[name]):
            seen["impostor"] += 1
            file = Path("plan").read_bytes()
            outcome = launch(write_input(lab_entry, [entries]), "--effort=1", "--keep=plan", "--save=plan")
            assert (outcome.returncode, outcome.stdout) == (2, ""), f"{name} is passed off as done"
            assert outcome.stderr.startswith(f"cooldowns: {name} is done, but"), outcome.stderr
            assert Path("plan").read_bytes() == file
            entries[at] = deepcopy(measured[name])


def release_options(names):
    return [f"--release={name.upper()}" for name in names]


def live_through(maker, seed, release_share=0, **size):
    """Each week, about `release_share` of the samples that could be released are."""
    print(f"{maker.__name__}, seed {seed}", flush=True)
    rng = random.Random(seed)
    lab_entry, files = maker(seed, **size)
    to_come = sum(files, [])
    entries, to_come = to_come[::2], to_come[1::2]
    paths = write_input(lab_entry, [entries])
    printed = print_plan(paths, "--effort=1", "--save=plan")
    again = print_plan(paths, "--effort=1", "--keep=plan")
    assert again == printed or all(line.endswith(": new")
                                   for line in split(again)[1]["CHANGES"][0].splitlines())

    # `so_far` has followed the plans until the latest one's start, and `whole` to its end.
    lab, done = read_lab(paths[0]), set()
    so_far = Audit(lab, read_samples(paths[1:], lab))
    whole = deepcopy(so_far)
    whole.follow(printed)
    as_planned = {}
    for week in range(4):
        as_planned.update({each["name"]: deepcopy(each)
                           for each in entries if each["name"] in whole.places.keys() - done})

        # The new start is often at an opening or a turn's start or end, or a minute after it.
        moments = [at for place in whole.places.values() for at in times(place)[1:]
                   if lab.start <= at < lab.start + timedelta(days=5)]
        start = rng.choice(moments + [lab.start]) + timedelta(minutes=rng.choice([0, 1, 600]))
        so_far.follow_calendar(split(printed)[1], until=start)
        done |= {name for name, place in whole.places.items() if place.cooldown.unloaded_at < start}
        before = {name: place for name, place in whole.places.items() if name not in done}
        inside = {name: place for name, place in before.items() if place.cooldown.loaded_at < start}

        lab_entry["start"] = stamp(start)
        edit_lab(rng, lab_entry, start, inside.values())
        entries = [each for each in entries if each["name"] in inside or rng.random() < 0.9]
        for name in sorted(done - {each["name"] for each in entries}):
            if rng.random() < 0.4:
                seen["put back"] += 1
                entries.append(deepcopy(as_planned[name]))
        unedited = deepcopy(entries)
        for entry in entries:
            if entry["name"] not in inside and rng.random() < 0.3:
                edit_sample(rng, entry, start)
        edited = {entry["name"] for entry in entries if entry not in unedited}
        entries += to_come[week::4]
        rng.shuffle(entries)
        turn_away_impostors(lab_entry, entries, {name: as_planned[name] for name in done})

        paths = write_input(lab_entry, [entries[:3], entries[3:]])
        released = [entry["name"] for entry in entries
                    if entry["name"] not in done and entry["name"] not in inside
                    and release_share and rng.random() < release_share]
        seen["released"] += sum(name in before for name in released)
        printed = print_plan(paths, "--effort=1", "--keep=plan", "--save=plan", *release_options(released))
        lab = read_lab(paths[0])
        listed, earlier_samples = read_samples(paths[1:], lab), whole.samples
        hand_over(so_far, lab, {name: listed[name] for name in listed if name not in done}, before)
        remaining = {name: place for name, place in before.items() if name not in released}
        so_far.kept = keepers(lab, so_far.samples, remaining, edited)
        whole = deepcopy(so_far)
        whole.follow(printed)
        check_kept(before, whole)
        expected = list(changes(listed, done, before, whole.places, earlier_samples))
        seen.update(word for _, word in expected)
        lines = "\n".join(f"{name_and_owner(sample)}: {word}" for sample, word in expected)
        assert split(printed)[1].get("CHANGES") == ([lines] if lines else None)


def main():
    for seed in range(200):
        live_through(made_up.varied_lab, seed)
    for seed in range(12):
        live_through(made_up.large_lab, seed, count=100, days=[20, 60, 150][seed % 3],
                     change=made_up.with_limits_and_sweeps if seed % 2 else None)
    print(seen)
    assert all(seen[word] for word in MUST_COME_UP)


if __name__ == "__main__":
    main()
