#!/usr/bin/env python3
"""Releases samples in made-up labs, first with the files unchanged, and then week by week amid all
that weekly.py changes. Each plan is followed as in audit.py.
"""
import random
import sys
from collections import Counter
from pathlib import Path

sys.dont_write_bytecode = True

from support import made_up
from support.program import print_plan, release_options, write_input
from support.promises import changes, check_changes, check_kept
from support.technician import follow, split
from support.weeks import live_through

# If the made-up labs stopped reaching one of these, a part of the test would check nothing.
MUST_COME_UP = ["moved by a release", "dropped by a release", "released", "under way", "guest"]


def without_changes(printed):
    headline, sections = split(printed)
    return headline, {title: text for title, text in sections.items() if title != "CHANGES"}


def release_from_unchanged_files(seen, maker, seed, **size):
    print(f"unchanged {maker.__name__}, seed {seed}", flush=True)
    rng = random.Random(seed)
    lab_entry, files = maker(seed, **size)

    # Half were promised places before the rest came, so a release has something to improve on.
    early = sum(files, [])[::2]
    print_plan(write_input(lab_entry, [early]), "--effort=1", "--save=plan")
    paths = write_input(lab_entry, files)
    first = follow(print_plan(paths, "--effort=1", "--keep=plan", "--save=plan"), paths,
                   kept=[entry["name"] for entry in early])
    names, file = list(first.samples), Path("plan").read_bytes()
    released = rng.sample(names, min(len(names), rng.choice([1, 1, 2, 5, len(names)])))
    printed = print_plan(paths, "--effort=1", "--keep=plan", *release_options(released))
    assert Path("plan").read_bytes() == file

    # Rule 10: everyone else keeps their place.
    second = follow(printed, paths, kept=[name for name in first.places if name not in released])
    check_kept(first.places, second, seen)
    expected = list(changes(first.samples, set(), first.places, second.places, {}))
    seen.update(f"{word} by a release" for sample, word in expected if sample.name in released)
    check_changes(printed, expected)

    # They're planned just as newcomers would be, if they had been deleted and put back.
    others = [entry for entry in sum(files, []) if entry["name"] in second.kept]
    print_plan(write_input(lab_entry, [others]), "--effort=1", "--keep=plan", "--save=plan")
    put_back = print_plan(write_input(lab_entry, files), "--effort=1", "--keep=plan")
    assert without_changes(put_back) == without_changes(printed)


def main():
    seen = Counter()
    for seed in range(150):
        release_from_unchanged_files(seen, made_up.varied_lab, seed)
    for seed in range(12):
        release_from_unchanged_files(seen, made_up.large_lab, seed, count=60,
                                     days=[15, 40, 90][seed % 3],
                                     change=made_up.with_limits_and_sweeps if seed % 2 else None)
    for seed in range(200, 280):
        live_through(seen, made_up.varied_lab, seed, release_share=0.3)
    for seed in range(12, 16):
        live_through(seen, made_up.large_lab, seed, release_share=0.1, count=100, days=60,
                     change=made_up.with_limits_and_sweeps if seed % 2 else None)
    print(seen)
    assert all(seen[word] for word in MUST_COME_UP)


if __name__ == "__main__":
    main()
