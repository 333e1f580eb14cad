#!/usr/bin/env python3
"""Plans made-up labs with the built program, and then follows the printed calendar and checklists
step by step, as a technician would, checking each step against the input files.

With the arguments SEED COUNT DAYS, it only writes a large lab's files.
"""
import itertools
import json
import os
import re
import subprocess
import sys
from decimal import Decimal

sys.dont_write_bytecode = True

import made_up
from files import can_open, holds, meets, moment, read_lab, read_samples, stamp, within

CROWDED_OUT = "no room was found"


def ports(sample):
    """Returns the need of each place on the sample where a line goes, by the place's name."""
    places = [(need.port or need.kind, need) for need in sample.lines for _ in range(need.count)]
    names = [name for name, _ in places]
    needs = {}
    for name, need in places:
        if names.count(name) > 1:
            numbered = (f"{name} {number}" for number in itertools.count(1))
            name = next(each for each in numbered if each not in names and each not in needs)
        needs[name] = need
    return needs


class Fridge:
    """One refrigerator, as the steps so far have left it."""

    def __init__(self, entry, audit):
        self.entry, self.audit = entry, audit
        self.mounted, self.wired, self.measuring = {}, {}, {}
        self.state, self.state_from = "warm", entry.free_from
        self.conditions, self.steady_from = None, None

    def change_state(self, now, before, after, delay=None):
        assert self.state == before and self.state_from <= now
        self.state = after
        self.state_from = now + delay if delay else now

    def follow_checklist(self, now, steps):
        self.change_state(now, "warm", "warm", self.entry.open_time)
        assert can_open(self.audit.lab, self.entry, now)
        staying = set(self.mounted.values())
        for step in steps:
            if found := re.match(r"  (?:Take out|Put in) (\S+)", step):
                name = found[1]
                sample = self.audit.samples[name]
            elif found := re.search(r"Disconnect (\S+) from (.+)", step):
                assert self.wired.pop(found[1]) == (name, found[2])
            elif found := re.search(r"Remove from (\S+)", step):
                assert self.mounted.pop(found[1]) == name
                assert all(owner != name for owner, _ in self.wired.values())
                assert now - self.audit.finished[name] <= sample.max_trapped
                staying.remove(name)
            elif found := re.search(r"Mount on (\S+)", step):
                assert found[1] not in self.mounted and sample.ready <= now
                assert holds(self.entry.mounts[found[1]], sample)
                self.mounted[found[1]] = name
            elif found := re.search(r"Connect (\S+) to (.+?)  ", step):
                assert found[1] not in self.wired and (name, found[2]) not in self.wired.values()
                self.wired[found[1]] = (name, found[2])
        assert not staying

    def check_wiring(self, name, sample):
        assert name in self.mounted.values()
        lines = {port: line for line, (owner, port) in self.wired.items() if owner == name}
        needs = ports(sample)
        assert lines.keys() == needs.keys()
        assert all(meets(self.entry.lines[lines[port]], need) for port, need in needs.items())

    def go_to(self, now, temperature, field):
        assert self.state == "cold" and not self.measuring
        assert within(temperature, self.entry.temperature_mk)
        assert within(field, self.entry.field_mt)
        self.conditions = (temperature, field)
        self.steady_from = now + self.entry.settle_time

    def start(self, now, name, conditions, instruments):
        samples = self.audit.samples
        sample = samples[name]
        self.check_wiring(name, sample)
        assert self.state == "cold" and self.steady_from <= now and self.conditions == conditions
        assert within(conditions[0], sample.temperature_mk)
        assert within(conditions[1], sample.field_mt)
        given = [self.audit.lab.instruments[instrument] for instrument in instruments]
        assert [instrument.kind for instrument in given] == sample.instruments
        for instrument in given:
            assert instrument.name not in self.audit.in_use and instrument.free_from <= now
            self.audit.in_use.add(instrument.name)
        self.measuring[name] = (now, instruments)
        if len(self.measuring) > 1:
            assert not any(samples[other].measures_alone for other in self.measuring)

    def finish(self, now, name):
        sample = self.audit.samples[name]
        began, instruments = self.measuring.pop(name)
        assert now - began == sample.measuring_time
        assert now <= sample.deadline and name not in self.audit.finished
        self.audit.in_use -= set(instruments)
        self.audit.finished[name] = now

    def follow_event(self, now, event):
        if found := re.match(r"Opening (\d+)", event):
            heading, *steps = self.audit.checklists.pop(0).splitlines()
            assert heading == f"Opening {found[1]}: {self.entry.name}, {now:%a} {stamp(now)}"
            self.follow_checklist(now, steps)
        elif event == "Start cooling":
            self.change_state(now, "warm", "cooling", self.entry.cool_time)
        elif found := re.fullmatch(r"Cold at (\S+) mK", event):
            assert Decimal(found[1]) == self.entry.temperature_mk[0]
            self.change_state(now, "cooling", "cold")
            self.conditions, self.steady_from = (Decimal(found[1]), 0), now
        elif event in ["Start warming", "Go to 0 mT, then start warming"]:
            assert not self.measuring and (self.conditions[1] == 0 or event.startswith("Go"))
            self.change_state(now, "cold", "warm", self.entry.warm_time)
        elif found := re.fullmatch(r"Go to (\S+) mK and (\S+) mT", event):
            self.go_to(now, Decimal(found[1]), Decimal(found[2]))
        elif found := re.fullmatch(r"Start (\S+) at (\S+) mK and (\S+) mT(?:, on (.*))?", event):
            instruments = found[4].split(", ") if found[4] else []
            self.start(now, found[1], (Decimal(found[2]), Decimal(found[3])), instruments)
        else:
            self.finish(now, event.removeprefix("Finish "))


class Audit:
    def __init__(self, lab, samples):
        self.lab, self.samples = lab, samples
        self.in_use, self.finished, self.checklists = set(), {}, []

    def follow(self, printed):
        """Returns how many samples were left out."""
        _, *parts = re.split(r"\n\n([A-Z ]+)\n\n", printed.removesuffix("\n"))
        sections = {title: text.split("\n\n") for title, text in zip(parts[::2], parts[1::2])}
        self.checklists = sections.get("CHECKLISTS", [])
        fridges = {name: Fridge(entry, self) for name, entry in self.lab.fridges.items()}
        latest = self.lab.start
        for day in sections.get("CALENDAR", []):
            date, *rows = day.splitlines()
            for row in rows:
                time, fridge, event = row.split(maxsplit=2)
                now = moment(f"{date[4:]} {time}")
                assert now >= latest
                latest = now
                fridges[fridge].follow_event(now, event)
        assert not self.checklists
        assert all(fridge.state == "warm" and not fridge.mounted for fridge in fridges.values())
        left_out = [re.match(r"([^ ,]+).*, due .*\n  \S", text)[1]
                    for text in sections.get("LEFT OUT", [])]
        assert sorted(left_out + list(self.finished)) == sorted(self.samples)
        return len(left_out)


def write_input(lab, sample_files):
    """Returns the files' names, with the lab's first."""
    contents = {"lab.json": lab}
    contents.update({f"samples{at + 1}.json": each for at, each in enumerate(sample_files)})
    for name, value in contents.items():
        with open(name, "w", encoding="utf-8") as file:
            json.dump(value, file, ensure_ascii=False)
    return list(contents)


def plan_and_audit(maker, seed, **size):
    print(f"{maker.__name__}, seed {seed}", flush=True)
    paths = write_input(*maker(seed, **size))
    command = [os.environ["PROGRAM"], "--effort=1", *paths]
    run = subprocess.run(command, capture_output=True, encoding="utf-8", check=False)
    assert run.stderr == "", run.stderr
    lab = read_lab(paths[0])
    left_out = Audit(lab, read_samples(paths[1:], lab)).follow(run.stdout)
    assert run.returncode == (1 if left_out else 0)
    return run.stdout


def main():
    if len(sys.argv) > 1:
        write_input(*made_up.large_lab(*map(int, sys.argv[1:])))
        return
    for seed in range(300):
        plan_and_audit(made_up.varied_lab, seed)
    for seed in range(10):
        plan_and_audit(made_up.large_lab, seed, count=40, days=20)
    assert CROWDED_OUT in plan_and_audit(made_up.large_lab, 10, count=200, days=20)
    assert CROWDED_OUT not in plan_and_audit(made_up.large_lab, 11, count=2000, days=3650)


if __name__ == "__main__":
    main()
