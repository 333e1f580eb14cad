#!/usr/bin/env python3
"""Plans made-up labs with the built program, and then follows the printed calendar and checklists
step by step, as a technician would, checking each step against the input files.

With the arguments SEED COUNT DAYS, it only writes lab.json and samples.json.
"""
import json
import os
import random
import re
import subprocess
import sys
from datetime import datetime, timedelta

START = datetime(2027, 1, 11, 9)
CROWDED_OUT = "no room was found"


def stamp(at):
    return at.strftime("%Y-%m-%d %H:%M")


def moment(text):
    return datetime.strptime(text, "%Y-%m-%d %H:%M")


def length(text):
    return timedelta(hours=int(text.removesuffix("h")))


def make_fridge(rng, number):
    lines = [{"names": [f"D{i}"], "kind": "drive", "band_ghz": [1, rng.choice([8, 18])],
              "attenuation_db": rng.choice([40, 60])} for i in range(10)]
    lines += [{"names": [f"C{i}"], "kind": "dc", "max_current_ma": rng.choice([1, 20])}
              for i in range(24)]
    return {
        "name": f"F{number}", "open_time": "4h", "cool_time": f"{rng.randint(24, 60)}h",
        "warm_time": f"{rng.randint(12, 36)}h", "settle_time": f"{number % 3}h",
        "temperature_mk": [10, 1000], "field_mt": [-1000, 1000] if number % 2 == 0 else [0, 0],
        "mounts": [{"name": f"M{i}", "size_mm": [rng.choice([20, 40]), 60, 30]} for i in range(6)],
        "lines": lines,
    }


def make_sample(rng, number, days):
    ready = START + timedelta(hours=rng.randrange(days * 24))
    return {
        "name": f"s{number}", "size_mm": [rng.choice([15, 50]), rng.choice([15, 15, 35]), 10],
        "measuring_time": f"{rng.choice([4, 12, 24, 48, 120])}h",
        "ready": stamp(ready), "deadline": stamp(ready + timedelta(days=rng.randint(10, 40))),
        "temperature_mk": rng.choice([[0, 20], [0, 20], [0, 100], [80, 300]]),
        "field_mt": rng.choice([[0, 0], [0, 0], [0, 0], [-50, 50], [40, 500], [-900, -800]]),
        "measures_alone": rng.random() < 0.05,
        "instruments": rng.choice([[], ["vna"], ["awg"], ["awg", "vna"], ["awg", "awg"]]),
        "lines": [
            {"kind": "drive", "count": rng.randint(1, 3), "band_ghz": [4, rng.choice([6, 12])],
             "attenuation_db": [rng.choice([30, 30, 50]), 70]},
            {"kind": "dc", "count": rng.randint(1, 6), "current_ma": rng.choice([1, 1, 10])},
        ],
    }


def write_input(seed, count, days):
    rng = random.Random(seed)
    lab = {
        "start": stamp(START), "max_trapped": "96h",
        "working_hours": {"days": ["mon", "tue", "wed", "thu", "fri"],
                          "from": "09:00", "until": "17:00"},
        "instruments": [{"name": f"{kind}{i}", "kind": kind}
                        for kind in ["vna", "awg"] for i in range(3)],
        "fridges": [make_fridge(rng, number) for number in range(4)],
    }
    samples = [make_sample(rng, number, days) for number in range(count)]
    for name, value in [("lab.json", lab), ("samples.json", samples)]:
        with open(name, "w") as file:
            json.dump(value, file)
    return lab, {sample["name"]: sample for sample in samples}


def within(value, ends):
    return ends[0] <= value <= ends[1]


class Fridge:
    """One refrigerator, as the steps so far have left it."""

    def __init__(self, entry, audit):
        self.entry, self.audit = entry, audit
        self.lines = {line["names"][0]: line for line in entry["lines"]}
        self.mounts = {mount["name"]: mount for mount in entry["mounts"]}
        self.mounted, self.wired, self.measuring = {}, {}, {}
        self.state, self.state_from = "warm", START
        self.conditions, self.steady_from = None, None

    def change_state(self, now, before, after, delay=None):
        assert self.state == before and self.state_from <= now
        self.state = after
        self.state_from = now + length(self.entry[delay]) if delay else now

    def follow_checklist(self, now, steps):
        self.change_state(now, "warm", "warm", "open_time")
        assert now.weekday() < 5 and now.hour >= 9
        assert self.state_from <= now.replace(hour=17, minute=0)
        staying = set(self.mounted.values())
        for step in steps:
            if found := re.match(r"  (?:Take out|Put in) (\S+)", step):
                name = found[1]
                sample = self.audit.samples[name]
            elif found := re.search(r"Disconnect (\S+)", step):
                assert self.wired.pop(found[1])[0] == name
            elif found := re.search(r"Remove from (\S+)", step):
                assert self.mounted.pop(found[1]) == name
                assert all(owner != name for owner, _ in self.wired.values())
                assert now - self.audit.finished[name] <= length(self.audit.lab["max_trapped"])
                staying.remove(name)
            elif found := re.search(r"Mount on (\S+)", step):
                assert found[1] not in self.mounted and moment(sample["ready"]) <= now
                size, room = sample["size_mm"], self.mounts[found[1]]["size_mm"]
                assert size[2] <= room[2]
                assert all(a <= b for a, b in zip(sorted(size[:2]), sorted(room[:2])))
                self.mounted[found[1]] = name
            elif found := re.search(r"Connect (\S+) to (\S+)", step):
                assert found[1] not in self.wired
                self.wired[found[1]] = (name, found[2])
        assert not staying

    def check_wiring(self, name, sample):
        assert name in self.mounted.values()
        for need in sample["lines"]:
            lines = [self.lines[line] for line, to in self.wired.items()
                     if to == (name, need["kind"])]
            assert len(lines) == need["count"]
            for line in lines:
                assert line["kind"] == need["kind"]
                if need["kind"] == "dc":
                    assert line["max_current_ma"] >= need["current_ma"]
                else:
                    assert all(within(end, line["band_ghz"]) for end in need["band_ghz"])
                    assert within(line["attenuation_db"], need["attenuation_db"])

    def go_to(self, now, temperature, field):
        assert self.state == "cold" and not self.measuring
        assert within(temperature, self.entry["temperature_mk"])
        assert within(field, self.entry["field_mt"])
        self.conditions = (temperature, field)
        self.steady_from = now + length(self.entry["settle_time"])

    def start(self, now, name, conditions, instruments):
        samples = self.audit.samples
        sample = samples[name]
        self.check_wiring(name, sample)
        assert self.state == "cold" and self.steady_from <= now and self.conditions == conditions
        assert within(conditions[0], sample["temperature_mk"])
        assert within(conditions[1], sample["field_mt"])
        assert [instrument[:3] for instrument in instruments] == sample["instruments"]
        for instrument in instruments:
            assert instrument not in self.audit.in_use
            self.audit.in_use.add(instrument)
        self.measuring[name] = (now, instruments)
        if len(self.measuring) > 1:
            assert not any(samples[other]["measures_alone"] for other in self.measuring)

    def finish(self, now, name):
        sample = self.audit.samples[name]
        began, instruments = self.measuring.pop(name)
        assert now - began == length(sample["measuring_time"])
        assert now <= moment(sample["deadline"]) and name not in self.audit.finished
        self.audit.in_use -= set(instruments)
        self.audit.finished[name] = now

    def follow_event(self, now, event):
        if found := re.match(r"Opening (\d+)", event):
            heading, *steps = self.audit.checklists.pop(0).splitlines()
            assert heading == f"Opening {found[1]}: {self.entry['name']}, {now:%a} {stamp(now)}"
            self.follow_checklist(now, steps)
        elif event == "Start cooling":
            self.change_state(now, "warm", "cooling", "cool_time")
        elif event == "Cold at 10 mK":
            self.change_state(now, "cooling", "cold")
            self.conditions, self.steady_from = (10, 0), now
        elif event in ["Start warming", "Go to 0 mT, then start warming"]:
            assert not self.measuring and (self.conditions[1] == 0 or event.startswith("Go"))
            self.change_state(now, "cold", "warm", "warm_time")
        elif found := re.fullmatch(r"Go to (\S+) mK and (\S+) mT", event):
            self.go_to(now, int(found[1]), int(found[2]))
        elif found := re.fullmatch(r"Start (\S+) at (\S+) mK and (\S+) mT(?:, on (.*))?", event):
            instruments = found[4].split(", ") if found[4] else []
            self.start(now, found[1], (int(found[2]), int(found[3])), instruments)
        else:
            self.finish(now, event.removeprefix("Finish "))


class Audit:
    def __init__(self, lab, samples):
        self.lab, self.samples = lab, samples
        self.in_use, self.finished, self.checklists = set(), {}, []

    def follow(self, printed):
        """Returns how many samples were left out."""
        top, calendar, checklists = re.split(r"\n(?:CALENDAR|CHECKLISTS)\n\n", printed)
        self.checklists = checklists.split("\n\n")
        fridges = {entry["name"]: Fridge(entry, self) for entry in self.lab["fridges"]}
        latest = START
        for day in calendar.split("\n\n"):
            date, *rows = day.splitlines()
            for row in rows:
                time, fridge, event = row.split(maxsplit=2)
                now = moment(f"{date[4:]} {time}")
                assert now >= latest
                latest = now
                fridges[fridge].follow_event(now, event)
        assert not self.checklists
        assert all(fridge.state == "warm" and not fridge.mounted for fridge in fridges.values())
        left_out = re.findall(r"^(\S+), due .*\n  \S", top, re.MULTILINE)
        assert sorted(left_out + list(self.finished)) == sorted(self.samples)
        return len(left_out)


def plan_and_audit(seed, count, days, effort):
    lab, samples = write_input(seed, count, days)
    command = [os.environ["PROGRAM"], f"--effort={effort}", "lab.json", "samples.json"]
    run = subprocess.run(command, capture_output=True, text=True, check=False)
    assert run.stderr == "", run.stderr
    left_out = Audit(lab, samples).follow(run.stdout)
    assert run.returncode == (1 if left_out else 0)
    print(f"seed {seed}: {run.stdout.splitlines()[0]}")
    return run.stdout


def main():
    if len(sys.argv) > 1:
        write_input(*map(int, sys.argv[1:]))
        return
    for seed in range(10):
        plan_and_audit(seed, count=40, days=20, effort=1)
    assert CROWDED_OUT in plan_and_audit(10, count=200, days=20, effort=1)
    assert CROWDED_OUT not in plan_and_audit(11, count=2000, days=3650, effort=1)


main()
