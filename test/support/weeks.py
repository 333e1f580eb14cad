"""Takes a made-up lab through the weekly routine. `Entries` changes the files, `History` judges each
plan, and `live_through` runs the program between the two."""
import random
from copy import deepcopy
from datetime import timedelta
from pathlib import Path

from .files import read_lab, read_samples, record, stamp
from .program import launch, print_plan, release_options, write_input
from .promises import changes, check_changes, check_kept, keepers, times
from .technician import Audit, split

WEEKS = 4


def edit_sample(rng, sample, start):
    sample.update(rng.choice([
        {"owner": "Noor"}, {"measures_alone": True}, {"measuring_time": "7h"},
        {"max_field_mt": max(abs(end) for end in sample.get("field_mt", [0]))},
        {"max_trapped": "40h"}, {"size_mm": [30, 35, 10]}, {"instruments": ["vna"]},
        {"lines": sample["lines"] + [{"kind": "drive", "count": rng.randint(1, 5), "port": "new"}]},
        {"temperature_mk": [15, 90], "sweeps": []},
        {rng.choice(["ready", "deadline"]): stamp(start + timedelta(days=rng.randint(0, 9)))},
    ]))


def edit_lab(rng, lab, start, inside):
    """Takes something away, unless the samples that are inside need it."""
    fridge = rng.choice(lab["fridges"])
    there = [place for place in inside if place.cooldown.fridge == fridge["name"]]
    soon = start + timedelta(days=rng.randint(0, 5))
    kind = rng.randrange(10)
    if kind == 0:
        for group in fridge["lines"]:
            group["names"] = [name for name in group["names"] if rng.random() < 0.7
                              or any(name in place.lines for place in there)]
    elif kind == 1:
        fridge["mounts"] = [mount for mount in fridge["mounts"] if rng.random() < 0.6
                            or any(mount["name"] in place.mounts for place in there)]
    elif kind == 2 and not there:
        fridge["free_from"] = stamp(soon)
    elif kind == 3 and not there and len(lab["fridges"]) > 1:
        lab["fridges"].remove(fridge)
    elif kind == 4:
        lab["instruments"] = [each for each in lab.get("instruments", []) if rng.random() < 0.8
                              or any(each["name"] in place.instruments for place in inside)]
    elif (kind == 5 and "working_hours" in lab
          and all(place.cooldown.unloaded_at.date() != soon.date() for place in inside)):
        lab["working_hours"].setdefault("holidays", []).append(f"{soon:%Y-%m-%d}")
    for names in [lab["fridges"], lab.get("instruments", []), fridge["mounts"], fridge["lines"],
                  *(group["names"] for group in fridge["lines"])]:
        rng.shuffle(names)


class Entries:
    """The lab's file and the samples' entries. Half of the samples come in the later weeks."""

    def __init__(self, rng, lab, sample_files):
        everyone = sum(sample_files, [])
        self.rng, self.lab = rng, lab
        self.samples, self.to_come = everyone[::2], everyone[1::2]

    def change(self, week, start, inside, measured, seen):
        """Makes a week's changes, and returns the names of the edited samples. `inside` has the
        places that are under way, and `measured` the entries of the done samples."""
        rng = self.rng
        self.lab["start"] = stamp(start)
        edit_lab(rng, self.lab, start, inside.values())
        samples = [each for each in self.samples if each["name"] in inside or rng.random() < 0.9]
        for name in sorted(measured.keys() - {each["name"] for each in samples}):
            if rng.random() < 0.4:
                seen["put back"] += 1
                samples.append(deepcopy(measured[name]))
        unedited = deepcopy(samples)
        for entry in samples:
            if entry["name"] not in inside and rng.random() < 0.3:
                edit_sample(rng, entry, start)
        self.samples = samples + self.to_come[week::WEEKS]
        rng.shuffle(self.samples)
        return {entry["name"] for entry in samples if entry not in unedited}


def hand_over(audit, lab, samples, places):
    """Gives today's files to a technician who has followed the last plan until their start."""
    audit.lab, audit.samples = lab, samples
    audit.past += [each for each in audit.cooldowns if hasattr(each, "unloaded_at")]
    audit.cooldowns = sorted((fridge.cooldown for fridge in audit.fridges.values() if fridge.mounted),
                             key=lambda each: (each.loaded_at, list(lab.fridges).index(each.fridge)))
    for cooldown in audit.cooldowns:
        cooldown.samples.sort(key=lambda name: (places[name].start, list(samples).index(name)))
    audit.finished = {name: end for name, end in audit.finished.items() if name in samples}
    for name, entry in lab.fridges.items():
        audit.fridges[name].entry = entry
    for sample in samples.values():
        sample.ready = max(sample.ready, lab.start)


class History:
    """What has come of following the plans. `so_far` has followed them until the latest one's start,
    and `whole` to its end."""

    def __init__(self, printed, paths):
        lab = read_lab(paths[0])
        self.so_far = Audit(lab, read_samples(paths[1:], lab))
        self.follow(printed)

        # By name: the done samples' entries, the others' places, and those that are under way.
        self.measured, self.places, self.inside = {}, {}, {}

    def follow(self, printed):
        self.printed, self.whole = printed, deepcopy(self.so_far)
        self.whole.follow(printed)

    def advance(self, start, entries):
        """Follows the latest plan, which was made from `entries`, until the next one's start."""
        self.so_far.follow_calendar(split(self.printed)[1], until=start)
        for entry in entries:
            place = self.whole.places.get(entry["name"])
            if place and place.cooldown.unloaded_at < start:
                self.measured.setdefault(entry["name"], deepcopy(entry))
        self.places = {name: place for name, place in self.whole.places.items()
                       if name not in self.measured}
        self.inside = {name: place for name, place in self.places.items()
                       if place.cooldown.loaded_at < start}

    def check_next_plan(self, printed, paths, edited, released, seen):
        lab = read_lab(paths[0])
        listed, earlier_samples = read_samples(paths[1:], lab), self.whole.samples
        samples = {name: listed[name] for name in listed if name not in self.measured}
        hand_over(self.so_far, lab, samples, self.places)
        seen["under way"] += len(self.so_far.cooldowns)
        remaining = {name: place for name, place in self.places.items() if name not in released}
        self.so_far.kept = keepers(lab, samples, remaining, edited)
        self.follow(printed)
        check_kept(self.places, self.whole, seen)
        expected = list(changes(listed, self.measured, self.places, self.whole.places,
                                earlier_samples))
        seen.update(word for _, word in expected)
        check_changes(printed, expected)


def choose_start(rng, audit):
    """The new start is often at an opening or a turn's start or end, or a minute after it."""
    last = audit.lab.start
    moments = [at for place in audit.places.values() for at in times(place)[1:]
               if last <= at < last + timedelta(days=5)]
    return rng.choice(moments + [last]) + timedelta(minutes=rng.choice([0, 1, 600]))


def choose_releases(rng, entries, history, share):
    names = [entry["name"] for entry in entries.samples]
    return [name for name in names if name not in history.measured and name not in history.inside
            and share and rng.random() < share]


def save_first_plan(entries):
    """Keeping it at once has to change nothing, unless that finds room for more samples."""
    paths = write_input(entries.lab, [entries.samples])
    printed = print_plan(paths, "--effort=1", "--save=plan")
    again = print_plan(paths, "--effort=1", "--keep=plan")
    assert again == printed or all(line.endswith(": new")
                                   for line in split(again)[1]["CHANGES"][0].splitlines())
    return History(printed, paths)


def meaning(entry):
    return record({**entry, "instruments": [kind.lower() for kind in entry.get("instruments", [])]})


def turn_away_impostors(entries, measured, seen):
    """Each entry that differs from the measured one of its name has to be refused, and is undone."""
    for at, entry in enumerate(entries.samples):
        name = entry["name"]
        if name in measured and meaning(entry) != meaning(measured[name]):
            seen["impostor"] += 1
            file = Path("plan").read_bytes()
            outcome = launch(write_input(entries.lab, [entries.samples]),
                             "--effort=1", "--keep=plan", "--save=plan")
            assert (outcome.returncode, outcome.stdout) == (2, ""), f"{name} is passed off as done"
            assert outcome.stderr.startswith(f"cooldowns: {name} is done, but"), outcome.stderr
            assert Path("plan").read_bytes() == file
            entries.samples[at] = deepcopy(measured[name])


def live_through(seen, maker, seed, release_share=0, **size):
    """Each week, about `release_share` of the samples that could be released are. `seen` is a
    Counter of the things that came up."""
    print(f"{maker.__name__}, seed {seed}", flush=True)
    rng = random.Random(seed)
    entries = Entries(rng, *maker(seed, **size))
    history = save_first_plan(entries)
    for week in range(WEEKS):
        start = choose_start(rng, history.whole)
        history.advance(start, entries.samples)

        edited = entries.change(week, start, history.inside, history.measured, seen)
        turn_away_impostors(entries, history.measured, seen)
        released = choose_releases(rng, entries, history, release_share)
        seen["released"] += sum(name in history.places for name in released)

        paths = write_input(entries.lab, [entries.samples[:3], entries.samples[3:]])
        printed = print_plan(paths, "--effort=1", "--keep=plan", "--save=plan",
                             *release_options(released))
        history.check_next_plan(printed, paths, edited, released, seen)
