"""Follows a printed calendar and its checklists step by step, as a technician would, and checks each
step against the input files."""
import itertools
import re
from datetime import datetime, timedelta
from decimal import Decimal
from types import SimpleNamespace

from .files import can_open, holds, meets, moment, read_lab, read_samples, within
from .left_out import idle_room, true_reasons
from .wording import counted, how_long, name_and_owner, ratings, when


def ports(sample):
    """Returns the need of each place on the sample where a line goes, by the place's name."""
    places = [(need.port or need.kind, need) for need in sample.lines for _ in range(need.count)]
    asked = [name.lower() for name, _ in places]
    needs = {}
    for name, need in places:
        if asked.count(name.lower()) > 1:
            taken = asked + [each.lower() for each in needs]
            numbered = (f"{name} {number}" for number in itertools.count(1))
            name = next(each for each in numbered if each.lower() not in taken)
        needs[name] = need
    return needs


def split(printed):
    """Returns the headline, and each section's paragraphs by its title."""
    headline, *parts = re.split(r"\n\n([A-Z ]+)\n\n", printed.removesuffix("\n"))
    return headline, {title: text.split("\n\n") for title, text in zip(parts[::2], parts[1::2])}


class Fridge:
    """One refrigerator, as the steps so far have left it."""

    def __init__(self, entry, audit):
        self.entry, self.audit = entry, audit
        self.mounted, self.wired, self.measuring = {}, {}, {}
        self.state, self.state_from = "warm", audit.lab.start  # can_open checks free_from.
        self.conditions, self.steady_from = None, None
        self.cooldown = None

    def change_state(self, now, before, after, delay=None):
        assert self.state == before and self.state_from <= now
        self.state = after
        self.state_from = now + delay if delay else now

    def take_out(self, now, sample, steps):
        *unplugging, removal = steps
        for step in unplugging:
            line, port = re.fullmatch(r"Disconnect (\S+) from (.+)", step).groups()
            assert self.wired.pop(line) == (sample.name, port)
        assert self.mounted.pop(re.fullmatch(r"Remove from (\S+)", removal)[1]) == sample.name
        assert all(owner != sample.name for owner, _ in self.wired.values())
        assert now - self.audit.finished[sample.name] <= sample.max_trapped

    def put_in(self, now, sample, steps):
        mount = re.fullmatch(r"Mount on (\S+)", steps[0])[1]
        assert mount not in self.mounted and sample.ready <= now
        assert holds(self.entry.mounts[mount], sample)
        self.mounted[mount] = sample.name
        for step in steps[1:]:
            line, port, rated = re.fullmatch(r"Connect (\S+) to (.+?)  +\((.+)\)", step).groups()
            assert line not in self.wired and (sample.name, port) not in self.wired.values()
            assert rated == ratings(self.entry.lines[line])
            self.wired[line] = (sample.name, port)

    def follow_jobs(self, now, jobs, verb, follow):
        """Follows the jobs at the front that have this verb, and returns their samples' names."""
        names = []
        while jobs and jobs[0].startswith(verb):
            title, *steps = jobs.pop(0).split("\n    [ ] ")
            sample = self.audit.samples[title.split()[2]]
            assert title == f"{verb} {name_and_owner(sample)}"
            follow(now, sample, steps)
            names.append(sample.name)
        return names

    def follow_opening(self, now, event):
        number, checklist = self.audit.checklists.pop(0)
        heading, opening, *jobs, closing = re.split(r"\n  (?! )", checklist)
        name = self.entry.name
        assert heading == f"Opening {number}: {name}, {when(now)}"
        assert opening == f"[ ] Check that {name} is warm, and open it"
        assert can_open(self.audit.lab, self.entry, now)
        self.change_state(now, "warm", "warm", self.entry.open_time)

        leaving = self.follow_jobs(now, jobs, "Take out", self.take_out)
        assert not self.mounted
        entering = self.follow_jobs(now, jobs, "Put in", self.put_in)
        assert not jobs
        done = [f"{verb} {', '.join(names)}"
                for verb, names in [("take out", leaving), ("put in", entering)] if names]
        assert done and event == f"Opening {number}: {'; '.join(done)}"
        then = f"start cooling at {when(self.state_from)}" if entering else "leave it warm"
        assert closing == f"[ ] Close {name}, and {then}"

        if leaving:
            self.cooldown.unloaded_at = now
        if entering:
            self.cooldown = SimpleNamespace(fridge=name, loaded_at=now, samples=entering)
            self.audit.cooldowns.append(self.cooldown)

    def check_wiring(self, name, sample):
        assert name in self.mounted.values()
        lines = {port: line for line, (owner, port) in self.wired.items() if owner == name}
        needs = ports(sample)
        assert lines.keys() == needs.keys()
        assert all(meets(self.entry.lines[lines[port]], need) for port, need in needs.items())

    def check_reach(self, temperature, field):
        """The refrigerator can get there, and that harms no sample that's inside."""
        assert within(temperature, self.entry.temperature_mk)
        assert within(field, self.entry.field_mt)
        for name in self.mounted.values():
            limit = self.audit.samples[name].max_field_mt
            assert limit is None or abs(field) <= limit, f"{name} sits through {field} mT"

    def go_to(self, now, temperature, field):
        assert self.state == "cold" and not self.measuring
        self.check_reach(temperature, field)
        self.conditions = (temperature, field)
        self.steady_from = now + self.entry.settle_time

    def start(self, now, name, temperatures, fields, instruments):
        """`temperatures` and `fields` each have one value, or the two ends of a sweep."""
        samples = self.audit.samples
        sample = samples[name]
        self.check_wiring(name, sample)
        for sweep, printed, wanted in [("temperature", temperatures, sample.temperature_mk),
                                       ("field", fields, sample.field_mt)]:
            assert printed == (wanted if sweep in sample.sweeps else printed[:1]), (name, sweep)
        self.check_reach(temperatures[-1], fields[-1])
        conditions = (temperatures[0], fields[0])
        assert self.state == "cold" and self.steady_from <= now and self.conditions == conditions
        assert within(conditions[0], sample.temperature_mk)
        assert within(conditions[1], sample.field_mt)
        given = [self.audit.lab.instruments[instrument] for instrument in instruments]
        assert [instrument.kind for instrument in given] == sample.instruments
        for instrument in given:
            assert instrument.name not in self.audit.in_use and instrument.free_from <= now
            self.audit.in_use.add(instrument.name)
        self.measuring[name] = (now, instruments)
        self.audit.places[name] = SimpleNamespace(
            cooldown=self.cooldown, start=now, end=now + sample.measuring_time,
            conditions=conditions, instruments=instruments,
            mounts={mount for mount, owner in self.mounted.items() if owner == name},
            lines={line: port for line, (owner, port) in self.wired.items() if owner == name})
        if len(self.measuring) > 1:
            assert not any(samples[other].measures_alone for other in self.measuring)

    def finish(self, now, name):
        sample = self.audit.samples[name]
        began, instruments = self.measuring.pop(name)
        assert now - began == sample.measuring_time
        assert now <= sample.deadline and name not in self.audit.finished
        self.audit.in_use -= set(instruments)
        self.audit.bookings += [(instrument, began, now) for instrument in instruments]
        self.audit.finished[name] = now
        if sample.measures_alone:  # A sweep may have left the refrigerator anywhere.
            self.conditions = (None, 0 if self.entry.field_mt == [0, 0] else None)

    def follow_event(self, now, event):
        if event.startswith("Opening"):
            self.follow_opening(now, event)
        elif event == "Start cooling":
            assert self.mounted and now == self.state_from
            self.change_state(now, "warm", "cooling", self.entry.cool_time)
        elif found := re.fullmatch(r"Cold at (\S+) mK", event):
            assert Decimal(found[1]) == self.entry.temperature_mk[0]
            self.change_state(now, "cooling", "cold")
            self.conditions, self.steady_from = (Decimal(found[1]), 0), now
        elif event in ["Start warming", "Go to 0 mT, then start warming"]:
            assert not self.measuring and (self.conditions[1] == 0 or event.startswith("Go"))
            self.change_state(now, "cold", "warm", self.entry.warm_time)
        elif found := re.fullmatch(r"Go to (\S+) mK and (\S+) mT", event):
            self.go_to(now, Decimal(found[1]), Decimal(found[2]))
        elif found := re.fullmatch(r"Start (\S+) at (.+) mK and (.+) mT(?:, on (.*))?", event):
            instruments = found[4].split(", ") if found[4] else []
            temperatures, fields = ([Decimal(end) for end in text.split(" to ")]
                                    for text in found.group(2, 3))
            self.start(now, found[1], temperatures, fields, instruments)
        else:
            self.finish(now, re.fullmatch(r"Finish (\S+)", event)[1])


class Audit:
    def __init__(self, lab, samples):
        self.lab, self.samples = lab, samples
        self.in_use, self.finished, self.checklists = set(), {}, []
        self.cooldowns, self.bookings, self.cost = [], [], timedelta()
        self.fridges = {name: Fridge(entry, self) for name, entry in lab.fridges.items()}
        self.places = {}

        # After --keep, these are the cooldowns that are done, and the samples that mustn't move.
        self.past, self.kept = [], []

    def follow_calendar(self, sections, until=datetime.max):
        self.checklists = list(enumerate(sections.get("CHECKLISTS", []), start=1))
        fridges = self.fridges
        latest = self.lab.start
        for day in sections.get("CALENDAR", []):
            date, *rows = day.splitlines()
            for row in rows:
                time, fridge, event = row.split(maxsplit=2)
                now = moment(f"{date[4:]} {time}")
                assert now >= latest and when(now) == f"{date} {time}"
                if now >= until:
                    return
                latest = now
                fridges[fridge].follow_event(now, event)
        assert not self.checklists
        assert all(fridge.state == "warm" and not fridge.mounted for fridge in fridges.values())

    def check_summary(self, text, cooldown):
        out = cooldown.unloaded_at
        note = ", under way" if cooldown.loaded_at < self.lab.start else ""
        rows = [[f"{cooldown.fridge}, {when(cooldown.loaded_at)} to {when(out)}{note}"],
                ["Sample", "Finishes", "Deadline", "Trapped"]]
        for name in cooldown.samples:
            sample, end = self.samples[name], self.finished[name]
            rows.append([name_and_owner(sample), when(end), when(sample.deadline),
                         f"{how_long(out - end)} (limit {how_long(sample.max_trapped)})"])
        assert [re.split("  +", row.strip()) for row in text.splitlines()] == rows, text

    def check_refusal(self, text):
        """Returns the name of the sample that was left out."""
        heading, *reasons = text.split("\n  ")
        sample = self.samples[re.match("[^ ,]+", heading)[0]]
        assert heading == f"{name_and_owner(sample)}, due {when(sample.deadline)}"
        assert reasons and reasons == true_reasons(self.lab, sample), text
        room = idle_room(self.lab, sample, self.past + self.cooldowns, self.bookings)
        assert not room, room
        return sample.name

    def check_wait(self, sample, cooldown):
        """Adds up the sample's cost, which a cooldown of its own in idle time mustn't lower."""
        def cost(end, out):
            return (out - sample.ready) + (out - end)

        price = self.lab.cooldown_cost
        paid = cost(self.finished[sample.name], cooldown.unloaded_at)
        self.cost += paid
        if len(cooldown.samples) == 1:
            paid += price
        if paid > price and sample.name not in self.kept:
            for fridge, end, out in idle_room(self.lab, sample, self.past + self.cooldowns,
                                              self.bookings, before=cooldown.unloaded_at):
                saving = paid - price - cost(end, out)
                assert saving <= timedelta(), f"{sample.name} would save {saving} in {fridge}"

    def follow(self, printed):
        headline, sections = split(printed)
        self.follow_calendar(sections)
        assert headline == (f"Planned {len(self.finished):,} "
                            f"of {counted(len(self.samples), 'sample')}, "
                            f"in {counted(len(self.cooldowns), 'cooldown')}.")
        for text, cooldown in zip(sections.get("COOLDOWNS", []), self.cooldowns, strict=True):
            self.check_summary(text, cooldown)
            self.cost += self.lab.cooldown_cost
            for name in cooldown.samples:
                self.check_wait(self.samples[name], cooldown)
        left_out = [self.check_refusal(text) for text in sections.get("LEFT OUT", [])]
        assert sorted(left_out + list(self.finished)) == sorted(self.samples)


def follow(printed, paths, kept=()):
    """Follows a plan in a lab that starts out empty, and returns the audit."""
    lab = read_lab(paths[0])
    audit = Audit(lab, read_samples(paths[1:], lab))
    audit.kept = kept
    audit.follow(printed)
    return audit
