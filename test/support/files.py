"""Reads the input files as README.md and NOTES.md describe them, and fills in the defaults."""
import json
from datetime import datetime, timedelta
from decimal import Decimal
from types import SimpleNamespace

WEEKDAYS = ["mon", "tue", "wed", "thu", "fri", "sat", "sun"]


def stamp(at):
    return at.strftime("%Y-%m-%d %H:%M")


def moment(text, default_time="00:00"):
    date, _, time = text.partition(" ")
    return datetime.fromisoformat(date) + since_midnight(time or default_time)


def since_midnight(text):
    return timedelta(hours=int(text[:2]), minutes=int(text[3:]))


def length(text):
    units = {"d": 24 * 60, "h": 60, "m": 1}
    return timedelta(minutes=int(sum(Decimal(part[:-1]) * units[part[-1]] for part in text.split())))


def record(entry, **defaults):
    """Reads each of an entry's fields by its name, and adds those that it leaves out."""
    fields = defaults
    for name, value in entry.items():
        if name.endswith("_time") or name in ["max_trapped", "cooldown_cost"]:
            value = length(value)
        elif name in ["start", "free_from", "ready"]:
            value = moment(value)
        elif name == "deadline":
            value = moment(value, "23:59")
        elif name == "kind":
            value = value.lower()
        elif name.endswith("features"):
            value = [feature.lower() for feature in value]
        fields[name] = value
    return SimpleNamespace(**fields)


def by_name(records):
    return {each.name: each for each in records}


def load(path):
    with open(path, encoding="utf-8") as file:
        return json.load(file, parse_float=Decimal)


def read_fridge(entry, start):
    fridge = record(entry, free_from=start, field_mt=[0, 0])
    fridge.mounts = by_name(record(mount, features=[]) for mount in fridge.mounts)
    fridge.lines = by_name(
        record(group, name=name, band_ghz=None, attenuation_db=None, max_current_ma=None,
               features=[])
        for group in fridge.lines for name in group["names"])
    return fridge


def read_lab(path):
    lab = record(load(path), working_hours=None, instruments=[], cooldown_cost=timedelta(days=7))
    lab.fridges = by_name(read_fridge(entry, lab.start) for entry in lab.fridges)
    lab.instruments = by_name(record(entry, free_from=lab.start) for entry in lab.instruments)
    return lab


def read_sample(entry, lab):
    sample = record(entry, owner=None, mount_features=[], instruments=[], field_mt=[0, 0],
                    max_field_mt=None, sweeps=[], measures_alone=False, ready=lab.start,
                    max_trapped=lab.max_trapped)
    sample.measures_alone = sample.measures_alone or bool(sample.sweeps)
    sample.instruments = [kind.lower() for kind in sample.instruments]
    sample.lines = [record(need, count=1, port=None, band_ghz=None, attenuation_db=None,
                           current_ma=None, features=[]) for need in sample.lines]
    return sample


def read_samples(paths, lab):
    return by_name(read_sample(entry, lab) for path in paths for entry in load(path))


def within(value, ends):
    return ends[0] <= value <= ends[1]


def holds(mount, sample):
    size, room = sample.size_mm, mount.size_mm
    return (size[2] <= room[2] and all(a <= b for a, b in zip(sorted(size[:2]), sorted(room[:2])))
            and set(sample.mount_features) <= set(mount.features))


def meets(line, need):
    ratings = [
        (need.band_ghz, line.band_ghz, lambda ends, band: all(within(end, band) for end in ends)),
        (need.attenuation_db, line.attenuation_db, lambda ends, loss: within(loss, ends)),
        (need.current_ma, line.max_current_ma, lambda current, most: current <= most),
    ]
    return (line.kind == need.kind and set(need.features) <= set(line.features)
            and all(wanted is None or (rating is not None and is_enough(wanted, rating))
                    for wanted, rating, is_enough in ratings))


def can_open(lab, fridge, at):
    if at < max(lab.start, fridge.free_from):
        return False
    hours, midnight = lab.working_hours, at.replace(hour=0, minute=0)
    return not hours or (WEEKDAYS[at.weekday()] in hours["days"]
                         and f"{at:%Y-%m-%d}" not in hours.get("holidays", [])
                         and midnight + since_midnight(hours["from"]) <= at
                         and at + fridge.open_time <= midnight + since_midnight(hours["until"]))
