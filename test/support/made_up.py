"""Makes up labs for the scripts. Each maker returns a lab and a list of files of samples."""
import random
from datetime import datetime, timedelta

from .files import WEEKDAYS, moment, stamp

START = datetime(2027, 1, 11, 9)


def make_fridge(rng, number):
    lines = [{"names": [f"D{i}"], "kind": "drive", "band_ghz": [1, rng.choice([8, 18])],
              "attenuation_db": rng.choice([40, 60])} for i in range(10)]
    lines += [{"names": [f"C{i}"], "kind": "dc", "max_current_ma": rng.choice([1, 20])}
              for i in range(24)]
    return {
        "name": f"F{number}", "open_time": "4h", "cool_time": f"{rng.randint(24, 60)}h",
        "warm_time": f"{rng.randint(12, 36)}h", "settle_time": f"{number % 3}h",
        "temperature_mk": [10, 1000], "field_mt": [-1000, 1000] if number % 2 == 0 else [0, 0],
        "mounts": [{"name": f"M{i}", "size_mm": [rng.choice([20, 40]), 60, 30]} for i in range(6)],
        "lines": lines,
    }


def make_sample(rng, number, days):
    ready = START + timedelta(hours=rng.randrange(days * 24))
    return {
        "name": f"s{number}", "size_mm": [rng.choice([15, 50]), rng.choice([15, 15, 35]), 10],
        "measuring_time": f"{rng.choice([4, 12, 24, 48, 120])}h",
        "ready": stamp(ready), "deadline": stamp(ready + timedelta(days=rng.randint(10, 40))),
        "temperature_mk": rng.choice([[0, 20], [0, 20], [0, 100], [80, 300]]),
        "field_mt": rng.choice([[0, 0], [0, 0], [0, 0], [-50, 50], [40, 500], [-900, -800]]),
        "measures_alone": rng.random() < 0.05,
        "instruments": rng.choice([[], ["vna"], ["awg"], ["awg", "vna"], ["awg", "awg"]]),
        "lines": [
            {"kind": "drive", "count": rng.randint(1, 3), "band_ghz": [4, rng.choice([6, 12])],
             "attenuation_db": [rng.choice([30, 30, 50]), 70]},
            {"kind": "dc", "count": rng.randint(1, 6), "current_ma": rng.choice([1, 1, 10])},
        ],
    }


def large_lab(seed, count, days, change=None):
    """Four well-equipped refrigerators, and `count` samples that arrive over `days` days.
    `change` is one of the functions below, which edit the lab and its samples."""
    rng = random.Random(seed)
    lab = {
        "start": stamp(START), "max_trapped": "96h",
        "working_hours": {"days": ["mon", "tue", "wed", "thu", "fri"],
                          "from": "09:00", "until": "17:00"},
        "instruments": [{"name": f"{kind}{i}", "kind": kind}
                        for kind in ["vna", "awg"] for i in range(3)],
        "fridges": [make_fridge(rng, number) for number in range(4)],
    }
    samples = [make_sample(rng, number, days) for number in range(count)]
    if change:
        change(lab, samples)
    return lab, [samples]


def with_one_deadline(_, samples):
    """All are ready at once and due on the same day, which leaves time for about five in six."""
    deadline = stamp(START + timedelta(hours=len(samples) * 8.6))
    for sample in samples:
        sample.update(ready=stamp(START), deadline=deadline)


def with_far_deadlines(_, samples):
    for sample in samples:
        sample["deadline"] = "9999-12-31"


def with_some_far_deadlines(lab, samples):
    with_far_deadlines(lab, samples[::10])


def with_more_time(_, samples):
    """Each deadline is up to a year later."""
    for at, sample in enumerate(samples):
        sample["deadline"] = stamp(moment(sample["deadline"]) + timedelta(days=at * 97 % 365))


def with_last_deadline(_, samples):
    """Each deadline is put off to the last of them."""
    last = max(sample["deadline"] for sample in samples)
    for sample in samples:
        sample["deadline"] = last


def with_three_more_months(_, samples):
    for sample in samples:
        sample["deadline"] = stamp(moment(sample["deadline"]) + timedelta(days=90))


def with_outage(names, until, due):
    """Returns a change that takes the named equipment away, and gives all samples one deadline."""
    def change(lab, samples):
        for each in lab["instruments"] + lab["fridges"]:
            if each["name"] in names:
                each["free_from"] = until
        for sample in samples:
            sample["deadline"] = due

    return change


def with_limits_and_sweeps(_, samples):
    """Every other sample allows no stronger field than its own, and every third sweeps."""
    for sample in samples[::2]:
        sample["max_field_mt"] = max(abs(end) for end in sample["field_mt"])
    for sample in samples[::3]:
        sample["sweeps"] = ["field"] if sample["field_mt"] != [0, 0] else []
        if sample["temperature_mk"][0] > 0:
            sample["sweeps"].append("temperature")


def with_many_mounts(lab, samples):
    """Each refrigerator has 60 mounts, and the samples come all at once and need little."""
    for fridge in lab["fridges"]:
        fridge["mounts"] = [{"name": f"M{at}", "size_mm": [40, 60, 30]} for at in range(60)]
    for sample in samples:
        sample.update(ready=stamp(START), instruments=[], lines=[])


def with_many_fridges(lab, samples):
    """There are 32 refrigerators and 60 instruments, and the samples come all at once."""
    for part, copies in [("fridges", 8), ("instruments", 10)]:
        lab[part] = [{**each, "name": f"{each['name']}.{at}"}
                     for each in lab[part] for at in range(copies)]
    for sample in samples:
        sample["ready"] = stamp(START)


def with_many_lines(lab, samples):
    """Each refrigerator has about a thousand lines, and a sample takes about 150."""
    for fridge in lab["fridges"]:
        for group in fridge["lines"]:
            group["names"] = [f"{group['names'][0]}.{at}" for at in range(30)]
    for sample in samples:
        for need in sample["lines"]:
            need["count"] *= 30


class Maker:
    """Makes the parts of a small lab, with every field and every way of writing one."""

    def __init__(self, seed):
        self.rng = random.Random(seed)
        self.start = self.one_of(START, datetime(2028, 2, 25), datetime(1969, 12, 24, 13, 7))

    def one_of(self, *choices):
        return self.rng.choice(choices)

    def maybe(self, chance, **fields):
        return {name: value for name, value in fields.items() if self.rng.random() < chance}

    def several(self, make, fewest, most):
        return [make(number) for number in range(self.rng.randint(fewest, most))]

    def tag(self, *words):
        return self.one_of(str.lower, str.upper, str.title)(self.one_of(*words))

    def features(self, most):
        return self.several(lambda _: self.tag("shield", "ir filter"), 1, most)

    def time(self, first_day, last_day):
        at = self.start + timedelta(minutes=self.rng.randint(first_day * 1440, last_day * 1440))
        return self.one_of(stamp(at), stamp(at), f"{at:%Y-%m-%d}", f"{at:%Y-%m-%d} 24:00")

    def length(self, fewest_hours, most_hours):
        hours, minutes = self.rng.randint(fewest_hours, most_hours), self.rng.randrange(60)
        return self.one_of(f"{hours}h", f"{hours}.5h", f"{hours * 60 + minutes}m",
                           f"{hours // 24}d {hours % 24}h {minutes}m")

    def working_hours(self):
        opens, closes = self.one_of(("09:00", "17:00"), ("07:45", "13:10"), ("00:00", "24:00"))
        return {"days": self.rng.sample(WEEKDAYS, self.rng.randint(2, 7)),
                "from": opens, "until": closes,
                **self.maybe(0.7, holidays=self.several(lambda _: self.time(0, 20)[:10], 1, 6))}

    def instrument(self, number):
        return {"name": f"Rack-{number}", "kind": self.tag("vna", "awg"),
                **self.maybe(0.4, free_from=self.time(-2, 8))}

    def mount(self, number):
        return {"name": f"M{number}",
                "size_mm": [self.one_of(20.5, 60), self.one_of(20.5, 40), self.one_of(10.25, 30)],
                **self.maybe(0.5, features=self.features(3))}

    def line_group(self, number):
        return {"names": self.several(lambda at: f"L{number}-{at}", 1, 4),
                "kind": self.tag(["drive", "dc"][number % 2]),
                **self.maybe(0.8, band_ghz=[self.one_of(0.1, 4), self.one_of(8.125, 18)],
                             attenuation_db=self.one_of(-20, 40.5, 60),
                             max_current_ma=self.one_of(0.25, 20), features=self.features(3))}

    def fridge(self, number):
        return {"name": f"Kühl-{number}", "open_time": self.length(1, 4),
                "cool_time": self.length(12, 48), "warm_time": self.length(6, 30),
                "settle_time": self.one_of("0m", self.length(0, 5), self.length(0, 5)),
                "temperature_mk": [self.one_of(7.5, 10, 20.001), self.one_of(80.25, 1000)],
                "mounts": self.several(self.mount, 2, 5),
                "lines": self.several(self.line_group, 3, 7),
                **self.maybe(0.7, field_mt=[self.one_of(-900, 0), self.one_of(40.5, 900)]),
                **self.maybe(0.5, free_from=self.time(-2, 6))}

    def need(self, _):
        return {"kind": self.tag("drive", "dc"),
                **self.maybe(0.5, count=self.one_of(1, 2, 2, 3),
                             port=self.one_of("XY", "gate", "gate 1", "dc", "Gate", "DC 1")),
                **self.maybe(0.15, band_ghz=[self.one_of(3.999, 4), self.one_of(8.125, 8.126)],
                             attenuation_db=self.one_of([-20, 40.5], [40.5, 60], [40.501, 70]),
                             current_ma=self.one_of(0, 0.25, 0.251), features=self.features(2))}

    def sample(self, name):
        ready = self.rng.randint(-2, 12)
        return {"name": name, "lines": self.several(self.need, 0, 3),
                "size_mm": [self.one_of(5, 20.5, 20.501), self.one_of(5, 20.5, 60),
                            self.one_of(5, 10.25, 10.251)],
                "temperature_mk": self.one_of([0, 20], [0, 100], [15.5, 50], [80.25, 300]),
                "measuring_time": self.length(1, self.one_of(12, 100)),
                "deadline": self.time(ready + 2, ready + 14),
                **self.maybe(0.7, owner=self.one_of("Amara", "Zoë van Dijk"),
                             ready=self.time(ready, ready + 1),
                             instruments=self.several(lambda _: self.tag("vna", "awg"), 1, 2)),
                **self.maybe(0.3, max_trapped=self.length(15, 120),
                             field_mt=self.one_of([-50, 50], [40.5, 500], [-900, -0.125])),
                **self.maybe(0.2, mount_features=self.features(2),
                             measures_alone=self.one_of(True, True, False))}

    def field_limit(self, sample):
        own = max(abs(end) for end in sample.get("field_mt", [0]))
        limit = self.one_of(0, 0.124, 0.125, 40.499, 40.5, 500)
        return self.maybe(0.3, max_field_mt=max(own, limit))

    def sweeps(self, sample):
        words = self.one_of([], ["temperature"], ["field"], ["field"], ["field", "temperature"])
        if "field_mt" in sample:
            return self.maybe(0.4, sweeps=words)
        return self.maybe(0.1, sweeps=[word for word in words if word != "field"])


def varied_lab(seed):
    """A small lab, whose samples often only just fit, or only just don't."""
    make = Maker(seed)
    lab = {"start": make.time(0, 0), "max_trapped": make.length(24, 100),
           "fridges": make.several(make.fridge, 1, 3),
           **make.maybe(0.9, instruments=make.several(make.instrument, 2, 5)),
           **make.maybe(0.7, working_hours=make.working_hours(), cooldown_cost=make.length(0, 300))}
    files = make.several(
        lambda file: make.several(lambda at: make.sample(f"chip-{file}.{at}"), 0, 8), 1, 3)
    for samples in files:
        for sample in samples:
            sample.update(**make.field_limit(sample), **make.sweeps(sample))
    return lab, files
