"""Makes up labs for audit.py. Each maker returns a lab and a list of files of samples."""
import random
from datetime import datetime, timedelta

from files import WEEKDAYS, stamp

START = datetime(2027, 1, 11, 9)


def make_fridge(rng, number):
    lines = [{"names": [f"D{i}"], "kind": "drive", "band_ghz": [1, rng.choice([8, 18])],
              "attenuation_db": rng.choice([40, 60])} for i in range(10)]
    lines += [{"names": [f"C{i}"], "kind": "dc", "max_current_ma": rng.choice([1, 20])}
              for i in range(24)]
    return {
        "name": f"F{number}", "open_time": "4h", "cool_time": f"{rng.randint(24, 60)}h",
        "warm_time": f"{rng.randint(12, 36)}h", "settle_time": f"{number % 3}h",
        "temperature_mk": [10, 1000], "field_mt": [-1000, 1000] if number % 2 == 0 else [0, 0],
        "mounts": [{"name": f"M{i}", "size_mm": [rng.choice([20, 40]), 60, 30]} for i in range(6)],
        "lines": lines,
    }


def make_sample(rng, number, days):
    ready = START + timedelta(hours=rng.randrange(days * 24))
    return {
        "name": f"s{number}", "size_mm": [rng.choice([15, 50]), rng.choice([15, 15, 35]), 10],
        "measuring_time": f"{rng.choice([4, 12, 24, 48, 120])}h",
        "ready": stamp(ready), "deadline": stamp(ready + timedelta(days=rng.randint(10, 40))),
        "temperature_mk": rng.choice([[0, 20], [0, 20], [0, 100], [80, 300]]),
        "field_mt": rng.choice([[0, 0], [0, 0], [0, 0], [-50, 50], [40, 500], [-900, -800]]),
        "measures_alone": rng.random() < 0.05,
        "instruments": rng.choice([[], ["vna"], ["awg"], ["awg", "vna"], ["awg", "awg"]]),
        "lines": [
            {"kind": "drive", "count": rng.randint(1, 3), "band_ghz": [4, rng.choice([6, 12])],
             "attenuation_db": [rng.choice([30, 30, 50]), 70]},
            {"kind": "dc", "count": rng.randint(1, 6), "current_ma": rng.choice([1, 1, 10])},
        ],
    }


def large_lab(seed, count, days):
    """Four well-equipped refrigerators, and `count` samples that arrive over `days` days."""
    rng = random.Random(seed)
    lab = {
        "start": stamp(START), "max_trapped": "96h",
        "working_hours": {"days": ["mon", "tue", "wed", "thu", "fri"],
                          "from": "09:00", "until": "17:00"},
        "instruments": [{"name": f"{kind}{i}", "kind": kind}
                        for kind in ["vna", "awg"] for i in range(3)],
        "fridges": [make_fridge(rng, number) for number in range(4)],
    }
    return lab, [[make_sample(rng, number, days) for number in range(count)]]
