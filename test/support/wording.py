"""How the printed plan should word things."""
from datetime import timedelta
from decimal import Decimal

from .files import stamp


def when(at):
    return f"{at:%a} {stamp(at)}"


def how_long(length):
    hours, minutes = divmod(length // timedelta(minutes=1), 60)
    parts = [(hours // 24, "d"), (hours % 24, "h"), (minutes, "m")]
    return " ".join(f"{count}{unit}" for count, unit in parts if count) or "0m"


def counted(count, noun):
    return f"{count:,} {noun}{'' if count == 1 else 's'}"


def amount(value, unit):
    """Words a number or a range, or returns None if there's neither."""
    if value is None:
        return None
    ends = sorted(set(value)) if isinstance(value, list) else [value]
    return " to ".join(f"{Decimal(end).normalize():f}" for end in ends) + f" {unit}"


def listed(*parts):
    return ", ".join(part for part in parts if part)


def name_and_owner(sample):
    return f"{sample.name} ({sample.owner})" if sample.owner else sample.name


def ratings(line):
    current = amount(line.max_current_ma, "mA")
    return listed(line.kind, amount(line.band_ghz, "GHz"), amount(line.attenuation_db, "dB"),
                  current and f"up to {current}", *line.features)
