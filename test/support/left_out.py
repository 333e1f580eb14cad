"""Works out from the input what should be said of a sample that's left out, and whether the printed
plan had room for it after all, or room to get a planned sample back sooner."""
from collections import Counter
from datetime import datetime, timedelta
from itertools import combinations

from .files import can_open, holds, meets, since_midnight, within
from .wording import amount, counted, how_long, listed, when

CROWDED_OUT = "could take it, but no room was found among the other samples before its deadline"


def missing_instruments(lab, sample):
    there = Counter(instrument.kind for instrument in lab.instruments.values())
    return [f"It needs {counted(count, 'instrument')} of the kind {kind}, "
            f"and the lab has {there[kind]}"
            for kind, count in Counter(sample.instruments).items() if there[kind] < count]


def lines_for(fridge, needs):
    return sum(any(meets(line, need) for need in needs) for line in fridge.lines.values())


def can_wire(fridge, needs):
    """By Hall's theorem, it can unless some of the needs have too few lines between them."""
    return all(lines_for(fridge, some) >= sum(need.count for need in some)
               for size in range(len(needs)) for some in combinations(needs, size + 1))


def shortcomings(fridge, sample):
    found = []
    if not any(holds(mount, sample) for mount in fridge.mounts.values()):
        also = f" and has: {listed(*sample.mount_features)}" if sample.mount_features else ""
        found.append(f"has no mount that's large enough{also}")
    for need in sample.lines:
        if (there := lines_for(fridge, [need])) < need.count:
            asked = listed(f"{need.count} {need.kind}", amount(need.band_ghz, "GHz"),
                           amount(need.attenuation_db, "dB"), amount(need.current_ma, "mA"),
                           *need.features)
            found.append(f"has {counted(there, 'line')} to meet this need: {asked}")
    if not found and not can_wire(fridge, sample.lines):
        found.append("has lines for each need, but not for all of them at once")
    for sweep, wanted, possible, unit in [
            ("temperature", sample.temperature_mk, fridge.temperature_mk, "mK"),
            ("field", sample.field_mt, fridge.field_mt, "mT")]:
        if sweep in sample.sweeps:
            if not all(within(end, possible) for end in wanted):
                found.append(f"can't sweep {amount(wanted, unit)}")
        elif wanted[1] < possible[0] or possible[1] < wanted[0]:
            found.append(f"can't hold {amount(wanted, unit)}")
    if sample.max_trapped < fridge.warm_time:
        found.append(f"takes {how_long(fridge.warm_time)} to warm, "
                     f"and the sample may be trapped for only {how_long(sample.max_trapped)}")
    return found


def next_opening(lab, fridge, at):
    at = max(at, lab.start, fridge.free_from)
    while not can_open(lab, fridge, at):
        morning = at.replace(hour=0, minute=0) + since_midnight(lab.working_hours["from"])
        at = morning if at < morning else morning + timedelta(days=1)
    return at


def begins_at_base(fridge, sample):
    at_zero = sample.field_mt[0] == 0 if "field" in sample.sweeps else within(0, sample.field_mt)
    return at_zero and within(fridge.temperature_mk[0], sample.temperature_mk)


def time_alone(lab, fridge, sample, bookings=(), last_out=None, next_in=datetime.max):
    """Returns the soonest that a sample could finish in a cooldown of its own, and when it would
    come out, or None if there's no room for one between the openings `last_out` and `next_in`.
    The refrigerator has to suit it.
    """
    if last_out and sample.ready <= last_out:
        loaded_at = last_out
    else:
        closed_at = last_out + fridge.open_time if last_out else lab.start
        loaded_at = next_opening(lab, fridge, max(sample.ready, closed_at))
    first = loaded_at + fridge.open_time + fridge.cool_time
    if not begins_at_base(fridge, sample):
        first += fridge.settle_time

    freed = [end for _, _, end in bookings] + [each.free_from for each in lab.instruments.values()]
    for earliest in sorted({first, *(at for at in freed if at > first)}):
        out = next_opening(lab, fridge, earliest + sample.measuring_time + fridge.warm_time)
        if out + fridge.open_time > next_in >= out:
            out = next_in
        if out > next_in:
            break
        end = max(earliest + sample.measuring_time, out - sample.max_trapped)
        start = end - sample.measuring_time
        busy = {name for name, began, ended in bookings if began < end and start < ended}
        free = [each.kind for each in lab.instruments.values()
                if each.free_from <= start and each.name not in busy]
        if Counter(sample.instruments) <= Counter(free):
            return end, out
    return None


def true_reasons(lab, sample):
    missing = missing_instruments(lab, sample)
    reasons = []
    for fridge in lab.fridges.values():
        found = shortcomings(fridge, sample)
        if not found and not missing:
            end, _ = time_alone(lab, fridge, sample)
            found = [CROWDED_OUT if end <= sample.deadline
                     else f"couldn't finish it until {when(end)}, even with the lab to itself"]
        reasons += [f"{fridge.name} {reason}" for reason in found]
    return missing + reasons


def idle_room(lab, sample, cooldowns, bookings, before=datetime.max):
    """Lists where the sample could have had a cooldown of its own, with nothing else moved, as
    the refrigerator, when it would finish and when it would come out. Only gaps that begin by
    `before` are tried."""
    places = []
    bookings = [booking for booking in bookings if booking[2] > sample.ready]
    for fridge in lab.fridges.values():
        if missing_instruments(lab, sample) or shortcomings(fridge, sample):
            continue
        own = [cooldown for cooldown in cooldowns if cooldown.fridge == fridge.name]
        for last_out, next_in in zip([None] + [cooldown.unloaded_at for cooldown in own],
                                     [cooldown.loaded_at for cooldown in own] + [datetime.max]):
            if next_in < sample.ready or (last_out and last_out > before):
                continue
            during = [booking for booking in bookings if booking[1] < next_in]
            times = time_alone(lab, fridge, sample, during, last_out, next_in)
            if times and times[0] <= sample.deadline:
                places.append((fridge.name, *times))
    return places
