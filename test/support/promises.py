"""Works out from the input which places have to be kept, when their wiring may change, and what
CHANGES has to say."""
from .files import can_open, holds, meets, within
from .technician import ports, split
from .wording import name_and_owner


def can_match(requests):
    """Whether each request, which is a list of names, can be given a different one."""
    holders = {}

    def serve(at, seen):
        for name in requests[at]:
            if name not in seen:
                seen.add(name)
                if name not in holders or serve(holders[name], seen):
                    holders[name] = at
                    return True
        return False

    return all(serve(at, set()) for at in range(len(requests)))


def mount_requests(fridge, sample, place=None):
    """With a place, the sample asks for just its old mount, if that would still do."""
    names = [name for name, mount in fridge.mounts.items() if holds(mount, sample)]
    return [list(place.mounts) if place and place.mounts <= set(names) else names]


def line_requests(fridge, sample, place=None):
    """With a place, the sample asks for just its old lines, if those would still do."""
    names = {port: [name for name, line in fridge.lines.items() if meets(line, need)]
             for port, need in ports(sample).items()}
    if (place and len(place.lines) == len(names)
            and all(line in names.get(port, []) for line, port in place.lines.items())):
        return [[line] for line in place.lines]
    return list(names.values())


def suits(lab, sample, place):
    cooldown = place.cooldown
    fridge = lab.fridges.get(cooldown.fridge)
    given = [lab.instruments.get(name) for name in place.instruments]
    return (fridge and can_open(lab, fridge, cooldown.loaded_at)
            and can_open(lab, fridge, cooldown.unloaded_at)
            and sample.ready <= cooldown.loaded_at
            and place.start + sample.measuring_time == place.end <= sample.deadline
            and cooldown.unloaded_at - place.end <= sample.max_trapped
            and within(place.conditions[0], sample.temperature_mk)
            and all(each and each.free_from <= place.start for each in given)
            and [each.kind for each in given] == sample.instruments)


def harms(fridge, mine, my_place, yours, your_place):
    fields = yours.field_mt if "field" in yours.sweeps else [your_place.conditions[1]]
    return ((mine.max_field_mt is not None and max(map(abs, fields)) > mine.max_field_mt)
            or (mine.measures_alone and my_place.start < your_place.end + fridge.settle_time
                and your_place.start < my_place.end + fridge.settle_time))


def keepers(lab, samples, places, edited):
    """Returns the names of those that keep their places, after edits such as weeks.py makes."""
    kept = []
    for name in sorted((name for name in samples if name in places), key=edited.__contains__):
        sample, place = samples[name], places[name]
        if place.cooldown.loaded_at >= lab.start:
            if not suits(lab, sample, place):
                continue
            fridge = lab.fridges[place.cooldown.fridge]
            others = [samples[each] for each in kept if places[each].cooldown is place.cooldown]
            if any(harms(fridge, sample, place, other, places[other.name])
                   or harms(fridge, other, places[other.name], sample, place) for other in others):
                continue
            if not all(can_match([one for each in others + [sample] for one in ask(fridge, each)])
                       for ask in [mount_requests, line_requests]):
                continue
        kept.append(name)
    return kept


def times(place):
    cooldown = place.cooldown
    return cooldown.fridge, cooldown.loaded_at, cooldown.unloaded_at, place.start, place.end


def check_kept(before, audit, seen):
    """Counts the guests, and the mounts and lines that were dealt again, in `seen`."""
    after = audit.places
    for name in audit.kept:
        assert times(after[name]) == times(before[name]), name
        assert after[name].conditions == before[name].conditions, name
        assert after[name].instruments == before[name].instruments, name
    for cooldown in audit.cooldowns:
        kept = {name: before[name] for name in cooldown.samples if name in audit.kept}
        seen["guest"] += 0 < len(kept) < len(cooldown.samples)
        fridge = audit.lab.fridges[cooldown.fridge]
        for part, ask in [("mounts", mount_requests), ("lines", line_requests)]:
            suited = [name for name, place in kept.items()
                       if ask(fridge, audit.samples[name], place)
                       == [[each] for each in getattr(place, part)]]
            if any(getattr(after[name], part) != getattr(kept[name], part) for name in suited):
                seen[part] += 1
                assert not can_match([one for name in cooldown.samples
                                      for one in ask(fridge, audit.samples[name], kept.get(name))])


def changes(listed, done, before, after, earlier_samples):
    """Yields each sample that CHANGES should have, with its word."""
    for name, sample in listed.items():
        if name in done:
            yield sample, "done"
        elif (name in before) != (name in after):
            yield sample, "new" if name in after else "dropped"
        elif name in before and times(before[name]) != times(after[name]):
            yield sample, "moved"
    for name, sample in earlier_samples.items():
        if name in before and name not in listed:
            yield sample, "withdrawn"


def check_changes(printed, expected):
    """`expected` is a list of what `changes` yields."""
    lines = "\n".join(f"{name_and_owner(sample)}: {word}" for sample, word in expected)
    assert split(printed)[1].get("CHANGES") == ([lines] if lines else None)
