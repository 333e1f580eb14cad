"""Works out from the input which places have to be kept, and when their wiring may change."""
from .files import can_open, holds, meets, within
from .technician import ports


def can_match(requests):
    """Whether each request, which is a list of names, can be given a different one."""
    holders = {}

    def serve(at, seen):
        for name in requests[at]:
            if name not in seen:
                seen.add(name)
                if name not in holders or serve(holders[name], seen):
                    holders[name] = at
                    return True
        return False

    return all(serve(at, set()) for at in range(len(requests)))


def mount_requests(fridge, sample, place=None):
    """With a place, the sample asks for just its old mount, if that would still do."""
    names = [name for name, mount in fridge.mounts.items() if holds(mount, sample)]
    return [list(place.mounts) if place and place.mounts <= set(names) else names]


def line_requests(fridge, sample, place=None):
    """With a place, the sample asks for just its old lines, if those would still do."""
    names = {port: [name for name, line in fridge.lines.items() if meets(line, need)]
             for port, need in ports(sample).items()}
    if (place and len(place.lines) == len(names)
            and all(line in names.get(port, []) for line, port in place.lines.items())):
        return [[line] for line in place.lines]
    return list(names.values())


def suits(lab, sample, place):
    cooldown = place.cooldown
    fridge = lab.fridges.get(cooldown.fridge)
    given = [lab.instruments.get(name) for name in place.instruments]
    return (fridge and can_open(lab, fridge, cooldown.loaded_at)
            and can_open(lab, fridge, cooldown.unloaded_at)
            and sample.ready <= cooldown.loaded_at
            and place.start + sample.measuring_time == place.end <= sample.deadline
            and cooldown.unloaded_at - place.end <= sample.max_trapped
            and within(place.conditions[0], sample.temperature_mk)
            and all(each and each.free_from <= place.start for each in given)
            and [each.kind for each in given] == sample.instruments)


def harms(fridge, mine, my_place, yours, your_place):
    fields = yours.field_mt if "field" in yours.sweeps else [your_place.conditions[1]]
    return ((mine.max_field_mt is not None and max(map(abs, fields)) > mine.max_field_mt)
            or (mine.measures_alone and my_place.start < your_place.end + fridge.settle_time
                and your_place.start < my_place.end + fridge.settle_time))


def keepers(lab, samples, places, edited):
    """Returns the names of those that keep their places, after edits such as weekly.py makes."""
    kept = []
    for name in sorted((name for name in samples if name in places), key=edited.__contains__):
        sample, place = samples[name], places[name]
        if place.cooldown.loaded_at >= lab.start:
            if not suits(lab, sample, place):
                continue
            fridge = lab.fridges[place.cooldown.fridge]
            others = [samples[each] for each in kept if places[each].cooldown is place.cooldown]
            if any(harms(fridge, sample, place, other, places[other.name])
                   or harms(fridge, other, places[other.name], sample, place) for other in others):
                continue
            if not all(can_match([one for each in others + [sample] for one in ask(fridge, each)])
                       for ask in [mount_requests, line_requests]):
                continue
        kept.append(name)
    return kept
