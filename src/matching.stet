// Gives each request a slot of its own, as when lines are matched to needs.

// `choices[request]` lists the slots that would do for a request. Returns a slot for each request,
// or none if there's no way to serve them all.
pub fn assign(choices: [List<Size>], slot_count: Size) -> List<Size>? {
  require every slots in choices {
    every slot in slots { slot < slot_count }
  }

  claim if result is some(chosen) {
    chosen.size == choices.size
      and every request in 0..chosen.size { choices[request].has(chosen[request]) }
  }

  claim if result is some(chosen) {
    every a in 0..chosen.size {
      every b in 0..a { chosen[a] != chosen[b] }
    }
  }

  claim if result is none { is_hopeless(choices) }

  var chosen = List<Size>(), holders = List<Size?>.filled(slot_count, none)
  for request in 0..choices.size {
    invariant chosen.size == request and is_matching(choices, chosen, holders)
    invariant holds_only_chosen(chosen, holders)

    var (free, reached_by) = try find_free_slot(choices, holders, request)

    // Each request on the way moves to the free slot, which frees its own for the one before it.
    while reached_by[free] is some(mover) and mover != request {
      invariant free < holders.size and holders[free] is none
      invariant holds_only_chosen(chosen, holders)

      vacated = chosen[mover]
      chosen[mover] = free
      holders[free] = mover
      holders[vacated] = none
      free = vacated
    }

    if reached_by[free] is none { panic("the search came through every slot on the way") }
    chosen.push(free)
    holders[free] = request
  }

  chosen
}

spec fn serves_all(choices: [List<Size>], way: [Size]) -> Bool {
  way.size == choices.size
    and way.all_distinct(slot => slot)
    and every request, slot in way { choices[request].has(slot) }
}

spec fn is_hopeless(choices: [List<Size>]) -> Bool {
  every way: List<Size> { not serves_all(choices, way) }
}

spec fn holds_only_chosen(chosen: [Size], holders: [Size?]) -> Bool {
  every slot, holder in holders {
    if holder is some(request) { request < chosen.size and chosen[request] == slot }
  }
}

spec fn is_matching(choices: [List<Size>], chosen: [Size], holders: [Size?]) -> Bool {
  chosen.size <= choices.size and every request, slot in chosen {
    slot < holders.size and holders[slot] == request and choices[request].has(slot)
  }
}

// Searches outward from `request`, through the holders of the slots that it could use, for a free
// slot. Returns that, and for each slot that was seen, a request that could move there.
fn find_free_slot(choices: [List<Size>], holders: [Size?], request: Size) -> (Size, List<Size?>)? {
  proved require every a in 0..holders.size {
    holders[a] != request
      and every b in 0..holders.size { a == b or holders[a] is none or holders[a] != holders[b] }
  }

  claim if result is none { is_hopeless(choices) }
  claim if result is some((free, reached_by)) {
    free < holders.size and holders[free] is none and could_move(choices, reached_by)
  }

  var reached_by = List<Size?>.filled(holders.size, none), queue: List<Size> = [request], next = 0
  spec var seen = List<Size>()
  while next < queue.size {
    invariant every slot, entry in reached_by { (entry is not none) == seen.has(slot) }

    mover = queue[next]
    next += 1
    for slot in choices[mover] {
      invariant has_queued_holders(holders, request, seen, queue)

      if reached_by[slot] is not none { continue }
      reached_by[slot] = mover
      queue.push(holders[slot] else return (slot, reached_by))
      spec seen = seen + [slot]
    }
  }

  // The queue's requests can use only the slots that were seen, and outnumber them by one.
  proof too_few_slots(choices, queue, seen)
  none
}

// The queue has `request`, and then the holder of each slot that has been seen.
spec fn has_queued_holders(holders: [Size?], request: Size, seen: [Size], queue: [Size]) -> Bool {
  queue.size == seen.size + 1
    and queue[0] == request
    and queue.all_distinct(mover => mover)
    and every at in 1..queue.size {
      seen[at - 1] < holders.size and holders[seen[at - 1]] == queue[at]
    }
}

spec fn can_only_use(choices: [List<Size>], requests: [Size], slots: [Size]) -> Bool {
  every request in requests {
    request < choices.size and every slot in choices[request] { slots.has(slot) }
  }
}

// Requests that have too few slots between them can't all be served.
proof fn too_few_slots(choices: [List<Size>], requests: [Size], slots: [Size]) {
  require requests.all_distinct(request => request), can_only_use(choices, requests, slots)
  require slots.size < requests.size
  claim is_hopeless(choices)

  prove every way: List<Size> { not serves_all(choices, way) } by {
    if serves_all(choices, way) {
      pigeonhole(requests, request => way.get(request) else 0, slots)
    }
  }
}

spec fn could_move(choices: [List<Size>], reached_by: [Size?]) -> Bool {
  every slot, entry in reached_by {
    if entry is some(mover) { mover < choices.size and choices[mover].has(slot) }
  }
}
