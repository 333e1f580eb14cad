// Gives each request a slot of its own, as when lines are matched to needs.

// `choices[request]` lists the slots that would do for a request. Returns a slot for each request,
// or none if there's no way to serve them all.
pub fn assign(choices: [List<Size>], slot_count: Size) -> List<Size>? {
  require every slots in choices {
    every slot in slots { slot < slot_count }
  }

  claim if result is some(chosen) {
    chosen.size == choices.size
      and every request in 0..chosen.size { choices[request].has(chosen[request]) }
  }

  claim if result is some(chosen) {
    every a in 0..chosen.size {
      every b in 0..a { chosen[a] != chosen[b] }
    }
  }

  var chosen = List<Size>(), holders = List<Size?>.filled(slot_count, none)
  for request in 0..choices.size {
    invariant chosen.size == request and is_matching(choices, chosen, holders)

    var (free, reached_by) = try find_free_slot(choices, holders, request)

    // Each request on the way moves to the free slot, which frees its own for the one before it.
    while reached_by[free] is some(mover) and mover != request {
      invariant free < holders.size and holders[free] is none

      vacated = chosen[mover]
      chosen[mover] = free
      holders[free] = mover
      holders[vacated] = none
      free = vacated
    }

    if reached_by[free] is none { panic("the search came through every slot on the way") }
    chosen.push(free)
    holders[free] = request
  }

  chosen
}

spec fn is_matching(choices: [List<Size>], chosen: [Size], holders: [Size?]) -> Bool {
  chosen.size <= choices.size and every request, slot in chosen {
    slot < holders.size and holders[slot] == request and choices[request].has(slot)
  }
}

// Searches outward from `request`, through the holders of the slots that it could use, for a free
// slot. Returns that, and for each slot that was seen, a request that could move there.
fn find_free_slot(choices: [List<Size>], holders: [Size?], request: Size) -> (Size, List<Size?>)? {
  claim if result is some((free, reached_by)) {
    free < holders.size and holders[free] is none and could_move(choices, reached_by)
  }

  var reached_by = List<Size?>.filled(holders.size, none), queue: List<Size> = [request], next = 0
  while next < queue.size {
    mover = queue[next]
    next += 1
    for slot in choices[mover] {
      if reached_by[slot] is not none { continue }
      reached_by[slot] = mover
      queue.push(holders[slot] else return (slot, reached_by))
    }
  }

  none
}

spec fn could_move(choices: [List<Size>], reached_by: [Size?]) -> Bool {
  every slot, entry in reached_by {
    if entry is some(mover) { mover < choices.size and choices[mover].has(slot) }
  }
}
