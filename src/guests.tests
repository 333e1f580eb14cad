import ./fixtures { a_fridge, a_lab, a_sample, cube, hour, range, tag }
import ./lab { Need }
import ./plan { Hookup, Kept, Plan, Wire }
import ./search

// Plans some samples, and then the newcomers around them.
fn replan(promised: List<Sample>, newcomers: List<Sample>, home: Lab = a_lab()) -> Plan {
  kept = Kept { promised: search.make_plan(home, promised).cooldowns }
  search.make_plan(home, promised + newcomers, kept: kept)
}

fn groups(plan: Plan) -> List<List<Size>> { plan.cooldowns.map(it => it.members().sorted()) }

fn joins(host: Sample, guest: Sample) -> Bool { groups(replan([host], [guest])) == [[0, 1]] }

test "a newcomer joins a promised cooldown only if it fits between the openings" {
  host = a_sample("host", 10)
  expect joins(host, a_sample("guest", 10)) and not joins(host, a_sample("longer", 11))
  expect not joins(host, Sample { ..a_sample("late", 5), ready: 1 })
  expect not joins(host, Sample { ..a_sample("aloof", 5), measures_alone: true })
}

// The host waits until hour 40 for its instrument, and is out at hour 62. Returns the hour and the
// field of the guest's turn, if it joins.
fn turn_beside(take host: Sample, guest: Sample) -> (Int, lab.Amount)? {
  var home = a_lab()
  home.instruments[0].free_from = 40 * hour
  host.instruments = [tag("vna")]
  plan = replan([host], [guest], home)
  stay = try plan.cooldowns[0].stays.first_where(it => it.turn.sample == 1)
  (stay.turn.start / hour, stay.turn.conditions.field_mt)
}

test "a guest takes a neighbor's conditions, or else its own" {
  host = Sample { ..a_sample("host", 10), field_mt: range(100, 100) }
  guest = Sample { ..a_sample("guest", 10), field_mt: range(0, 100) }
  expect turn_beside(host, guest) == (25, 100)
  expect turn_beside(host, Sample { ..guest, deadline: 34 * hour }) == (24, 0)
  expect turn_beside(host, a_sample("guest", 15)) == (24, 0)
  expect turn_beside(host, a_sample("no time to settle", 16)) is none
}

test "a guest's turn is put off to keep its limit on being trapped" {
  guest = Sample { ..a_sample("guest", 2), max_trapped: 20 * hour }
  expect turn_beside(a_sample("host", 10), guest) == (40, 0)
}

test "neither a guest nor its host sits through a field beyond its limit" {
  spin = Sample { ..a_sample("spin", 10), field_mt: range(100, 100) }
  limit: lab.Magnitude = each(99.999, 100)
  qubit = Sample { ..a_sample("qubit", 10), max_field_mt: limit }
  expect (turn_beside(spin, qubit) is not none) == (limit == 100)
  expect (turn_beside(qubit, spin) is not none) == (limit == 100)
}

test "two guests in different refrigerators don't get the same instrument at once" {
  home = Lab { ..a_lab(), fridges: [a_fridge("Ada"), a_fridge("Bo")] }
  host = Sample { ..a_sample("host", 10), size_mm: cube(40) }
  guest = Sample { ..a_sample("guest", each(5, 6)), instruments: [tag("vna")], deadline: 34 * hour }
  plan = replan([host, host], [guest, guest], home)
  expect plan.left_out.size == if guest.measuring_time == 5 * hour { 0 } else { 1 }
}

test "the last mount goes to the newcomer that has nowhere else to go" {
  short = Sample { ..a_sample("short", 1), deadline: 72 * hour }
  long = Sample { ..a_sample("long", 10), deadline: 73 * hour }
  expect groups(replan([a_sample("host", 10)], [short, long])) == [[0, 2], [1]]
}

test "a crowd of guests doesn't keep other newcomers from sharing a cooldown" {
  var home = a_lab()
  home.fridges[0].mounts = List.filled_by(20, at => lab.Mount { name: "M{at}", size_mm: cube(20) })
  plain = Sample { ..a_sample("plain", 10), lines: [] }

  // The first and the last to be due are too long for the host.
  var samples = List.filled_by(20, at => Sample { ..plain, deadline: (200 + at) * hour })
  for at in [1, 19] { samples[at].measuring_time = 11 * hour }
  kept = Kept { promised: search.make_plan(home, samples[..1]).cooldowns }
  expect groups(search.make_plan(home, samples, effort: 0, kept: kept))[1..] == [[1, 19]]
}

// The host has been promised the big mount and the wide line, and then the lab's lists are
// reversed.
fn hookup_beside(guest: Sample) -> (Text, Text) {
  samples = [a_sample("host", 10), guest]
  var home = a_lab(), kept = Kept { promised: search.make_plan(a_lab(), samples[..1]).cooldowns }
  home.fridges[0].mounts.reverse()
  home.fridges[0].lines.reverse()
  kept.promised[0].stays[0].hookup = Hookup { mount: 1, wires: [Wire { need: 0, line: 2 }] }
  [cooldown] = search.make_plan(home, samples, kept: kept).cooldowns else panic("it joins")
  hookup = cooldown.stays[0].hookup
  (home.fridges[0].mounts[hookup.mount].name, home.fridges[0].lines[hookup.wires[0].line].name)
}

test "mounts and lines are each dealt again only if a guest needs that" {
  easy = a_sample("guest", 10)
  fussy = Sample { ..easy, lines: [Need { kind: tag("drive"), band_ghz: range(10, 12) }] }
  expect hookup_beside(easy) == ("big", "wide")
  expect hookup_beside(fussy) == ("big", "narrow")
  expect hookup_beside(Sample { ..easy, size_mm: cube(40) }) == ("small", "wide")
  expect hookup_beside(Sample { ..fussy, size_mm: cube(40) }) == ("small", "narrow")
}
