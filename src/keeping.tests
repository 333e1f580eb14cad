import ./fixtures { a_lab, a_sample, cube, hour, range, tag }
import ./lab { Instrument, Need }
import ./search

data Files { home: Lab = a_lab(), samples: List<Sample> }

// Both are loaded at hour 0, measure from 24 to 34, and are unloaded at 46. The first gets the
// small mount and the narrow line.
fn a_pair() -> Files {
  Files { samples: [Sample { ..a_sample("a", 10), instruments: [tag("vna")] }, a_sample("b", 10)] }
}

// Saves a plan, and then changes the files.
fn keep(edit files: Files, change: fn(edit Files)) -> Kept {
  plan = search.make_plan(files.home, files.samples)
  var earlier = saved.of(files.home, files.samples, plan, Saved { start: 0 })
  change(edit files)
  earlier.advance(files.home.start)
  carry_over(earlier, files.home, files.samples)
}

// Returns the names of those that keep their places, or else the complaint.
fn keepers(take files: Files, change: fn(edit Files)) -> Text {
  kept = keep(edit files, change) catch e { return e.message }
  kept.cooldowns().flat_map(it => it.members()).map(at => files.samples[at].name).sorted().join(" ")
}

test "a promise that breaks a rule is lost, and the others stand" {
  expect keepers(a_pair(), _ => {}) == "a b"
  expect keepers(a_pair(), f => f.samples[0].deadline = 34 * hour) == "a b"
  expect keepers(a_pair(), f => f.samples[0].deadline = 34 * hour - 1) == "b"
  expect keepers(a_pair(), f => f.samples[0].measuring_time += each(-1, 1)) == "b"
  expect keepers(a_pair(), f => f.samples[0].ready = 1) == "b"
  expect keepers(a_pair(), f => f.home.instruments[0].name = "other") == "b"
  expect keepers(a_pair(), f => f.samples.truncate(1)) == "a"
  expect keepers(a_pair(), f => f.home.fridges[0].name = "Bo") == ""
  expect keepers(a_pair(), f => f.home.fridges[0].name = "ADA") == "a b"
}

test "of two that clash the edited one gives way, or else the later in today's files" {
  expect keepers(a_pair(), f => f.samples[0].measures_alone = true) == "b"
  expect keepers(a_pair(), f => f.samples[1].measures_alone = true) == "a"
  expect keepers(a_pair(), f => f.samples[0].lines[0].count = 2) == "b"

  is_reversed = each(false, true)
  expect keepers(a_pair(), f => {
    if each(false, true) {
      for edit sample in f.samples { sample.measures_alone = true }
    } else {
      _ = f.home.fridges[0].lines.remove(each(0, 1))
    }

    if is_reversed { f.samples.reverse() }
  }) == if is_reversed { "b" } else { "a" }
}

test "an edit that only needs the mounts dealt again costs nobody a place" {
  var files = a_pair()
  expect keep(edit files, _ => {}).promised[0].stays.map(stay => stay.hookup.mount) == [1, 0]
  kept = keep(edit files, f => f.samples[0].size_mm = cube(40))
  expect kept.promised[0].stays.map(stay => stay.hookup.mount) == [0, 1]
}

test "a newcomer and an edit don't rewire a neighbor if the free lines will do for both" {
  var files = a_pair()
  files.home.fridges[0].mounts.push(lab.Mount { name: "third", size_mm: cube(20) })
  kept = keep(edit files, f => {
    edit lines = f.home.fridges[0].lines
    lines[1] = lab.Line { name: "rare", kind: tag("drive"), features: [tag("twpa")] }
    lines.push(lab.Line { name: "spare", kind: tag("drive") })
    f.samples.push(Sample {
      ..a_sample("c", 10),
      lines: [Need { kind: tag("drive"), features: [tag("twpa")] }],
    })
  })

  [cooldown] =
    search.make_plan(files.home, files.samples, kept: kept).cooldowns else panic("it joins")
  expect cooldown.stays.map(stay => stay.hookup.wires[0].line) == [3, 0, 1]
}

test "a longer opening can cost a promise its place, but not a cooldown that's under way" {
  // The second is loaded as soon as the first's unloading is over.
  samples: List<Sample> = [
    Sample { ..a_sample("second", 10), ready: 50 * hour },
    Sample { ..a_sample("first", 10), deadline: 34 * hour },
  ]
  (start, expected) = each((0, "second"), (1, "first"), (47 * hour, ""))
  expect expected == keepers(Files { samples }, f => {
    f.home.start = start
    f.home.fridges[0].open_time += 1
    f.home.fridges[0].cool_time -= 1
  })
}

fn inside(change: fn(edit Files)) -> Text {
  keepers(a_pair(), f => {
    f.home.start = 1
    change(edit f)
  })
}

fn complaint(name: Str, obstacle: Obstacle) -> Text { "{name} is inside Ada, but {obstacle.text}" }

test "files that don't suit a cooldown that's under way are refused, with a sample's name" {
  expect inside(f => f.samples[0].ready = 99 * hour) == "a b"
  expect inside(f => f.samples.truncate(1)) == complaint("b", :no_sample)
  expect inside(f => f.home.fridges[0].name = "Bo") == complaint("a", :no_fridge)
  expect inside(f => f.home.instruments = []) == complaint("a", :instruments)
  expect inside(f => f.samples[0].size_mm = cube(40)) == complaint("a", :mount)
  expect inside(f => f.samples[0].lines[0].band_ghz = range(10, 12)) == complaint("a", :lines)
  expect inside(f => f.samples[1].lines[0].count = Int.max_value()) == complaint("b", :lines)
  expect inside(f => f.samples[1].lines = []) == complaint("b", :lines)
  expect inside(f => f.samples[0].measures_alone = true) == complaint("a", :rule)
  expect inside(f => f.home.fridges[0].warm_time += 1) == complaint("a", :rule)
}

// The sample is inside, with the wide line on its port X and the narrow one on Y.
fn ports_after(change: fn(edit Sample)) -> List<Text> {
  lines: List<Need> = [
    Need { kind: tag("drive"), port: "X" },
    Need { kind: tag("drive"), port: "Y" },
  ]
  var files = Files { samples: [Sample { ..a_sample("a", 10), lines }] }
  kept = keep(edit files, f => {
    f.home.start = 1
    f.home.fridges[0].lines.reverse()
    change(edit f.samples[0])
  }) catch _ {
    return []
  }

  kept.under_way[0].stays[0].hookup.wires.map(wire => {
    "{files.samples[0].lines[wire.need].port else "-"} {files.home.fridges[0].lines[wire.line].name}"
  })
}

test "a line stays with its port, though the needs are reordered or renamed" {
  expect ports_after(s => s.lines.reverse()) == ["Y narrow", "X wide"]
  expect ports_after(s => s.lines[0].port = "Z") == ["Z wide", "Y narrow"]
  expect ports_after(s => s.lines[1].port = "X") == ["X wide", "X narrow"]
  expect ports_after(s => s.lines = [Need { kind: tag("drive"), count: 2 }])
    == ["- wide", "- narrow"]
  expect ports_after(s => s.lines[1].band_ghz = range(10, 12)) == []
}

test "lines with no label keep their order when a labeled one is moved past them" {
  var files = Files { samples: [a_sample("a", 10)] }
  files.home.fridges[0].lines[2].kind = tag("drive")
  files.samples[0].lines = [
    Need { kind: tag("drive"), port: "X" },
    Need { kind: tag("drive"), count: 2 },
  ]
  kept = keep(edit files, f => f.samples[0].lines.reverse())
  expect kept.promised[0].stays[0].hookup.wires.map(wire => wire.line) == [1, 2, 0]
}

test "a sample keeps its instruments, though it lists them in another order" {
  var files = a_pair()
  files.home.instruments.push(Instrument { name: "AWG", kind: tag("awg"), free_from: 0 })
  files.samples[0].instruments.push(tag("awg"))
  kept = keep(edit files, f => f.samples[0].instruments.reverse())
  expect kept.promised[0].stays[0].turn.instruments == [1, 0]
}
