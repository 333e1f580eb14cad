import ./fixtures { a_fridge, a_sample, cube, range, tag }
import ./lab { Need }

fn connect_all(samples: [Sample]) -> List<Hookup>? {
  fridge = a_fridge("Ada")
  choices = samples.map(sample => choices_for(fridge, sample))
  connect(fridge, choices, List<Size>.filled_by(samples.size, at => at))
}

fn needing(lines: List<Need>) -> Sample { Sample { ..a_sample("s", 1), lines } }

test "an easy sample leaves the big mount and the wide line to one that needs them" {
  fussy = Sample {
    ..needing([Need { kind: tag("drive"), band_ghz: range(10, 12) }]),
    size_mm: cube(40),
  }

  expect connect_all([a_sample("easy", 1), fussy]) == [
    Hookup { mount: 1, wires: [Wire { need: 0, line: 1 }] },
    Hookup { mount: 0, wires: [Wire { need: 0, line: 0 }] },
  ]
}

test "each need gets as many lines as it counts" {
  sample = needing([Need { kind: tag("dc") }, Need { kind: tag("drive"), count: 2 }])
  wires = [Wire { need: 0, line: 2 }, Wire { need: 1, line: 0 }, Wire { need: 1, line: 1 }]
  expect connect_all([sample]) == [Hookup { mount: 0, wires }]
}

test "samples that want the same last mount or line can't go in together" {
  big = Sample { ..a_sample("s", 1), size_mm: cube(40) }
  biased = needing([Need { kind: tag("dc") }])
  expect connect_all([big, big]) is none and connect_all([biased, biased]) is none
  expect connect_all([needing([]), needing([]), needing([])]) is none
  expect connect_all([big, biased]) is not none
}

test "an absurd count of lines is just too many" {
  expect connect_all([needing([Need { kind: tag("dc"), count: Int.max_value() }])]) is none
}
