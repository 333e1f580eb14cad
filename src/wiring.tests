import random
import ./fixtures { a_fridge, a_sample, cube, range, tag }
import ./lab { Amount, Line, Mount, Need }
import ./model

fn connect_all(samples: [Sample]) -> List<Hookup>? {
  fridge = a_fridge("Ada")
  choices = samples.map(sample => choices_for(fridge, sample))
  connect(fridge, choices, List<Size>.filled_by(samples.size, at => at))
}

fn needing(lines: List<Need>) -> Sample { Sample { ..a_sample("s", 1), lines } }

test "an easy sample leaves the big mount and the wide line to one that needs them" {
  fussy = Sample {
    ..needing([Need { kind: tag("drive"), band_ghz: range(10, 12) }]),
    size_mm: cube(40),
  }

  expect connect_all([a_sample("easy", 1), fussy]) == [
    Hookup { mount: 1, wires: [Wire { need: 0, line: 1 }] },
    Hookup { mount: 0, wires: [Wire { need: 0, line: 0 }] },
  ]
}

test "each need gets as many lines as it counts" {
  sample = needing([Need { kind: tag("dc") }, Need { kind: tag("drive"), count: 2 }])
  wires = [Wire { need: 0, line: 2 }, Wire { need: 1, line: 0 }, Wire { need: 1, line: 1 }]
  expect connect_all([sample]) == [Hookup { mount: 0, wires }]
}

test "samples that want the same last mount or line can't go in together" {
  big = Sample { ..a_sample("s", 1), size_mm: cube(40) }
  biased = needing([Need { kind: tag("dc") }])
  expect connect_all([big, big]) is none and connect_all([biased, biased]) is none
  expect connect_all([needing([]), needing([]), needing([])]) is none
  expect connect_all([big, biased]) is not none
}

test "an absurd count of lines is just too many" {
  expect connect_all([needing([Need { kind: tag("dc"), count: Int.max_value() }])]) is none
}

fn random_rating(edit rng: random.Rng) -> Amount {
  ratings: [Amount; 3] = [1, 2, 3]
  ratings[rng.below(3)]
}

fn random_fridge(edit rng: random.Rng) -> Fridge {
  var fridge = Fridge { ..a_fridge("Ada"), mounts: [], lines: [] }
  for _ in 0..rng.between(2, 4) {
    fridge.mounts.push(Mount { name: "m", size_mm: cube(random_rating(edit rng) + 1) })
  }

  for _ in 0..rng.between(2, 7) {
    fridge.lines.push(Line { name: "l", kind: tag("dc"), attenuation_db: random_rating(edit rng) })
  }

  fridge
}

fn random_sample(edit rng: random.Rng) -> Sample {
  var sample = Sample { ..needing([]), size_mm: cube(random_rating(edit rng)) }
  for _ in 0..rng.below(3) {
    least = random_rating(edit rng)
    count = rng.between(1, 2)
    sample.lines.push(Need { kind: tag("dc"), count, attenuation_db: range(least, least + 1) })
  }

  sample
}

test "samples are wired whenever trying every mount and line finds a way" {
  var rng = random.new(5), wired = 0
  for _ in 0..3000 {
    fridge = random_fridge(edit rng)
    var samples = List<Sample>()
    for _ in 0..4 { samples.push(random_sample(edit rng)) }
    members = rng.sample<Size>([0, 1, 2, 3], rng.between(1, 4))
    hookups = connect(fridge, samples.map(sample => choices_for(fridge, sample)), members)
    expect (hookups is not none) == model.can_wire(fridge, members.map(member => samples[member]))
    if hookups is not none { wired += 1 }
  }

  expect 1000 <= wired <= 2000
}
