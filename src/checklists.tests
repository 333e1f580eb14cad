import unicode
import ./fixtures { a_lab, a_sample, cube, tag }
import ./lab { Need }
import ./search

test "each opening has a checklist, which takes samples out before it puts others in" {
  var home = a_lab()
  home.fridges[0].lines[2].max_current_ma = 2.5
  home.fridges[0].lines[1].attenuation_db = 60
  home.fridges[0].lines[1].features = [tag("ir filter")]
  lines: List<Need> = [
    Need { kind: tag("drive") },
    Need { kind: tag("dc"), port: "gate" },
    Need { kind: tag("drive") },
  ]
  samples: List<Sample> = [
    Sample { ..a_sample("qubit", 10), owner: "Amara", lines, deadline: 34 * 60 },
    Sample { ..a_sample("cavity", 10), size_mm: cube(40), lines: [Need { kind: tag("dc") }] },
  ]

  expect render(home, samples, search.make_plan(home, samples)) == """
    CHECKLISTS

    Opening 1: Ada, Thu 1970-01-01 00:00
      [ ] Check that Ada is warm, and open it
      Put in qubit (Amara)
        [ ] Mount on big
        [ ] Connect wide to drive 1    (drive, 1 to 18 GHz)
        [ ] Connect bias to gate       (dc, up to 2.5 mA)
        [ ] Connect narrow to drive 2  (drive, 4 to 8 GHz, 60 dB, ir filter)
      [ ] Close Ada, and start cooling at Thu 1970-01-01 04:00

    Opening 2: Ada, Fri 1970-01-02 22:00
      [ ] Check that Ada is warm, and open it
      Take out qubit (Amara)
        [ ] Disconnect wide from drive 1
        [ ] Disconnect bias from gate
        [ ] Disconnect narrow from drive 2
        [ ] Remove from big
      Put in cavity
        [ ] Mount on big
        [ ] Connect bias to dc  (dc, up to 2.5 mA)
      [ ] Close Ada, and start cooling at Sat 1970-01-03 02:00

    Opening 3: Ada, Sun 1970-01-04 20:00
      [ ] Check that Ada is warm, and open it
      Take out cavity
        [ ] Disconnect bias from dc
        [ ] Remove from big
      [ ] Close Ada, and leave it warm

    """
}

test "a sample that needs no lines is only mounted" {
  samples = [Sample { ..a_sample("witness", 1), lines: [] }]
  expect render(a_lab(), samples, search.make_plan(a_lab(), samples))
    .contains("Put in witness\n    [ ] Mount on big\n  [ ] Close")
}

test "a numbered port never takes the name of another, so no line can go to the wrong one" {
  lines: List<Need> = [
    Need { kind: tag("drive"), port: "gate", count: 2 },
    Need { kind: tag("dc"), port: "gate 1" },
  ]

  samples = [Sample { ..a_sample("dot", 1), lines }]
  printed = render(a_lab(), samples, search.make_plan(a_lab(), samples))
  expect printed.contains(each("wide to gate 2", "narrow to gate 3", "bias to gate 1"))
}

test "ports whose names differ only in case or in a stray space count as having the same name" {
  drives = Need { kind: tag("drive"), count: 2 }
  samples = [
    Sample { ..a_sample("dot", 1), lines: [drives, Need { kind: tag("dc"), port: "Drive 1" }] },
    Sample {
      ..a_sample("wire", 1),
      lines: [Need { kind: tag("drive"), port: "gate" }, Need { kind: tag("dc"), port: "gate " }],
    },
  ]

  printed = render(a_lab(), samples, search.make_plan(a_lab(), samples))
  expect printed.contains(each("wide to drive 2", "narrow to drive 3", "bias to Drive 1"))
  expect printed.contains(each("wide to gate 1", "bias to gate 2"))
}

type Spelling = Int where 0 <= it <= 9
type Ports = List<(Spelling, Bool)> where it.size <= 8

// The spellings of each port, and how a person would read them.
const spellings: [(Str, Str); 10] = [
  ("dc", "dc"),
  ("DC", "dc"),
  (" dc ", "dc"),
  ("dc\u{a0}", "dc"),
  ("dc 1", "dc 1"),
  ("DC 2", "dc 2"),
  ("Dc 1 1", "dc 1 1"),
  ("\u{e9}", "\u{e9}"),
  ("e\u{301}", "\u{e9}"),
  ("\u{c9} 1", "\u{e9} 1"),
]

test "no two lines go to places that read alike, and a port that's distinct keeps its name" (
  ports: Ports,
) {
  lines = ports.map(((spelling, is_pair)) => Need {
    kind: tag("dc"),
    port: spellings[spelling].0,
    count: if is_pair { 2 } else { 1 },
  })

  var wires = List<plan.Wire>()
  for need, it in lines { wires.grow_by(it.count, plan.Wire { need, line: 0 }) }
  printed = port_names(Sample { ..a_sample("s", 1), lines }, Hookup { mount: 0, wires })
  expect Set.of(printed.map(name => unicode.name_key(name))).size == wires.size

  meant = wires.map(wire => spellings[ports[wire.need].0].1)
  for at, name in printed {
    read = unicode.name_key(name)
    is_distinct = meant.count(other => other == meant[at]) == 1
    expect (if is_distinct { read } else { read.cut_last(' ').0 }) == meant[at]
  }
}
