import ./fixtures { a_fridge, a_lab, a_sample, hour, range, tag }
import ./lab { Instrument }

fn wanting(temperature_mk: Range, field_mt: Range) -> Sample {
  Sample { ..a_sample("s", 1), temperature_mk, field_mt }
}

fn conditions_of(samples: [Sample], sharing: Sharing = :shared) -> List<(Amount, Amount)>? {
  members = List<Size>.filled_by(samples.size, at => at)
  chosen = try choose_conditions(a_fridge("Ada"), samples, members, sharing)
  chosen.map(each_one => (each_one.temperature_mk, each_one.field_mt))
}

test "samples share the coldest temperature and the weakest field that suit them all" {
  easy = wanting(range(0, 100), range(-300, 300))
  expect conditions_of([easy]) == [(10, 0)]
  expect conditions_of([easy, wanting(range(50, 200), range(-400, -20))]) == [(50, -20), (50, -20)]
}

test "on its own, each gets the coldest temperature and the weakest field that suit it" {
  pair = [wanting(range(0, 100), range(-300, 300)), wanting(range(50, 200), range(-400, -20))]
  expect conditions_of(pair, :own) == [(10, 0), (50, -20)]
}

test "a sample that overlaps two others shares conditions with only one" {
  ranges = [range(15, 50), range(10, 20), range(40, 60)]
  expect conditions_of(ranges.map(it => wanting(it, range(0, 0)))) == [(15, 0), (15, 0), (40, 0)]
}

test "conditions that the refrigerator can't reach are refused" {
  expect conditions_of([wanting(range(0, 9), range(0, 0))]) is none
  expect conditions_of([wanting(range(0, 20), range(501, 600))]) is none
}

const base = Conditions { temperature_mk: 10, field_mt: 0 }

fn turn_for(home: Lab, sample: Sample, neighbors: [Turn], bookings: [Booking]) -> Turn? {
  request = Request { sample: 0, conditions: base, earliest: 0 }
  earliest_turn(
    home,
    Room(home),
    [sample, a_sample("other", 5)],
    a_fridge("Ada"),
    neighbors,
    bookings,
    request,
  )
}

test "a turn waits for a neighbor with other conditions, and for the refrigerator to settle" {
  sample = a_sample("s", 2)
  alike = Turn { sample: 1, start: 2 * hour, end: 7 * hour, conditions: base, instruments: [] }
  warmer = Turn { ..alike, conditions: Conditions { ..base, temperature_mk: 50 } }
  expect turn_for(a_lab(), sample, [alike], [])?.start == 0
  expect turn_for(a_lab(), sample, [warmer], [])?.start == 8 * hour
  expect turn_for(a_lab(), sample, [Turn { ..warmer, start: 3 * hour }], [])?.start == 0
  expect turn_for(a_lab(), Sample { ..sample, measures_alone: true }, [alike], [])?.start
    == 8 * hour
  expect turn_for(a_lab(), Sample { ..sample, deadline: 10 * hour - 1 }, [warmer], []) is none
}

type Small = Int where 0 <= it <= 12
type OneOfThree = Int where 0 <= it <= 2

test "a turn begins in the first hour when enough instruments are free throughout" (
  taken: List<(OneOfThree, Small, Small)>,
  spare: OneOfThree,
) {
  instruments = List.filled(3, Instrument { name: "VNA", kind: tag("vna"), free_from: 0 })
  sample = Sample { ..a_sample("s", 3), instruments: List.filled(3 - spare, tag("vna")) }
  bookings = taken.map(((instrument, start, length)) => Booking {
    instrument,
    start: 2 * start * hour,
    end: (2 * start + length + 1) * hour,
  })

  var first = 0
  while [0, 1, 2].count(
    at => bookings.any(b => b.instrument == at and b.start < first + 3 * hour and first < b.end)
  ) > spare {
    first += hour
  }

  expect turn_for(Lab { ..a_lab(), instruments }, sample, [], bookings)?.start == first
}

test "a sample that wants more instruments than there are gets no turn" {
  sample = Sample { ..a_sample("s", 1), instruments: [tag("vna"), tag(each("vna", "awg"))] }
  expect turn_for(a_lab(), sample, [], []) is none
}
