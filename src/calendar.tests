import ./fixtures { a_lab, a_sample, range, tag }
import ./search

test "the calendar has each opening, change of conditions and turn" {
  home = a_lab()
  samples: List<Sample> = [
    Sample { ..a_sample("qubit", 10), instruments: [tag("vna")], deadline: 34 * 60 },
    Sample { ..a_sample("spin", 5), field_mt: range(250.5, 300), deadline: 40 * 60 },
    Sample { ..a_sample("next", 1), ready: 30 * 60 },
  ]

  expect render(home, samples, search.make_plan(home, samples)) == """
    CALENDAR

    Thu 1970-01-01
      00:00  Ada  Opening 1: put in qubit, spin
      04:00  Ada  Start cooling

    Fri 1970-01-02
      00:00  Ada  Cold at 10 mK
      00:00  Ada  Start qubit at 10 mK and 0 mT, on VNA
      10:00  Ada  Finish qubit
      10:00  Ada  Go to 10 mK and 250.5 mT
      11:00  Ada  Start spin at 10 mK and 250.5 mT
      16:00  Ada  Finish spin
      16:00  Ada  Go to 0 mT, then start warming

    Sat 1970-01-03
      04:00  Ada  Opening 2: take out qubit, spin; put in next
      08:00  Ada  Start cooling

    Sun 1970-01-04
      04:00  Ada  Cold at 10 mK
      04:00  Ada  Start next at 10 mK and 0 mT
      05:00  Ada  Finish next
      05:00  Ada  Start warming
      17:00  Ada  Opening 3: take out next

    """
}

test "conditions are set again after a sample that may have swept them" {
  home = a_lab()
  samples = [
    Sample { ..a_sample("sweep", 2), measures_alone: true, deadline: 26 * 60 },
    a_sample("qubit", 2),
  ]
  expect render(home, samples, search.make_plan(home, samples)).contains(
    "02:00  Ada  Finish sweep\n  02:00  Ada  Go to 10 mK and 0 mT\n  03:00  Ada  Start qubit"
  )
}
