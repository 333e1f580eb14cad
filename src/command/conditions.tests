// Tests of temperatures and fields: sharing them, sweeping them, and limits on the field.
import server/scenarios { CommandResult }
import ./entries { FridgeEntry, SampleEntry, a_sample, aurora, lab_of }
import ./runs { refusal, run, with_no_files }

const boreas = FridgeEntry { ..aurora, name: "Boreas", field_mt: [-6000, 6000] }

test "samples whose ranges overlap may measure one after the other" with scenarios {
  qubit = SampleEntry { ..a_sample("qubit", "a"), deadline: "2027-02-02 02:00" }
  film = SampleEntry {
    ..a_sample("film", "b"),
    temperature_mk: [80, 300],
    deadline: "2027-02-02 10:00",
  }

  stdout = """
    Planned 2 of 2 samples, in 1 cooldown.

    COOLDOWNS

    Aurora, Mon 2027-02-01 09:00 to Tue 2027-02-02 15:00
      Sample  Finishes              Deadline              Trapped
      qubit   Tue 2027-02-02 02:00  Tue 2027-02-02 02:00  13h (limit 3d)
      film    Tue 2027-02-02 10:00  Tue 2027-02-02 10:00  5h (limit 3d)

    CALENDAR

    Mon 2027-02-01
      09:00  Aurora  Opening 1: put in qubit, film
      10:00  Aurora  Start cooling
      20:00  Aurora  Cold at 10 mK
      20:00  Aurora  Start qubit at 10 mK and 0 mT

    Tue 2027-02-02
      02:00  Aurora  Finish qubit
      02:00  Aurora  Go to 80 mK and 0 mT
      04:00  Aurora  Start film at 80 mK and 0 mT
      10:00  Aurora  Finish film
      10:00  Aurora  Start warming
      15:00  Aurora  Opening 2: take out qubit, film

    CHECKLISTS

    Opening 1: Aurora, Mon 2027-02-01 09:00
      [ ] Check that Aurora is warm, and open it
      Put in qubit
        [ ] Mount on A
      Put in film
        [ ] Mount on B
      [ ] Close Aurora, and start cooling at Mon 2027-02-01 10:00

    Opening 2: Aurora, Tue 2027-02-02 15:00
      [ ] Check that Aurora is warm, and open it
      Take out qubit
        [ ] Remove from A
      Take out film
        [ ] Remove from B
      [ ] Close Aurora, and leave it warm

    """

  with_no_files(() => {
    expect run("", lab_of([aurora]), [qubit, film]) == CommandResult { stdout }
  })
}

test "a qubit doesn't sit through a neighbor's field that's beyond its limit" with scenarios {
  qubit = SampleEntry { ..a_sample("qubit", "a"), max_field_mt: 0 }
  spin = SampleEntry {
    ..a_sample("spin", "b"),
    field_mt: [5000, 5000],
    deadline: "2027-02-02 04:00",
  }

  stdout = """
    Planned 2 of 2 samples, in 2 cooldowns.

    COOLDOWNS

    Boreas, Mon 2027-02-01 09:00 to Tue 2027-02-02 09:00
      Sample  Finishes              Deadline              Trapped
      spin    Tue 2027-02-02 04:00  Tue 2027-02-02 04:00  5h (limit 3d)

    Boreas, Tue 2027-02-02 09:00 to Wed 2027-02-03 07:00
      Sample  Finishes              Deadline              Trapped
      qubit   Wed 2027-02-03 02:00  Sat 2027-02-20 23:59  5h (limit 3d)

    CALENDAR

    Mon 2027-02-01
      09:00  Boreas  Opening 1: put in spin
      10:00  Boreas  Start cooling
      20:00  Boreas  Cold at 10 mK
      20:00  Boreas  Go to 10 mK and 5000 mT
      22:00  Boreas  Start spin at 10 mK and 5000 mT

    Tue 2027-02-02
      04:00  Boreas  Finish spin
      04:00  Boreas  Go to 0 mT, then start warming
      09:00  Boreas  Opening 2: take out spin; put in qubit
      10:00  Boreas  Start cooling
      20:00  Boreas  Cold at 10 mK
      20:00  Boreas  Start qubit at 10 mK and 0 mT

    Wed 2027-02-03
      02:00  Boreas  Finish qubit
      02:00  Boreas  Start warming
      07:00  Boreas  Opening 3: take out qubit

    CHECKLISTS

    Opening 1: Boreas, Mon 2027-02-01 09:00
      [ ] Check that Boreas is warm, and open it
      Put in spin
        [ ] Mount on B
      [ ] Close Boreas, and start cooling at Mon 2027-02-01 10:00

    Opening 2: Boreas, Tue 2027-02-02 09:00
      [ ] Check that Boreas is warm, and open it
      Take out spin
        [ ] Remove from B
      Put in qubit
        [ ] Mount on A
      [ ] Close Boreas, and start cooling at Tue 2027-02-02 10:00

    Opening 3: Boreas, Wed 2027-02-03 07:00
      [ ] Check that Boreas is warm, and open it
      Take out qubit
        [ ] Remove from A
      [ ] Close Boreas, and leave it warm

    """

  with_no_files(() => {
    expect run("", lab_of([boreas]), [qubit, spin]) == CommandResult { stdout }
  })
}

test "a neighbor's field may be exactly the limit, and counts as it's printed" with scenarios {
  qubit = SampleEntry { ..a_sample("qubit", "a"), max_field_mt: 900 }
  spin = SampleEntry {
    ..a_sample("spin", "b"),
    field_mt: [-1100, -900],
    deadline: "2027-02-02 04:00",
  }

  stdout = """
    Planned 2 of 2 samples, in 1 cooldown.

    COOLDOWNS

    Boreas, Mon 2027-02-01 09:00 to Tue 2027-02-02 17:00
      Sample  Finishes              Deadline              Trapped
      spin    Tue 2027-02-02 04:00  Tue 2027-02-02 04:00  13h (limit 3d)
      qubit   Tue 2027-02-02 12:00  Sat 2027-02-20 23:59  5h (limit 3d)

    CALENDAR

    Mon 2027-02-01
      09:00  Boreas  Opening 1: put in spin, qubit
      10:00  Boreas  Start cooling
      20:00  Boreas  Cold at 10 mK
      20:00  Boreas  Go to 10 mK and -900 mT
      22:00  Boreas  Start spin at 10 mK and -900 mT

    Tue 2027-02-02
      04:00  Boreas  Finish spin
      04:00  Boreas  Go to 10 mK and 0 mT
      06:00  Boreas  Start qubit at 10 mK and 0 mT
      12:00  Boreas  Finish qubit
      12:00  Boreas  Start warming
      17:00  Boreas  Opening 2: take out spin, qubit

    CHECKLISTS

    Opening 1: Boreas, Mon 2027-02-01 09:00
      [ ] Check that Boreas is warm, and open it
      Put in spin
        [ ] Mount on B
      Put in qubit
        [ ] Mount on A
      [ ] Close Boreas, and start cooling at Mon 2027-02-01 10:00

    Opening 2: Boreas, Tue 2027-02-02 17:00
      [ ] Check that Boreas is warm, and open it
      Take out spin
        [ ] Remove from B
      Take out qubit
        [ ] Remove from A
      [ ] Close Boreas, and leave it warm

    """

  with_no_files(() => {
    expect run("", lab_of([boreas]), [qubit, spin]) == CommandResult { stdout }
  })
}

test "a sample whose own field is beyond its limit is bad input" with scenarios {
  spin = SampleEntry { ..a_sample("spin", "a"), field_mt: [-1100, -900], max_field_mt: 1000 }
  message = "samples.json: spin: field_mt must not go beyond max_field_mt"
  with_no_files(() => { expect run("", lab_of([boreas]), [spin]) == refusal(message) })
}

test "a field sweep waits for a magnet that covers all of it" with scenarios {
  one_way = FridgeEntry { ..boreas, field_mt: [0, 6000] }
  cirrus = FridgeEntry {
    ..aurora,
    name: "Cirrus",
    field_mt: [-5000, 5000],
    free_from: "2027-02-02 09:00",
  }

  hall = SampleEntry { ..a_sample("hall", "a"), field_mt: [-5000, 5000], sweeps: ["field"] }
  stdout = """
    Planned 1 of 1 sample, in 1 cooldown.

    COOLDOWNS

    Cirrus, Tue 2027-02-02 09:00 to Wed 2027-02-03 09:00
      Sample  Finishes              Deadline              Trapped
      hall    Wed 2027-02-03 04:00  Sat 2027-02-20 23:59  5h (limit 3d)

    CALENDAR

    Tue 2027-02-02
      09:00  Cirrus  Opening 1: put in hall
      10:00  Cirrus  Start cooling
      20:00  Cirrus  Cold at 10 mK
      20:00  Cirrus  Go to 10 mK and -5000 mT
      22:00  Cirrus  Start hall at 10 mK and -5000 to 5000 mT

    Wed 2027-02-03
      04:00  Cirrus  Finish hall
      04:00  Cirrus  Go to 0 mT, then start warming
      09:00  Cirrus  Opening 2: take out hall

    CHECKLISTS

    Opening 1: Cirrus, Tue 2027-02-02 09:00
      [ ] Check that Cirrus is warm, and open it
      Put in hall
        [ ] Mount on A
      [ ] Close Cirrus, and start cooling at Tue 2027-02-02 10:00

    Opening 2: Cirrus, Wed 2027-02-03 09:00
      [ ] Check that Cirrus is warm, and open it
      Take out hall
        [ ] Remove from A
      [ ] Close Cirrus, and leave it warm

    """

  with_no_files(() => {
    expect run("", lab_of([aurora, one_way, cirrus]), [hall]) == CommandResult { stdout }
  })
}

test "all of a neighbor's sweep counts against a limit, even after the qubit's turn"
    with scenarios {
  qubit = SampleEntry {
    ..a_sample("qubit", "a"),
    max_field_mt: 899.999,
    deadline: "2027-02-02 02:00",
  }

  hall = SampleEntry { ..a_sample("hall", "b"), field_mt: [0, 900], sweeps: ["field"] }
  stdout = """
    Planned 2 of 2 samples, in 2 cooldowns.

    COOLDOWNS

    Boreas, Mon 2027-02-01 09:00 to Tue 2027-02-02 07:00
      Sample  Finishes              Deadline              Trapped
      qubit   Tue 2027-02-02 02:00  Tue 2027-02-02 02:00  5h (limit 3d)

    Boreas, Tue 2027-02-02 07:00 to Wed 2027-02-03 05:00
      Sample  Finishes              Deadline              Trapped
      hall    Wed 2027-02-03 00:00  Sat 2027-02-20 23:59  5h (limit 3d)

    CALENDAR

    Mon 2027-02-01
      09:00  Boreas  Opening 1: put in qubit
      10:00  Boreas  Start cooling
      20:00  Boreas  Cold at 10 mK
      20:00  Boreas  Start qubit at 10 mK and 0 mT

    Tue 2027-02-02
      02:00  Boreas  Finish qubit
      02:00  Boreas  Start warming
      07:00  Boreas  Opening 2: take out qubit; put in hall
      08:00  Boreas  Start cooling
      18:00  Boreas  Cold at 10 mK
      18:00  Boreas  Start hall at 10 mK and 0 to 900 mT

    Wed 2027-02-03
      00:00  Boreas  Finish hall
      00:00  Boreas  Go to 0 mT, then start warming
      05:00  Boreas  Opening 3: take out hall

    CHECKLISTS

    Opening 1: Boreas, Mon 2027-02-01 09:00
      [ ] Check that Boreas is warm, and open it
      Put in qubit
        [ ] Mount on A
      [ ] Close Boreas, and start cooling at Mon 2027-02-01 10:00

    Opening 2: Boreas, Tue 2027-02-02 07:00
      [ ] Check that Boreas is warm, and open it
      Take out qubit
        [ ] Remove from A
      Put in hall
        [ ] Mount on B
      [ ] Close Boreas, and start cooling at Tue 2027-02-02 08:00

    Opening 3: Boreas, Wed 2027-02-03 05:00
      [ ] Check that Boreas is warm, and open it
      Take out hall
        [ ] Remove from B
      [ ] Close Boreas, and leave it warm

    """

  with_no_files(() => {
    expect run("", lab_of([boreas]), [qubit, hall]) == CommandResult { stdout }
  })
}

test "each range that a refrigerator can't sweep is named" with scenarios {
  warmer = FridgeEntry { ..boreas, temperature_mk: [25, 1500], field_mt: [0, 6000] }
  hall = SampleEntry {
    ..a_sample("hall", "a"),
    field_mt: [-5000, 5000],
    sweeps: ["field", "temperature"],
    temperature_mk: [25, 1200],
  }

  stdout = """
    Planned 0 of 1 sample, in 0 cooldowns.

    LEFT OUT

    hall, due Sat 2027-02-20 23:59
      Aurora can't sweep 25 to 1200 mK
      Aurora can't sweep -5000 to 5000 mT
      Boreas can't sweep -5000 to 5000 mT

    """

  with_no_files(() => {
    expect run("", lab_of([aurora, warmer]), [hall]) == CommandResult { exit_code: 1, stdout }
  })
}

test "a sweep measures alone, whatever measures_alone says" with scenarios {
  film = SampleEntry {
    ..a_sample("film", "b"),
    sweeps: ["temperature"],
    measures_alone: false,
    temperature_mk: [10, 500],
    deadline: "2027-02-02 02:00",
  }

  stdout = """
    Planned 2 of 2 samples, in 1 cooldown.

    COOLDOWNS

    Aurora, Mon 2027-02-01 09:00 to Tue 2027-02-02 15:00
      Sample  Finishes              Deadline              Trapped
      film    Tue 2027-02-02 02:00  Tue 2027-02-02 02:00  13h (limit 3d)
      qubit   Tue 2027-02-02 10:00  Sat 2027-02-20 23:59  5h (limit 3d)

    CALENDAR

    Mon 2027-02-01
      09:00  Aurora  Opening 1: put in film, qubit
      10:00  Aurora  Start cooling
      20:00  Aurora  Cold at 10 mK
      20:00  Aurora  Start film at 10 to 500 mK and 0 mT

    Tue 2027-02-02
      02:00  Aurora  Finish film
      02:00  Aurora  Go to 10 mK and 0 mT
      04:00  Aurora  Start qubit at 10 mK and 0 mT
      10:00  Aurora  Finish qubit
      10:00  Aurora  Start warming
      15:00  Aurora  Opening 2: take out film, qubit

    CHECKLISTS

    Opening 1: Aurora, Mon 2027-02-01 09:00
      [ ] Check that Aurora is warm, and open it
      Put in film
        [ ] Mount on B
      Put in qubit
        [ ] Mount on A
      [ ] Close Aurora, and start cooling at Mon 2027-02-01 10:00

    Opening 2: Aurora, Tue 2027-02-02 15:00
      [ ] Check that Aurora is warm, and open it
      Take out film
        [ ] Remove from B
      Take out qubit
        [ ] Remove from A
      [ ] Close Aurora, and leave it warm

    """

  with_no_files(() => {
    expect run("", lab_of([aurora]), [a_sample("qubit", "a"), film]) == CommandResult { stdout }
  })
}
