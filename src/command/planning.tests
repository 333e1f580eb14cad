// Tests of planning afresh: who goes in when, on what wiring, and who is left out.
import json
import server/scenarios { CommandResult, run_command, write_file }
import ./entries {
  FridgeEntry, HoursEntry, LabEntry, LinesEntry, NeedEntry, SampleEntry, a_sample, aurora, lab_of,
  vna,
}
import ./labs { queue, queue_lab, thursday }
import ./runs { example_lab, example_samples, run, with_example, with_no_files }

test "the example is planned" with scenarios {
  with_example(() => {
    outcome = run_command("lab.json samples.json")
    expect outcome.exit_code == 0 and outcome.stdout.starts_with("Planned 6 of 6 samples")
  })
}

test "no samples make an empty plan" with scenarios {
  with_example(() => {
    write_file("none.json", "[]")
    expect run_command("lab.json none.json")
      == CommandResult { stdout: "Planned 0 of 0 samples, in 0 cooldowns.\n" }
  })
}

test "a queue is planned by its deadlines" with scenarios {
  stdout = """
    Planned 3 of 3 samples, in 3 cooldowns.

    COOLDOWNS

    Aurora, Mon 2027-02-01 09:00 to Tue 2027-02-02 09:00
      Sample         Finishes              Deadline              Trapped
      qubit (Amara)  Tue 2027-02-02 04:00  Tue 2027-02-02 04:00  5h (limit 3d)

    Aurora, Tue 2027-02-02 09:00 to Wed 2027-02-03 07:00
      Sample      Finishes              Deadline              Trapped
      film (Ben)  Wed 2027-02-03 02:00  Wed 2027-02-03 02:00  5h (limit 3d)

    Aurora, Wed 2027-02-03 07:00 to Thu 2027-02-04 07:00
      Sample  Finishes              Deadline              Trapped
      dot     Thu 2027-02-04 02:00  Sat 2027-02-20 23:59  5h (limit 3d)

    CALENDAR

    Mon 2027-02-01
      09:00  Aurora  Opening 1: put in qubit
      10:00  Aurora  Start cooling
      20:00  Aurora  Cold at 10 mK
      20:00  Aurora  Start qubit at 10 mK and 0 mT

    Tue 2027-02-02
      04:00  Aurora  Finish qubit
      04:00  Aurora  Start warming
      09:00  Aurora  Opening 2: take out qubit; put in film
      10:00  Aurora  Start cooling
      20:00  Aurora  Cold at 10 mK
      20:00  Aurora  Start film at 10 mK and 0 mT

    Wed 2027-02-03
      02:00  Aurora  Finish film
      02:00  Aurora  Start warming
      07:00  Aurora  Opening 3: take out film; put in dot
      08:00  Aurora  Start cooling
      18:00  Aurora  Cold at 10 mK
      18:00  Aurora  Start dot at 10 mK and 0 mT

    Thu 2027-02-04
      02:00  Aurora  Finish dot
      02:00  Aurora  Start warming
      07:00  Aurora  Opening 4: take out dot

    CHECKLISTS

    Opening 1: Aurora, Mon 2027-02-01 09:00
      [ ] Check that Aurora is warm, and open it
      Put in qubit (Amara)
        [ ] Mount on A
      [ ] Close Aurora, and start cooling at Mon 2027-02-01 10:00

    Opening 2: Aurora, Tue 2027-02-02 09:00
      [ ] Check that Aurora is warm, and open it
      Take out qubit (Amara)
        [ ] Remove from A
      Put in film (Ben)
        [ ] Mount on A
      [ ] Close Aurora, and start cooling at Tue 2027-02-02 10:00

    Opening 3: Aurora, Wed 2027-02-03 07:00
      [ ] Check that Aurora is warm, and open it
      Take out film (Ben)
        [ ] Remove from A
      Put in dot
        [ ] Mount on A
      [ ] Close Aurora, and start cooling at Wed 2027-02-03 08:00

    Opening 4: Aurora, Thu 2027-02-04 07:00
      [ ] Check that Aurora is warm, and open it
      Take out dot
        [ ] Remove from A
      [ ] Close Aurora, and leave it warm

    """

  with_no_files(() => {
    expect run("--save plan", queue_lab, queue) == CommandResult { stdout }
  })
}

test "a sample that's left out is named first, and the exit code is 1" with scenarios {
  rush = SampleEntry {
    name: "rush",
    owner: "Eli",
    size_mm: [5, 5, 5],
    lines: [],
    temperature_mk: [0, 20],
    measuring_time: "1h",
    deadline: "2027-01-12",
  }

  with_example(() => {
    write_file("late.json", json.encode([rush]))
    outcome = run_command("lab.json samples.json late.json")
    expect outcome.exit_code == 1 and outcome.stderr == ""
    expect outcome.stdout.starts_with("""
      Planned 6 of 7 samples, in 4 cooldowns.

      LEFT OUT

      rush (Eli), due Tue 2027-01-12 23:59
        Aurora couldn't finish it until Wed 2027-01-13 02:00, even with the lab to itself
        Boreas can't hold 0 to 20 mK

      COOLDOWNS
      """)
  })
}

test "dates and lengths at the far end of the calendar are planned or explained" with scenarios {
  with_no_files(() => {
    var home = example_lab()
    expect run("--effort 0", home, example_samples(year: 9999)).exit_code == 0

    home.fridges[0].cool_time = "9000y"
    expect run("--effort 0", home, example_samples(year: 9999)).stdout
      .contains("Aurora couldn't finish it before the year 10000")
  })
}

test "a turn is put off so that a weekend and a holiday don't trap its sample too long"
    with scenarios {
  hours = HoursEntry {
    days: ["mon", "tue", "wed", "thu", "fri"],
    from: "09:00",
    until: "17:00",
    holidays: ["2027-02-08"],
  }

  home = LabEntry { ..lab_of([aurora]).at("02-05 07:00"), working_hours: hours }
  qubit = SampleEntry { ..a_sample("qubit", "a"), deadline: "2027-02-06 09:00" }
  stdout = """
    Planned 1 of 1 sample, in 1 cooldown.

    COOLDOWNS

    Aurora, Fri 2027-02-05 09:00 to Tue 2027-02-09 09:00
      Sample  Finishes              Deadline              Trapped
      qubit   Sat 2027-02-06 09:00  Sat 2027-02-06 09:00  3d (limit 3d)

    CALENDAR

    Fri 2027-02-05
      09:00  Aurora  Opening 1: put in qubit
      10:00  Aurora  Start cooling
      20:00  Aurora  Cold at 10 mK

    Sat 2027-02-06
      03:00  Aurora  Start qubit at 10 mK and 0 mT
      09:00  Aurora  Finish qubit
      09:00  Aurora  Start warming

    Tue 2027-02-09
      09:00  Aurora  Opening 2: take out qubit

    CHECKLISTS

    Opening 1: Aurora, Fri 2027-02-05 09:00
      [ ] Check that Aurora is warm, and open it
      Put in qubit
        [ ] Mount on A
      [ ] Close Aurora, and start cooling at Fri 2027-02-05 10:00

    Opening 2: Aurora, Tue 2027-02-09 09:00
      [ ] Check that Aurora is warm, and open it
      Take out qubit
        [ ] Remove from A
      [ ] Close Aurora, and leave it warm

    """

  with_no_files(() => { expect run("", home, [qubit]) == CommandResult { stdout } })
}

test "a sample doesn't wait for company if that costs more than a cooldown" with scenarios {
  home = LabEntry { ..lab_of([aurora]), cooldown_cost: "2d 23h" }
  film = SampleEntry { ..a_sample("film", "b"), ready: thursday }
  stdout = """
    Planned 2 of 2 samples, in 2 cooldowns.

    COOLDOWNS

    Aurora, Mon 2027-02-01 09:00 to Tue 2027-02-02 07:00
      Sample  Finishes              Deadline              Trapped
      qubit   Tue 2027-02-02 02:00  Sat 2027-02-20 23:59  5h (limit 3d)

    Aurora, Thu 2027-02-04 09:00 to Fri 2027-02-05 07:00
      Sample  Finishes              Deadline              Trapped
      film    Fri 2027-02-05 02:00  Sat 2027-02-20 23:59  5h (limit 3d)

    CALENDAR

    Mon 2027-02-01
      09:00  Aurora  Opening 1: put in qubit
      10:00  Aurora  Start cooling
      20:00  Aurora  Cold at 10 mK
      20:00  Aurora  Start qubit at 10 mK and 0 mT

    Tue 2027-02-02
      02:00  Aurora  Finish qubit
      02:00  Aurora  Start warming
      07:00  Aurora  Opening 2: take out qubit

    Thu 2027-02-04
      09:00  Aurora  Opening 3: put in film
      10:00  Aurora  Start cooling
      20:00  Aurora  Cold at 10 mK
      20:00  Aurora  Start film at 10 mK and 0 mT

    Fri 2027-02-05
      02:00  Aurora  Finish film
      02:00  Aurora  Start warming
      07:00  Aurora  Opening 4: take out film

    CHECKLISTS

    Opening 1: Aurora, Mon 2027-02-01 09:00
      [ ] Check that Aurora is warm, and open it
      Put in qubit
        [ ] Mount on A
      [ ] Close Aurora, and start cooling at Mon 2027-02-01 10:00

    Opening 2: Aurora, Tue 2027-02-02 07:00
      [ ] Check that Aurora is warm, and open it
      Take out qubit
        [ ] Remove from A
      [ ] Close Aurora, and leave it warm

    Opening 3: Aurora, Thu 2027-02-04 09:00
      [ ] Check that Aurora is warm, and open it
      Put in film
        [ ] Mount on B
      [ ] Close Aurora, and start cooling at Thu 2027-02-04 10:00

    Opening 4: Aurora, Fri 2027-02-05 07:00
      [ ] Check that Aurora is warm, and open it
      Take out film
        [ ] Remove from B
      [ ] Close Aurora, and leave it warm

    """

  with_no_files(() => {
    expect run("", home, [a_sample("qubit", "a"), film]) == CommandResult { stdout }
  })
}

const rated_lines = FridgeEntry {
  ..aurora,
  lines: [
    LinesEntry { names: ["D1"], kind: "drive", band_ghz: [1, 18], attenuation_db: 60 },
    LinesEntry {
      names: ["D2"],
      kind: "Drive",
      band_ghz: [4, 8],
      attenuation_db: 60,
      features: ["IR filter"],
    },
    LinesEntry { names: ["C1"], kind: "dc", max_current_ma: 20 },
    LinesEntry { names: ["C2", "C3"], kind: "dc", max_current_ma: 0.5 },
  ],
}

test "each line goes to the need that only it meets, and like ports are numbered" with scenarios {
  qubit = SampleEntry {
    ..a_sample("qubit", "a"),
    lines: [NeedEntry { kind: "drive", port: "XY", band_ghz: [4, 8], attenuation_db: [60, 70] }],
  }

  dot = SampleEntry {
    ..a_sample("dot", "b"),
    lines: [
      NeedEntry { kind: "drive", band_ghz: [10, 12] },
      NeedEntry { kind: "dc", port: "gate", count: 2 },
      NeedEntry { kind: "dc", port: "Gate 1", current_ma: 10 },
    ],
  }

  stdout = """
    Planned 2 of 2 samples, in 1 cooldown.

    COOLDOWNS

    Aurora, Mon 2027-02-01 09:00 to Tue 2027-02-02 07:00
      Sample  Finishes              Deadline              Trapped
      qubit   Tue 2027-02-02 02:00  Sat 2027-02-20 23:59  5h (limit 3d)
      dot     Tue 2027-02-02 02:00  Sat 2027-02-20 23:59  5h (limit 3d)

    CALENDAR

    Mon 2027-02-01
      09:00  Aurora  Opening 1: put in qubit, dot
      10:00  Aurora  Start cooling
      20:00  Aurora  Cold at 10 mK
      20:00  Aurora  Start qubit at 10 mK and 0 mT
      20:00  Aurora  Start dot at 10 mK and 0 mT

    Tue 2027-02-02
      02:00  Aurora  Finish qubit
      02:00  Aurora  Finish dot
      02:00  Aurora  Start warming
      07:00  Aurora  Opening 2: take out qubit, dot

    CHECKLISTS

    Opening 1: Aurora, Mon 2027-02-01 09:00
      [ ] Check that Aurora is warm, and open it
      Put in qubit
        [ ] Mount on A
        [ ] Connect D2 to XY  (drive, 4 to 8 GHz, 60 dB, ir filter)
      Put in dot
        [ ] Mount on B
        [ ] Connect D1 to drive   (drive, 1 to 18 GHz, 60 dB)
        [ ] Connect C2 to gate 2  (dc, up to 0.5 mA)
        [ ] Connect C3 to gate 3  (dc, up to 0.5 mA)
        [ ] Connect C1 to Gate 1  (dc, up to 20 mA)
      [ ] Close Aurora, and start cooling at Mon 2027-02-01 10:00

    Opening 2: Aurora, Tue 2027-02-02 07:00
      [ ] Check that Aurora is warm, and open it
      Take out qubit
        [ ] Disconnect D2 from XY
        [ ] Remove from A
      Take out dot
        [ ] Disconnect D1 from drive
        [ ] Disconnect C2 from gate 2
        [ ] Disconnect C3 from gate 3
        [ ] Disconnect C1 from Gate 1
        [ ] Remove from B
      [ ] Close Aurora, and leave it warm

    """

  with_no_files(() => {
    expect run("", lab_of([rated_lines]), [qubit, dot]) == CommandResult { stdout }
  })
}

test "a sample that's left out is told all that the lab lacks for it" with scenarios {
  home = LabEntry { ..lab_of([rated_lines]), instruments: [vna] }
  cavity = SampleEntry {
    ..a_sample("cavity", "a"),
    size_mm: [10, 10, 20.001],
    lines: [NeedEntry { kind: "dc", count: 2, current_ma: 1 }],
    instruments: ["vna", "VNA"],
    max_trapped: "4h 59m",
  }

  mixer = SampleEntry {
    ..a_sample("mixer", "b"),
    owner: "Eve",
    lines: [
      NeedEntry { kind: "drive", band_ghz: [2, 3] },
      NeedEntry { kind: "drive", band_ghz: [10, 12] },
    ],
  }

  stdout = """
    Planned 0 of 2 samples, in 0 cooldowns.

    LEFT OUT

    cavity, due Sat 2027-02-20 23:59
      It needs 2 instruments of the kind vna, and the lab has 1
      Aurora has no mount that's large enough and has: a
      Aurora has 1 line to meet this need: 2 dc, 1 mA
      Aurora takes 5h to warm, and the sample may be trapped for only 4h 59m

    mixer (Eve), due Sat 2027-02-20 23:59
      Aurora has lines for each need, but not for all of them at once

    """

  with_no_files(() => {
    expect run("", home, [cavity, mixer]) == CommandResult { exit_code: 1, stdout }
  })
}
