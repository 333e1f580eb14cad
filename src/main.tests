// These tests run the real main on a simulated machine.
import json
import server/scenarios { CommandResult, run_command, start_command, write_file }
import ./command/entries { FridgeEntry, LabEntry, SampleEntry, a_mount, a_sample, aurora, lab_of }
import ./command/labs {
  monday_qubit, queue, queue_lab, three_mounts, thursday, thursday_dot, thursday_film, week,
  week_lab,
}
import ./command/runs {
  example_lab, example_samples, keep, keep_and_save, lab_file, refusal, samples_file, with_example,
  with_no_files, with_saved,
}

test "the example is planned" with scenarios {
  with_example(() => {
    outcome = run_command("lab.json samples.json")
    expect outcome.exit_code == 0 and outcome.stdout.starts_with("Planned 6 of 6 samples")
  })
}

test "a sample that's left out is named first, and the exit code is 1" with scenarios {
  rush = SampleEntry {
    name: "rush",
    owner: "Eli",
    size_mm: [5, 5, 5],
    lines: [],
    temperature_mk: [0, 20],
    measuring_time: "1h",
    deadline: "2027-01-12",
  }

  with_example(() => {
    write_file("late.json", json.encode([rush]))
    outcome = run_command("lab.json samples.json late.json")
    expect outcome.exit_code == 1 and outcome.stderr == ""
    expect outcome.stdout.starts_with("""
      Planned 6 of 7 samples, in 4 cooldowns.

      LEFT OUT

      rush (Eli), due Tue 2027-01-12 23:59
        Aurora couldn't finish it until Wed 2027-01-13 02:00, even with the lab to itself
        Boreas can't hold 0 to 20 mK

      COOLDOWNS
      """)
  })
}

test "no samples make an empty plan" with scenarios {
  with_example(() => {
    write_file("none.json", "[]")
    expect run_command("lab.json none.json")
      == CommandResult { stdout: "Planned 0 of 0 samples, in 0 cooldowns.\n" }
  })
}

test "bad input is blamed on its file" with scenarios {
  with_example(() => {
    write_file("more.json", samples_file)
    expect run_command("lab.json x") == refusal("x: no such file or folder")
    expect run_command("lab.json samples.json more.json")
      == refusal("more.json: two samples are both named transmon-7")

    var home = example_lab()
    home.fridges[0].cool_time = "0h"
    expect runs.run("", home, example_samples())
      == refusal("lab.json: Aurora: cool_time must be at least a minute")
  })
}

test "both kinds of file are needed" with scenarios {
  with_example(() => {
    expect run_command("lab.json").exit_code == 2
    expect run_command("--help").stdout.contains("LAB SAMPLES")
  })
}

test "a reader that goes away ends the tool with 141" with scenarios {
  with_example(() => {
    process = start_command("lab.json samples.json")
    process.close_output()
    expect process.wait_for_exit(1m) == 141
  })
}

test "dates and lengths at the far end of the calendar are planned or explained" with scenarios {
  with_no_files(() => {
    var home = example_lab()
    expect runs.run("--effort 0", home, example_samples(year: 9999)).exit_code == 0

    home.fridges[0].cool_time = "9000y"
    expect runs.run("--effort 0", home, example_samples(year: 9999)).stdout
      .contains("Aurora couldn't finish it before the year 10000")
  })
}

const weekly = "--effort 1 {keep_and_save} lab.json samples.json"

test "with unchanged files, keeping a plan changes nothing" with scenarios {
  with_example(() => {
    first = run_command("--effort 0 --save plan lab.json samples.json")
    file = scenarios.read_file("plan")
    expect run_command(weekly) == first and scenarios.read_file("plan") == file
  })
}

test "a missing or damaged plan is bad input, and is left as it is" with scenarios {
  with_example(() => {
    expect run_command(weekly) == refusal("plan: no such file or folder")
    damaged = each("", "\{}", lab_file)
    write_file("plan", damaged)
    expect run_command(weekly) == refusal("plan: this isn't a saved plan, or it's damaged")
    expect scenarios.read_file("plan") == damaged
  })
}

const boreas = FridgeEntry { ..aurora, name: "Boreas", field_mt: [-6000, 6000] }

test "a qubit doesn't sit through a neighbor's field that's beyond its limit" with scenarios {
  qubit = SampleEntry { ..a_sample("qubit", "a"), max_field_mt: 0 }
  spin = SampleEntry {
    ..a_sample("spin", "b"),
    field_mt: [5000, 5000],
    deadline: "2027-02-02 04:00",
  }

  stdout = """
    Planned 2 of 2 samples, in 2 cooldowns.

    COOLDOWNS

    Boreas, Mon 2027-02-01 09:00 to Tue 2027-02-02 09:00
      Sample  Finishes              Deadline              Trapped
      spin    Tue 2027-02-02 04:00  Tue 2027-02-02 04:00  5h (limit 3d)

    Boreas, Tue 2027-02-02 09:00 to Wed 2027-02-03 07:00
      Sample  Finishes              Deadline              Trapped
      qubit   Wed 2027-02-03 02:00  Sat 2027-02-20 23:59  5h (limit 3d)

    CALENDAR

    Mon 2027-02-01
      09:00  Boreas  Opening 1: put in spin
      10:00  Boreas  Start cooling
      20:00  Boreas  Cold at 10 mK
      20:00  Boreas  Go to 10 mK and 5000 mT
      22:00  Boreas  Start spin at 10 mK and 5000 mT

    Tue 2027-02-02
      04:00  Boreas  Finish spin
      04:00  Boreas  Go to 0 mT, then start warming
      09:00  Boreas  Opening 2: take out spin; put in qubit
      10:00  Boreas  Start cooling
      20:00  Boreas  Cold at 10 mK
      20:00  Boreas  Start qubit at 10 mK and 0 mT

    Wed 2027-02-03
      02:00  Boreas  Finish qubit
      02:00  Boreas  Start warming
      07:00  Boreas  Opening 3: take out qubit

    CHECKLISTS

    Opening 1: Boreas, Mon 2027-02-01 09:00
      [ ] Check that Boreas is warm, and open it
      Put in spin
        [ ] Mount on B
      [ ] Close Boreas, and start cooling at Mon 2027-02-01 10:00

    Opening 2: Boreas, Tue 2027-02-02 09:00
      [ ] Check that Boreas is warm, and open it
      Take out spin
        [ ] Remove from B
      Put in qubit
        [ ] Mount on A
      [ ] Close Boreas, and start cooling at Tue 2027-02-02 10:00

    Opening 3: Boreas, Wed 2027-02-03 07:00
      [ ] Check that Boreas is warm, and open it
      Take out qubit
        [ ] Remove from A
      [ ] Close Boreas, and leave it warm

    """

  with_no_files(() => {
    expect runs.run("", lab_of([boreas]), [qubit, spin]) == CommandResult { stdout }
  })
}

test "a neighbor's field may be exactly the limit, and counts as it's printed" with scenarios {
  qubit = SampleEntry { ..a_sample("qubit", "a"), max_field_mt: 900 }
  spin = SampleEntry {
    ..a_sample("spin", "b"),
    field_mt: [-1100, -900],
    deadline: "2027-02-02 04:00",
  }

  stdout = """
    Planned 2 of 2 samples, in 1 cooldown.

    COOLDOWNS

    Boreas, Mon 2027-02-01 09:00 to Tue 2027-02-02 17:00
      Sample  Finishes              Deadline              Trapped
      spin    Tue 2027-02-02 04:00  Tue 2027-02-02 04:00  13h (limit 3d)
      qubit   Tue 2027-02-02 12:00  Sat 2027-02-20 23:59  5h (limit 3d)

    CALENDAR

    Mon 2027-02-01
      09:00  Boreas  Opening 1: put in spin, qubit
      10:00  Boreas  Start cooling
      20:00  Boreas  Cold at 10 mK
      20:00  Boreas  Go to 10 mK and -900 mT
      22:00  Boreas  Start spin at 10 mK and -900 mT

    Tue 2027-02-02
      04:00  Boreas  Finish spin
      04:00  Boreas  Go to 10 mK and 0 mT
      06:00  Boreas  Start qubit at 10 mK and 0 mT
      12:00  Boreas  Finish qubit
      12:00  Boreas  Start warming
      17:00  Boreas  Opening 2: take out spin, qubit

    CHECKLISTS

    Opening 1: Boreas, Mon 2027-02-01 09:00
      [ ] Check that Boreas is warm, and open it
      Put in spin
        [ ] Mount on B
      Put in qubit
        [ ] Mount on A
      [ ] Close Boreas, and start cooling at Mon 2027-02-01 10:00

    Opening 2: Boreas, Tue 2027-02-02 17:00
      [ ] Check that Boreas is warm, and open it
      Take out spin
        [ ] Remove from B
      Take out qubit
        [ ] Remove from A
      [ ] Close Boreas, and leave it warm

    """

  with_no_files(() => {
    expect runs.run("", lab_of([boreas]), [qubit, spin]) == CommandResult { stdout }
  })
}

test "a sample whose own field is beyond its limit is bad input" with scenarios {
  spin = SampleEntry { ..a_sample("spin", "a"), field_mt: [-1100, -900], max_field_mt: 1000 }
  message = "samples.json: spin: field_mt must not go beyond max_field_mt"
  with_no_files(() => {
    expect runs.run("", lab_of([boreas]), [spin]) == refusal(message)
  })
}

test "a field sweep waits for a magnet that covers all of it" with scenarios {
  one_way = FridgeEntry { ..boreas, field_mt: [0, 6000] }
  cirrus = FridgeEntry {
    ..aurora,
    name: "Cirrus",
    field_mt: [-5000, 5000],
    free_from: "2027-02-02 09:00",
  }

  hall = SampleEntry { ..a_sample("hall", "a"), field_mt: [-5000, 5000], sweeps: ["field"] }
  stdout = """
    Planned 1 of 1 sample, in 1 cooldown.

    COOLDOWNS

    Cirrus, Tue 2027-02-02 09:00 to Wed 2027-02-03 09:00
      Sample  Finishes              Deadline              Trapped
      hall    Wed 2027-02-03 04:00  Sat 2027-02-20 23:59  5h (limit 3d)

    CALENDAR

    Tue 2027-02-02
      09:00  Cirrus  Opening 1: put in hall
      10:00  Cirrus  Start cooling
      20:00  Cirrus  Cold at 10 mK
      20:00  Cirrus  Go to 10 mK and -5000 mT
      22:00  Cirrus  Start hall at 10 mK and -5000 to 5000 mT

    Wed 2027-02-03
      04:00  Cirrus  Finish hall
      04:00  Cirrus  Go to 0 mT, then start warming
      09:00  Cirrus  Opening 2: take out hall

    CHECKLISTS

    Opening 1: Cirrus, Tue 2027-02-02 09:00
      [ ] Check that Cirrus is warm, and open it
      Put in hall
        [ ] Mount on A
      [ ] Close Cirrus, and start cooling at Tue 2027-02-02 10:00

    Opening 2: Cirrus, Wed 2027-02-03 09:00
      [ ] Check that Cirrus is warm, and open it
      Take out hall
        [ ] Remove from A
      [ ] Close Cirrus, and leave it warm

    """

  with_no_files(() => {
    expect runs.run("", lab_of([aurora, one_way, cirrus]), [hall]) == CommandResult { stdout }
  })
}

test "all of a neighbor's sweep counts against a limit, even after the qubit's turn"
    with scenarios {
  qubit = SampleEntry {
    ..a_sample("qubit", "a"),
    max_field_mt: 899.999,
    deadline: "2027-02-02 02:00",
  }

  hall = SampleEntry { ..a_sample("hall", "b"), field_mt: [0, 900], sweeps: ["field"] }
  stdout = """
    Planned 2 of 2 samples, in 2 cooldowns.

    COOLDOWNS

    Boreas, Mon 2027-02-01 09:00 to Tue 2027-02-02 07:00
      Sample  Finishes              Deadline              Trapped
      qubit   Tue 2027-02-02 02:00  Tue 2027-02-02 02:00  5h (limit 3d)

    Boreas, Tue 2027-02-02 07:00 to Wed 2027-02-03 05:00
      Sample  Finishes              Deadline              Trapped
      hall    Wed 2027-02-03 00:00  Sat 2027-02-20 23:59  5h (limit 3d)

    CALENDAR

    Mon 2027-02-01
      09:00  Boreas  Opening 1: put in qubit
      10:00  Boreas  Start cooling
      20:00  Boreas  Cold at 10 mK
      20:00  Boreas  Start qubit at 10 mK and 0 mT

    Tue 2027-02-02
      02:00  Boreas  Finish qubit
      02:00  Boreas  Start warming
      07:00  Boreas  Opening 2: take out qubit; put in hall
      08:00  Boreas  Start cooling
      18:00  Boreas  Cold at 10 mK
      18:00  Boreas  Start hall at 10 mK and 0 to 900 mT

    Wed 2027-02-03
      00:00  Boreas  Finish hall
      00:00  Boreas  Go to 0 mT, then start warming
      05:00  Boreas  Opening 3: take out hall

    CHECKLISTS

    Opening 1: Boreas, Mon 2027-02-01 09:00
      [ ] Check that Boreas is warm, and open it
      Put in qubit
        [ ] Mount on A
      [ ] Close Boreas, and start cooling at Mon 2027-02-01 10:00

    Opening 2: Boreas, Tue 2027-02-02 07:00
      [ ] Check that Boreas is warm, and open it
      Take out qubit
        [ ] Remove from A
      Put in hall
        [ ] Mount on B
      [ ] Close Boreas, and start cooling at Tue 2027-02-02 08:00

    Opening 3: Boreas, Wed 2027-02-03 05:00
      [ ] Check that Boreas is warm, and open it
      Take out hall
        [ ] Remove from B
      [ ] Close Boreas, and leave it warm

    """

  with_no_files(() => {
    expect runs.run("", lab_of([boreas]), [qubit, hall]) == CommandResult { stdout }
  })
}

test "each range that a refrigerator can't sweep is named" with scenarios {
  warmer = FridgeEntry { ..boreas, temperature_mk: [25, 1500], field_mt: [0, 6000] }
  hall = SampleEntry {
    ..a_sample("hall", "a"),
    field_mt: [-5000, 5000],
    sweeps: ["field", "temperature"],
    temperature_mk: [25, 1200],
  }

  stdout = """
    Planned 0 of 1 sample, in 0 cooldowns.

    LEFT OUT

    hall, due Sat 2027-02-20 23:59
      Aurora can't sweep 25 to 1200 mK
      Aurora can't sweep -5000 to 5000 mT
      Boreas can't sweep -5000 to 5000 mT

    """

  with_no_files(() => {
    expect runs.run("", lab_of([aurora, warmer]), [hall]) == CommandResult { exit_code: 1, stdout }
  })
}

test "a sweep measures alone, whatever measures_alone says" with scenarios {
  film = SampleEntry {
    ..a_sample("film", "b"),
    sweeps: ["temperature"],
    measures_alone: false,
    temperature_mk: [10, 500],
    deadline: "2027-02-02 02:00",
  }

  stdout = """
    Planned 2 of 2 samples, in 1 cooldown.

    COOLDOWNS

    Aurora, Mon 2027-02-01 09:00 to Tue 2027-02-02 15:00
      Sample  Finishes              Deadline              Trapped
      film    Tue 2027-02-02 02:00  Tue 2027-02-02 02:00  13h (limit 3d)
      qubit   Tue 2027-02-02 10:00  Sat 2027-02-20 23:59  5h (limit 3d)

    CALENDAR

    Mon 2027-02-01
      09:00  Aurora  Opening 1: put in film, qubit
      10:00  Aurora  Start cooling
      20:00  Aurora  Cold at 10 mK
      20:00  Aurora  Start film at 10 to 500 mK and 0 mT

    Tue 2027-02-02
      02:00  Aurora  Finish film
      02:00  Aurora  Go to 10 mK and 0 mT
      04:00  Aurora  Start qubit at 10 mK and 0 mT
      10:00  Aurora  Finish qubit
      10:00  Aurora  Start warming
      15:00  Aurora  Opening 2: take out film, qubit

    CHECKLISTS

    Opening 1: Aurora, Mon 2027-02-01 09:00
      [ ] Check that Aurora is warm, and open it
      Put in film
        [ ] Mount on B
      Put in qubit
        [ ] Mount on A
      [ ] Close Aurora, and start cooling at Mon 2027-02-01 10:00

    Opening 2: Aurora, Tue 2027-02-02 15:00
      [ ] Check that Aurora is warm, and open it
      Take out film
        [ ] Remove from B
      Take out qubit
        [ ] Remove from A
      [ ] Close Aurora, and leave it warm

    """

  with_no_files(() => {
    expect runs.run("", lab_of([aurora]), [a_sample("qubit", "a"), film])
      == CommandResult { stdout }
  })
}

test "samples whose ranges overlap may measure one after the other" with scenarios {
  qubit = SampleEntry { ..a_sample("qubit", "a"), deadline: "2027-02-02 02:00" }
  film = SampleEntry {
    ..a_sample("film", "b"),
    temperature_mk: [80, 300],
    deadline: "2027-02-02 10:00",
  }

  stdout = """
    Planned 2 of 2 samples, in 1 cooldown.

    COOLDOWNS

    Aurora, Mon 2027-02-01 09:00 to Tue 2027-02-02 15:00
      Sample  Finishes              Deadline              Trapped
      qubit   Tue 2027-02-02 02:00  Tue 2027-02-02 02:00  13h (limit 3d)
      film    Tue 2027-02-02 10:00  Tue 2027-02-02 10:00  5h (limit 3d)

    CALENDAR

    Mon 2027-02-01
      09:00  Aurora  Opening 1: put in qubit, film
      10:00  Aurora  Start cooling
      20:00  Aurora  Cold at 10 mK
      20:00  Aurora  Start qubit at 10 mK and 0 mT

    Tue 2027-02-02
      02:00  Aurora  Finish qubit
      02:00  Aurora  Go to 80 mK and 0 mT
      04:00  Aurora  Start film at 80 mK and 0 mT
      10:00  Aurora  Finish film
      10:00  Aurora  Start warming
      15:00  Aurora  Opening 2: take out qubit, film

    CHECKLISTS

    Opening 1: Aurora, Mon 2027-02-01 09:00
      [ ] Check that Aurora is warm, and open it
      Put in qubit
        [ ] Mount on A
      Put in film
        [ ] Mount on B
      [ ] Close Aurora, and start cooling at Mon 2027-02-01 10:00

    Opening 2: Aurora, Tue 2027-02-02 15:00
      [ ] Check that Aurora is warm, and open it
      Take out qubit
        [ ] Remove from A
      Take out film
        [ ] Remove from B
      [ ] Close Aurora, and leave it warm

    """

  with_no_files(() => {
    expect runs.run("", lab_of([aurora]), [qubit, film]) == CommandResult { stdout }
  })
}

test "files may be reordered, and a newcomer joins a promised cooldown" with scenarios {
  var reordered = week_lab.at("02-01 22:00")
  reordered.fridges[0].mounts.reverse()
  reordered.fridges[0].lines[0].names.reverse()
  late = SampleEntry { ..a_sample("late", "c"), ready: thursday, deadline: "2027-02-05 02:00" }
  stdout = """
    Planned 4 of 4 samples, in 2 cooldowns.

    CHANGES

    late: new

    COOLDOWNS

    Aurora, Mon 2027-02-01 09:00 to Tue 2027-02-02 07:00, under way
      Sample  Finishes              Deadline              Trapped
      qubit   Tue 2027-02-02 02:00  Wed 2027-02-03 23:59  5h (limit 3d)

    Aurora, Thu 2027-02-04 09:00 to Fri 2027-02-05 15:00
      Sample      Finishes              Deadline              Trapped
      film (Ben)  Fri 2027-02-05 02:00  Sat 2027-02-20 23:59  13h (limit 3d)
      late        Fri 2027-02-05 02:00  Fri 2027-02-05 02:00  13h (limit 3d)
      dot         Fri 2027-02-05 10:00  Sat 2027-02-20 23:59  5h (limit 3d)

    CALENDAR

    Tue 2027-02-02
      02:00  Aurora  Finish qubit
      02:00  Aurora  Start warming
      07:00  Aurora  Opening 1: take out qubit

    Thu 2027-02-04
      09:00  Aurora  Opening 2: put in film, late, dot
      10:00  Aurora  Start cooling
      20:00  Aurora  Cold at 10 mK
      20:00  Aurora  Start film at 10 mK and 0 mT
      20:00  Aurora  Start late at 10 mK and 0 mT

    Fri 2027-02-05
      02:00  Aurora  Finish film
      02:00  Aurora  Finish late
      02:00  Aurora  Go to 10 mK and 500 mT
      04:00  Aurora  Start dot at 10 mK and 500 mT
      10:00  Aurora  Finish dot
      10:00  Aurora  Go to 0 mT, then start warming
      15:00  Aurora  Opening 3: take out film, late, dot

    CHECKLISTS

    Opening 1: Aurora, Tue 2027-02-02 07:00
      [ ] Check that Aurora is warm, and open it
      Take out qubit
        [ ] Disconnect L1 from dc
        [ ] Remove from A
      [ ] Close Aurora, and leave it warm

    Opening 2: Aurora, Thu 2027-02-04 09:00
      [ ] Check that Aurora is warm, and open it
      Put in film (Ben)
        [ ] Mount on A
      Put in late
        [ ] Mount on C
      Put in dot
        [ ] Mount on B
      [ ] Close Aurora, and start cooling at Thu 2027-02-04 10:00

    Opening 3: Aurora, Fri 2027-02-05 15:00
      [ ] Check that Aurora is warm, and open it
      Take out film (Ben)
        [ ] Remove from A
      Take out late
        [ ] Remove from C
      Take out dot
        [ ] Remove from B
      [ ] Close Aurora, and leave it warm

    """

  with_saved(week_lab, week, () => {
    expect runs.run(keep, reordered, [thursday_dot, thursday_film, late, monday_qubit])
      == CommandResult { stdout }
  })
}

test "an edit drops its own sample, and a newcomer moves nobody" with scenarios {
  dot = SampleEntry { ..thursday_dot, deadline: "2027-02-05 03:00" }
  rush = SampleEntry { ..a_sample("rush", "a"), ready: thursday, deadline: "2027-02-05 02:00" }
  stdout = """
    Planned 1 of 3 samples, in 1 cooldown.

    LEFT OUT

    dot, due Fri 2027-02-05 03:00
      Aurora couldn't finish it until Fri 2027-02-05 04:00, even with the lab to itself

    rush, due Fri 2027-02-05 02:00
      Aurora could take it, but no room was found among the other samples before its deadline

    CHANGES

    qubit: done
    dot: dropped

    COOLDOWNS

    Aurora, Thu 2027-02-04 09:00 to Fri 2027-02-05 15:00
      Sample      Finishes              Deadline              Trapped
      film (Ben)  Fri 2027-02-05 02:00  Sat 2027-02-20 23:59  13h (limit 3d)

    CALENDAR

    Thu 2027-02-04
      09:00  Aurora  Opening 1: put in film
      10:00  Aurora  Start cooling
      20:00  Aurora  Cold at 10 mK
      20:00  Aurora  Start film at 10 mK and 0 mT

    Fri 2027-02-05
      02:00  Aurora  Finish film
      02:00  Aurora  Start warming
      15:00  Aurora  Opening 2: take out film

    CHECKLISTS

    Opening 1: Aurora, Thu 2027-02-04 09:00
      [ ] Check that Aurora is warm, and open it
      Put in film (Ben)
        [ ] Mount on A
      [ ] Close Aurora, and start cooling at Thu 2027-02-04 10:00

    Opening 2: Aurora, Fri 2027-02-05 15:00
      [ ] Check that Aurora is warm, and open it
      Take out film (Ben)
        [ ] Remove from A
      [ ] Close Aurora, and leave it warm

    """

  with_saved(week_lab, week, () => {
    expect runs.run(keep, week_lab.at("02-03 09:00"), [monday_qubit, thursday_film, dot, rush])
      == CommandResult { exit_code: 1, stdout }
  })
}

test "an edited sample gives way, though it's earlier in the files" with scenarios {
  film = SampleEntry { ..thursday_film, max_field_mt: 100 }
  stdout = """
    Planned 2 of 2 samples, in 2 cooldowns.

    CHANGES

    film (Ben): moved

    COOLDOWNS

    Aurora, Thu 2027-02-04 09:00 to Fri 2027-02-05 15:00
      Sample  Finishes              Deadline              Trapped
      dot     Fri 2027-02-05 10:00  Sat 2027-02-20 23:59  5h (limit 3d)

    Aurora, Fri 2027-02-05 15:00 to Sat 2027-02-06 13:00
      Sample      Finishes              Deadline              Trapped
      film (Ben)  Sat 2027-02-06 08:00  Sat 2027-02-20 23:59  5h (limit 3d)

    CALENDAR

    Thu 2027-02-04
      09:00  Aurora  Opening 1: put in dot
      10:00  Aurora  Start cooling
      20:00  Aurora  Cold at 10 mK

    Fri 2027-02-05
      02:00  Aurora  Go to 10 mK and 500 mT
      04:00  Aurora  Start dot at 10 mK and 500 mT
      10:00  Aurora  Finish dot
      10:00  Aurora  Go to 0 mT, then start warming
      15:00  Aurora  Opening 2: take out dot; put in film
      16:00  Aurora  Start cooling

    Sat 2027-02-06
      02:00  Aurora  Cold at 10 mK
      02:00  Aurora  Start film at 10 mK and 0 mT
      08:00  Aurora  Finish film
      08:00  Aurora  Start warming
      13:00  Aurora  Opening 3: take out film

    CHECKLISTS

    Opening 1: Aurora, Thu 2027-02-04 09:00
      [ ] Check that Aurora is warm, and open it
      Put in dot
        [ ] Mount on B
      [ ] Close Aurora, and start cooling at Thu 2027-02-04 10:00

    Opening 2: Aurora, Fri 2027-02-05 15:00
      [ ] Check that Aurora is warm, and open it
      Take out dot
        [ ] Remove from B
      Put in film (Ben)
        [ ] Mount on A
      [ ] Close Aurora, and start cooling at Fri 2027-02-05 16:00

    Opening 3: Aurora, Sat 2027-02-06 13:00
      [ ] Check that Aurora is warm, and open it
      Take out film (Ben)
        [ ] Remove from A
      [ ] Close Aurora, and leave it warm

    """

  with_saved(week_lab, week, () => {
    expect runs.run(keep, week_lab.at("02-04 09:00"), [film, thursday_dot])
      == CommandResult { stdout }
  })
}

test "an unloading at start is still to come, and a cooldown left empty goes" with scenarios {
  stdout = """
    Planned 1 of 1 sample, in 1 cooldown.

    CHANGES

    film (Ben): withdrawn
    dot: withdrawn

    COOLDOWNS

    Aurora, Mon 2027-02-01 09:00 to Tue 2027-02-02 07:00, under way
      Sample  Finishes              Deadline              Trapped
      qubit   Tue 2027-02-02 02:00  Wed 2027-02-03 23:59  5h (limit 3d)

    CALENDAR

    Tue 2027-02-02
      07:00  Aurora  Opening 1: take out qubit

    CHECKLISTS

    Opening 1: Aurora, Tue 2027-02-02 07:00
      [ ] Check that Aurora is warm, and open it
      Take out qubit
        [ ] Disconnect L1 from dc
        [ ] Remove from A
      [ ] Close Aurora, and leave it warm

    """

  with_saved(week_lab, week, () => {
    expect runs.run(keep, week_lab.at("02-02 07:00"), [monday_qubit]) == CommandResult { stdout }
  })
}

test "a line that's gone from a cooldown under way is bad input, and nothing is saved"
    with scenarios {
  var home = week_lab.at("02-01 22:00")
  home.fridges[0].lines[0].names = ["L2"]
  with_saved(week_lab, week, () => {
    file = scenarios.read_file("plan")
    expect runs.run(keep_and_save, home, week)
      == refusal("qubit is inside Aurora, but its lines are gone, or aren't what it asks for")
    expect scenarios.read_file("plan") == file
  })
}

test "a newcomer waits for an instrument that's in use, and start can't then go back"
    with scenarios {
  one_mount = FridgeEntry { ..aurora, name: "Boreas", mounts: [a_mount("C")] }
  home = LabEntry { ..week_lab, fridges: [one_mount, three_mounts] }
  resonator = SampleEntry {
    ..a_sample("resonator", "c"),
    instruments: ["vna"],
    deadline: "2027-02-02 08:00",
  }

  samples = week + [resonator]
  stdout = """
    Planned 4 of 4 samples, in 3 cooldowns.

    CHANGES

    resonator: new

    COOLDOWNS

    Aurora, Mon 2027-02-01 09:00 to Tue 2027-02-02 07:00, under way
      Sample  Finishes              Deadline              Trapped
      qubit   Tue 2027-02-02 02:00  Wed 2027-02-03 23:59  5h (limit 3d)

    Boreas, Mon 2027-02-01 09:30 to Tue 2027-02-02 13:00
      Sample     Finishes              Deadline              Trapped
      resonator  Tue 2027-02-02 08:00  Tue 2027-02-02 08:00  5h (limit 3d)

    Aurora, Thu 2027-02-04 09:00 to Fri 2027-02-05 15:00
      Sample      Finishes              Deadline              Trapped
      film (Ben)  Fri 2027-02-05 02:00  Sat 2027-02-20 23:59  13h (limit 3d)
      dot         Fri 2027-02-05 10:00  Sat 2027-02-20 23:59  5h (limit 3d)

    CALENDAR

    Mon 2027-02-01
      09:30  Boreas  Opening 1: put in resonator
      10:00  Aurora  Start cooling
      10:30  Boreas  Start cooling
      20:00  Aurora  Cold at 10 mK
      20:00  Aurora  Start qubit at 10 mK and 0 mT, on VNA
      20:30  Boreas  Cold at 10 mK

    Tue 2027-02-02
      02:00  Aurora  Finish qubit
      02:00  Aurora  Start warming
      02:00  Boreas  Start resonator at 10 mK and 0 mT, on VNA
      07:00  Aurora  Opening 2: take out qubit
      08:00  Boreas  Finish resonator
      08:00  Boreas  Start warming
      13:00  Boreas  Opening 3: take out resonator

    Thu 2027-02-04
      09:00  Aurora  Opening 4: put in film, dot
      10:00  Aurora  Start cooling
      20:00  Aurora  Cold at 10 mK
      20:00  Aurora  Start film at 10 mK and 0 mT

    Fri 2027-02-05
      02:00  Aurora  Finish film
      02:00  Aurora  Go to 10 mK and 500 mT
      04:00  Aurora  Start dot at 10 mK and 500 mT
      10:00  Aurora  Finish dot
      10:00  Aurora  Go to 0 mT, then start warming
      15:00  Aurora  Opening 5: take out film, dot

    CHECKLISTS

    Opening 1: Boreas, Mon 2027-02-01 09:30
      [ ] Check that Boreas is warm, and open it
      Put in resonator
        [ ] Mount on C
      [ ] Close Boreas, and start cooling at Mon 2027-02-01 10:30

    Opening 2: Aurora, Tue 2027-02-02 07:00
      [ ] Check that Aurora is warm, and open it
      Take out qubit
        [ ] Disconnect L1 from dc
        [ ] Remove from A
      [ ] Close Aurora, and leave it warm

    Opening 3: Boreas, Tue 2027-02-02 13:00
      [ ] Check that Boreas is warm, and open it
      Take out resonator
        [ ] Remove from C
      [ ] Close Boreas, and leave it warm

    Opening 4: Aurora, Thu 2027-02-04 09:00
      [ ] Check that Aurora is warm, and open it
      Put in film (Ben)
        [ ] Mount on A
      Put in dot
        [ ] Mount on B
      [ ] Close Aurora, and start cooling at Thu 2027-02-04 10:00

    Opening 5: Aurora, Fri 2027-02-05 15:00
      [ ] Check that Aurora is warm, and open it
      Take out film (Ben)
        [ ] Remove from A
      Take out dot
        [ ] Remove from B
      [ ] Close Aurora, and leave it warm

    """

  with_saved(week_lab, week, () => {
    expect runs.run(keep_and_save, home.at("02-01 09:30"), samples) == CommandResult { stdout }
    expect runs.run(keep, home.at("02-01 09:00"), samples)
      == refusal("lab.json: start is before the saved plan's, Mon 2027-02-01 09:30")
  })
}

test "a queue is planned by its deadlines" with scenarios {
  stdout = """
    Planned 3 of 3 samples, in 3 cooldowns.

    COOLDOWNS

    Aurora, Mon 2027-02-01 09:00 to Tue 2027-02-02 09:00
      Sample         Finishes              Deadline              Trapped
      qubit (Amara)  Tue 2027-02-02 04:00  Tue 2027-02-02 04:00  5h (limit 3d)

    Aurora, Tue 2027-02-02 09:00 to Wed 2027-02-03 07:00
      Sample      Finishes              Deadline              Trapped
      film (Ben)  Wed 2027-02-03 02:00  Wed 2027-02-03 02:00  5h (limit 3d)

    Aurora, Wed 2027-02-03 07:00 to Thu 2027-02-04 07:00
      Sample  Finishes              Deadline              Trapped
      dot     Thu 2027-02-04 02:00  Sat 2027-02-20 23:59  5h (limit 3d)

    CALENDAR

    Mon 2027-02-01
      09:00  Aurora  Opening 1: put in qubit
      10:00  Aurora  Start cooling
      20:00  Aurora  Cold at 10 mK
      20:00  Aurora  Start qubit at 10 mK and 0 mT

    Tue 2027-02-02
      04:00  Aurora  Finish qubit
      04:00  Aurora  Start warming
      09:00  Aurora  Opening 2: take out qubit; put in film
      10:00  Aurora  Start cooling
      20:00  Aurora  Cold at 10 mK
      20:00  Aurora  Start film at 10 mK and 0 mT

    Wed 2027-02-03
      02:00  Aurora  Finish film
      02:00  Aurora  Start warming
      07:00  Aurora  Opening 3: take out film; put in dot
      08:00  Aurora  Start cooling
      18:00  Aurora  Cold at 10 mK
      18:00  Aurora  Start dot at 10 mK and 0 mT

    Thu 2027-02-04
      02:00  Aurora  Finish dot
      02:00  Aurora  Start warming
      07:00  Aurora  Opening 4: take out dot

    CHECKLISTS

    Opening 1: Aurora, Mon 2027-02-01 09:00
      [ ] Check that Aurora is warm, and open it
      Put in qubit (Amara)
        [ ] Mount on A
      [ ] Close Aurora, and start cooling at Mon 2027-02-01 10:00

    Opening 2: Aurora, Tue 2027-02-02 09:00
      [ ] Check that Aurora is warm, and open it
      Take out qubit (Amara)
        [ ] Remove from A
      Put in film (Ben)
        [ ] Mount on A
      [ ] Close Aurora, and start cooling at Tue 2027-02-02 10:00

    Opening 3: Aurora, Wed 2027-02-03 07:00
      [ ] Check that Aurora is warm, and open it
      Take out film (Ben)
        [ ] Remove from A
      Put in dot
        [ ] Mount on A
      [ ] Close Aurora, and start cooling at Wed 2027-02-03 08:00

    Opening 4: Aurora, Thu 2027-02-04 07:00
      [ ] Check that Aurora is warm, and open it
      Take out dot
        [ ] Remove from A
      [ ] Close Aurora, and leave it warm

    """

  with_no_files(() => {
    expect runs.run("--save plan", queue_lab, queue) == CommandResult { stdout }
  })
}
