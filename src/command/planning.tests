// Tests of planning afresh: who goes in when, on what wiring, and who is left out.
import json
import server/scenarios { CommandResult, run_command, write_file }
import ./entries { SampleEntry }
import ./labs { queue, queue_lab }
import ./runs { example_lab, example_samples, run, with_example, with_no_files }

test "the example is planned" with scenarios {
  with_example(() => {
    outcome = run_command("lab.json samples.json")
    expect outcome.exit_code == 0 and outcome.stdout.starts_with("Planned 6 of 6 samples")
  })
}

test "no samples make an empty plan" with scenarios {
  with_example(() => {
    write_file("none.json", "[]")
    expect run_command("lab.json none.json")
      == CommandResult { stdout: "Planned 0 of 0 samples, in 0 cooldowns.\n" }
  })
}

test "a queue is planned by its deadlines" with scenarios {
  stdout = """
    Planned 3 of 3 samples, in 3 cooldowns.

    COOLDOWNS

    Aurora, Mon 2027-02-01 09:00 to Tue 2027-02-02 09:00
      Sample         Finishes              Deadline              Trapped
      qubit (Amara)  Tue 2027-02-02 04:00  Tue 2027-02-02 04:00  5h (limit 3d)

    Aurora, Tue 2027-02-02 09:00 to Wed 2027-02-03 07:00
      Sample      Finishes              Deadline              Trapped
      film (Ben)  Wed 2027-02-03 02:00  Wed 2027-02-03 02:00  5h (limit 3d)

    Aurora, Wed 2027-02-03 07:00 to Thu 2027-02-04 07:00
      Sample  Finishes              Deadline              Trapped
      dot     Thu 2027-02-04 02:00  Sat 2027-02-20 23:59  5h (limit 3d)

    CALENDAR

    Mon 2027-02-01
      09:00  Aurora  Opening 1: put in qubit
      10:00  Aurora  Start cooling
      20:00  Aurora  Cold at 10 mK
      20:00  Aurora  Start qubit at 10 mK and 0 mT

    Tue 2027-02-02
      04:00  Aurora  Finish qubit
      04:00  Aurora  Start warming
      09:00  Aurora  Opening 2: take out qubit; put in film
      10:00  Aurora  Start cooling
      20:00  Aurora  Cold at 10 mK
      20:00  Aurora  Start film at 10 mK and 0 mT

    Wed 2027-02-03
      02:00  Aurora  Finish film
      02:00  Aurora  Start warming
      07:00  Aurora  Opening 3: take out film; put in dot
      08:00  Aurora  Start cooling
      18:00  Aurora  Cold at 10 mK
      18:00  Aurora  Start dot at 10 mK and 0 mT

    Thu 2027-02-04
      02:00  Aurora  Finish dot
      02:00  Aurora  Start warming
      07:00  Aurora  Opening 4: take out dot

    CHECKLISTS

    Opening 1: Aurora, Mon 2027-02-01 09:00
      [ ] Check that Aurora is warm, and open it
      Put in qubit (Amara)
        [ ] Mount on A
      [ ] Close Aurora, and start cooling at Mon 2027-02-01 10:00

    Opening 2: Aurora, Tue 2027-02-02 09:00
      [ ] Check that Aurora is warm, and open it
      Take out qubit (Amara)
        [ ] Remove from A
      Put in film (Ben)
        [ ] Mount on A
      [ ] Close Aurora, and start cooling at Tue 2027-02-02 10:00

    Opening 3: Aurora, Wed 2027-02-03 07:00
      [ ] Check that Aurora is warm, and open it
      Take out film (Ben)
        [ ] Remove from A
      Put in dot
        [ ] Mount on A
      [ ] Close Aurora, and start cooling at Wed 2027-02-03 08:00

    Opening 4: Aurora, Thu 2027-02-04 07:00
      [ ] Check that Aurora is warm, and open it
      Take out dot
        [ ] Remove from A
      [ ] Close Aurora, and leave it warm

    """

  with_no_files(() => {
    expect run("--save plan", queue_lab, queue) == CommandResult { stdout }
  })
}

test "a sample that's left out is named first, and the exit code is 1" with scenarios {
  rush = SampleEntry {
    name: "rush",
    owner: "Eli",
    size_mm: [5, 5, 5],
    lines: [],
    temperature_mk: [0, 20],
    measuring_time: "1h",
    deadline: "2027-01-12",
  }

  with_example(() => {
    write_file("late.json", json.encode([rush]))
    outcome = run_command("lab.json samples.json late.json")
    expect outcome.exit_code == 1 and outcome.stderr == ""
    expect outcome.stdout.starts_with("""
      Planned 6 of 7 samples, in 4 cooldowns.

      LEFT OUT

      rush (Eli), due Tue 2027-01-12 23:59
        Aurora couldn't finish it until Wed 2027-01-13 02:00, even with the lab to itself
        Boreas can't hold 0 to 20 mK

      COOLDOWNS
      """)
  })
}

test "dates and lengths at the far end of the calendar are planned or explained" with scenarios {
  with_no_files(() => {
    var home = example_lab()
    expect run("--effort 0", home, example_samples(year: 9999)).exit_code == 0

    home.fridges[0].cool_time = "9000y"
    expect run("--effort 0", home, example_samples(year: 9999)).stdout
      .contains("Aurora couldn't finish it before the year 10000")
  })
}
