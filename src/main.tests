// These tests run the real main on a simulated machine.
import server/scenarios {
  CommandResult, check_all_or_nothing, run_command, start_command, write_file,
}

const lab_file: Str = embed "../example/lab.json"
const samples_file: Str = embed "../example/samples.json"

fn with_example(scene: fn()) {
  files = [("lab.json", lab_file), ("samples.json", samples_file)]
  scenarios.run(main, autostart: false, files: files.map(x => (x.0, x.1.bytes)), scene)
}

test "the example is planned" with scenarios {
  with_example(() => {
    outcome = run_command("lab.json samples.json")
    expect outcome.exit_code == 0 and outcome.stdout.starts_with("Planned 6 of 6 samples")
  })
}

test "a sample that's left out is named first, and the exit code is 1" with scenarios {
  with_example(() => {
    write_file(
      "late.json",
      `[{"name": "rush", "owner": "Eli", "size_mm": [5, 5, 5], "lines": [],`
        + ` "measuring_time": "1h", "deadline": "2027-01-12", "temperature_mk": [0, 20]}]`,
    )
    outcome = run_command("lab.json samples.json late.json")
    expect outcome.exit_code == 1 and outcome.stderr == ""
    expect outcome.stdout.starts_with("""
      Planned 6 of 7 samples, in 4 cooldowns.

      LEFT OUT

      rush (Eli), due Tue 2027-01-12 23:59
        Aurora couldn't finish it until Wed 2027-01-13 02:00, even with the lab to itself
        Boreas can't hold 0 to 20 mK

      COOLDOWNS
      """)
  })
}

test "no samples make an empty plan" with scenarios {
  with_example(() => {
    write_file("none.json", "[]")
    expect run_command("lab.json none.json")
      == CommandResult { stdout: "Planned 0 of 0 samples, in 0 cooldowns.\n" }
  })
}

fn refusal(message: Str) -> CommandResult {
  CommandResult { exit_code: 2, stderr: "cooldowns: {message}\n" }
}

test "bad input is blamed on its file" with scenarios {
  with_example(() => {
    write_file("more.json", samples_file)
    expect run_command("lab.json x") == refusal("x: no such file or folder")
    expect run_command("lab.json samples.json more.json")
      == refusal("more.json: two samples are both named transmon-7")

    write_file("lab.json", lab_file.replace("36h", "0h"))
    expect run_command("lab.json samples.json")
      == refusal("lab.json: Aurora: cool_time must be at least a minute")
  })
}

test "both kinds of file are needed" with scenarios {
  with_example(() => {
    expect run_command("lab.json").exit_code == 2
    expect run_command("--help").stdout.contains("LAB SAMPLES")
  })
}

test "a reader that goes away ends the tool with 141" with scenarios {
  with_example(() => {
    process = start_command("lab.json samples.json")
    process.close_output()
    expect process.wait_for_exit(1m) == 141
  })
}

test "dates and lengths at the far end of the calendar are planned or explained" with scenarios {
  with_example(() => {
    write_file("samples.json", samples_file.replace("2027-0", "9999-0"))
    expect run_command("--effort 0 lab.json samples.json").exit_code == 0

    write_file("lab.json", lab_file.replace("36h", "9000y"))
    expect run_command("--effort 0 lab.json samples.json").stdout
      .contains("Aurora couldn't finish it before the year 10000")
  })
}

test "saving a plan doesn't change what's printed" with scenarios {
  with_example(() => {
    expect run_command("--save plan lab.json samples.json") == run_command("lab.json samples.json")
    expect saved.decode(scenarios.read_file("plan") else "")?.places.size == 6
  })
}

test "a plan that can't be saved isn't printed, and the exit code is 3" with scenarios {
  with_example(() => {
    stderr = "cooldowns: the plan couldn't be saved: nowhere/plan: no such file or folder\n"
    expect run_command("--save nowhere/plan lab.json samples.json")
      == CommandResult { exit_code: 3, stderr }
  })
}

test "bad input saves nothing, and no input is saved over" with scenarios {
  with_example(() => {
    expect run_command("--save plan lab.json x") == refusal("x: no such file or folder")
    expect scenarios.read_file("plan") is none
    file = each("lab.json", "samples.json")
    expect run_command("--save ./{file} lab.json samples.json")
      == refusal("{file}: --save would replace this input")
  })
}

test "whatever fails, a saved plan is replaced whole or not at all" with scenarios {
  with_example(() => {
    write_file("plan", "last week's")
    check_all_or_nothing("--effort 0 --save plan lab.json samples.json")
  })
}

const weekly = "--effort 1 --keep plan --save plan lab.json samples.json"

test "with unchanged files, keeping a plan changes nothing" with scenarios {
  with_example(() => {
    first = run_command("--effort 0 --save plan lab.json samples.json")
    file = scenarios.read_file("plan")
    expect run_command(weekly) == first and scenarios.read_file("plan") == file
  })
}

test "a missing or damaged plan is bad input, and is left as it is" with scenarios {
  with_example(() => {
    expect run_command(weekly) == refusal("plan: no such file or folder")
    damaged = each("", "\{}", lab_file)
    write_file("plan", damaged)
    expect run_command(weekly) == refusal("plan: this isn't a saved plan, or it's damaged")
    expect scenarios.read_file("plan") == damaged
  })
}

test "a sample stays done, though it's deleted from the files and put back" with scenarios {
  with_example(() => {
    _ = run_command("--effort 0 --save plan lab.json samples.json")
    write_file("lab.json", lab_file.replace("2027-01-11", "2028-01-11"))
    write_file("samples.json", "[]")
    headline = "Planned 0 of 0 samples, in 0 cooldowns.\n"
    for _ in 0..2 {
      expect run_command(weekly) == CommandResult { stdout: headline }
    }

    write_file(
      "samples.json",
      samples_file.replace("2027-", "2028-").replace("transmon", "Transmon"),
    )
    printed = run_command(weekly).stdout
    expect printed.starts_with("{headline}\nCHANGES\n\nTransmon-7 (Amara): done\n")
    expect printed.count(": done\n") == 6
  })
}

// In these small labs, a refrigerator is cold 11 hours after it's opened, and has mounts A and B.
fn fridge_json(name: Str, fields: Str) -> Text {
  """
    \{"name": "{name}", "open_time": "1h", "cool_time": "10h", "warm_time": "5h",
      "settle_time": "2h", "lines": [], {fields},
      "mounts": [\{"name": "A", "size_mm": [20, 20, 20], "features": ["a"]},
                 \{"name": "B", "size_mm": [20, 20, 20], "features": ["b"]}]}
    """
}

const aurora = fridge_json("Aurora", `"temperature_mk": [10, 1000]`)
const boreas = fridge_json("Boreas", `"temperature_mk": [10, 1000], "field_mt": [-6000, 6000]`)

fn sample_json(
  name: Str,
  mount: Str,
  fields: Str = "",
  temperature_mk: Str = "[0, 100]",
  deadline: Str = "2027-02-20",
) -> Text {
  comma = if fields.is_empty() { "" } else { "," }
  """
    \{"name": "{name}", "size_mm": [10, 10, 5], "mount_features": ["{mount}"], "lines": [],
      "temperature_mk": {temperature_mk}, "measuring_time": "6h", "deadline": "{deadline}"{comma}
      {fields}}
    """
}

fn expect_outcome(fridges: [Text], samples: [Text], expected: CommandResult) {
  home = """
    \{"start": "2027-02-01 09:00", "max_trapped": "3d", "fridges": [{fridges.join(",")}]}
    """
  scenarios.run(main, autostart: false, () => {
    write_file("lab.json", home)
    write_file("samples.json", "[{samples.join(",")}]")
    expect run_command("lab.json samples.json") == expected
  })
}

test "a qubit doesn't sit through a neighbor's field that's beyond its limit" with scenarios {
  qubit = sample_json("qubit", "a", `"max_field_mt": 0`)
  spin = sample_json("spin", "b", `"field_mt": [5000, 5000]`, deadline: "2027-02-02 04:00")
  stdout = """
    Planned 2 of 2 samples, in 2 cooldowns.

    COOLDOWNS

    Boreas, Mon 2027-02-01 09:00 to Tue 2027-02-02 09:00
      Sample  Finishes              Deadline              Trapped
      spin    Tue 2027-02-02 04:00  Tue 2027-02-02 04:00  5h (limit 3d)

    Boreas, Tue 2027-02-02 09:00 to Wed 2027-02-03 07:00
      Sample  Finishes              Deadline              Trapped
      qubit   Wed 2027-02-03 02:00  Sat 2027-02-20 23:59  5h (limit 3d)

    CALENDAR

    Mon 2027-02-01
      09:00  Boreas  Opening 1: put in spin
      10:00  Boreas  Start cooling
      20:00  Boreas  Cold at 10 mK
      20:00  Boreas  Go to 10 mK and 5000 mT
      22:00  Boreas  Start spin at 10 mK and 5000 mT

    Tue 2027-02-02
      04:00  Boreas  Finish spin
      04:00  Boreas  Go to 0 mT, then start warming
      09:00  Boreas  Opening 2: take out spin; put in qubit
      10:00  Boreas  Start cooling
      20:00  Boreas  Cold at 10 mK
      20:00  Boreas  Start qubit at 10 mK and 0 mT

    Wed 2027-02-03
      02:00  Boreas  Finish qubit
      02:00  Boreas  Start warming
      07:00  Boreas  Opening 3: take out qubit

    CHECKLISTS

    Opening 1: Boreas, Mon 2027-02-01 09:00
      [ ] Check that Boreas is warm, and open it
      Put in spin
        [ ] Mount on B
      [ ] Close Boreas, and start cooling at Mon 2027-02-01 10:00

    Opening 2: Boreas, Tue 2027-02-02 09:00
      [ ] Check that Boreas is warm, and open it
      Take out spin
        [ ] Remove from B
      Put in qubit
        [ ] Mount on A
      [ ] Close Boreas, and start cooling at Tue 2027-02-02 10:00

    Opening 3: Boreas, Wed 2027-02-03 07:00
      [ ] Check that Boreas is warm, and open it
      Take out qubit
        [ ] Remove from A
      [ ] Close Boreas, and leave it warm

    """

  expect_outcome([boreas], [qubit, spin], CommandResult { stdout })
}

test "a neighbor's field may be exactly the limit, and counts as it's printed" with scenarios {
  qubit = sample_json("qubit", "a", `"max_field_mt": 900`)
  spin = sample_json("spin", "b", `"field_mt": [-1100, -900]`, deadline: "2027-02-02 04:00")
  stdout = """
    Planned 2 of 2 samples, in 1 cooldown.

    COOLDOWNS

    Boreas, Mon 2027-02-01 09:00 to Tue 2027-02-02 17:00
      Sample  Finishes              Deadline              Trapped
      spin    Tue 2027-02-02 04:00  Tue 2027-02-02 04:00  13h (limit 3d)
      qubit   Tue 2027-02-02 12:00  Sat 2027-02-20 23:59  5h (limit 3d)

    CALENDAR

    Mon 2027-02-01
      09:00  Boreas  Opening 1: put in spin, qubit
      10:00  Boreas  Start cooling
      20:00  Boreas  Cold at 10 mK
      20:00  Boreas  Go to 10 mK and -900 mT
      22:00  Boreas  Start spin at 10 mK and -900 mT

    Tue 2027-02-02
      04:00  Boreas  Finish spin
      04:00  Boreas  Go to 10 mK and 0 mT
      06:00  Boreas  Start qubit at 10 mK and 0 mT
      12:00  Boreas  Finish qubit
      12:00  Boreas  Start warming
      17:00  Boreas  Opening 2: take out spin, qubit

    CHECKLISTS

    Opening 1: Boreas, Mon 2027-02-01 09:00
      [ ] Check that Boreas is warm, and open it
      Put in spin
        [ ] Mount on B
      Put in qubit
        [ ] Mount on A
      [ ] Close Boreas, and start cooling at Mon 2027-02-01 10:00

    Opening 2: Boreas, Tue 2027-02-02 17:00
      [ ] Check that Boreas is warm, and open it
      Take out spin
        [ ] Remove from B
      Take out qubit
        [ ] Remove from A
      [ ] Close Boreas, and leave it warm

    """

  expect_outcome([boreas], [qubit, spin], CommandResult { stdout })
}

test "a sample whose own field is beyond its limit is bad input" with scenarios {
  spin = sample_json("spin", "a", `"field_mt": [-1100, -900], "max_field_mt": 1000`)
  message = "samples.json: spin: field_mt must not go beyond max_field_mt"
  expect_outcome([boreas], [spin], refusal(message))
}

test "a field sweep waits for a magnet that covers all of it" with scenarios {
  one_way = fridge_json("Boreas", `"temperature_mk": [10, 1000], "field_mt": [0, 6000]`)
  cirrus = fridge_json(
    "Cirrus",
    `"temperature_mk": [10, 1000], "field_mt": [-5000, 5000], "free_from": "2027-02-02 09:00"`,
  )
  hall = sample_json("hall", "a", `"field_mt": [-5000, 5000], "sweeps": ["field"]`)
  stdout = """
    Planned 1 of 1 sample, in 1 cooldown.

    COOLDOWNS

    Cirrus, Tue 2027-02-02 09:00 to Wed 2027-02-03 09:00
      Sample  Finishes              Deadline              Trapped
      hall    Wed 2027-02-03 04:00  Sat 2027-02-20 23:59  5h (limit 3d)

    CALENDAR

    Tue 2027-02-02
      09:00  Cirrus  Opening 1: put in hall
      10:00  Cirrus  Start cooling
      20:00  Cirrus  Cold at 10 mK
      20:00  Cirrus  Go to 10 mK and -5000 mT
      22:00  Cirrus  Start hall at 10 mK and -5000 to 5000 mT

    Wed 2027-02-03
      04:00  Cirrus  Finish hall
      04:00  Cirrus  Go to 0 mT, then start warming
      09:00  Cirrus  Opening 2: take out hall

    CHECKLISTS

    Opening 1: Cirrus, Tue 2027-02-02 09:00
      [ ] Check that Cirrus is warm, and open it
      Put in hall
        [ ] Mount on A
      [ ] Close Cirrus, and start cooling at Tue 2027-02-02 10:00

    Opening 2: Cirrus, Wed 2027-02-03 09:00
      [ ] Check that Cirrus is warm, and open it
      Take out hall
        [ ] Remove from A
      [ ] Close Cirrus, and leave it warm

    """

  expect_outcome([aurora, one_way, cirrus], [hall], CommandResult { stdout })
}

test "all of a neighbor's sweep counts against a limit, even after the qubit's turn"
    with scenarios {
  qubit = sample_json("qubit", "a", `"max_field_mt": 899.999`, deadline: "2027-02-02 02:00")
  hall = sample_json("hall", "b", `"field_mt": [0, 900], "sweeps": ["field"]`)
  stdout = """
    Planned 2 of 2 samples, in 2 cooldowns.

    COOLDOWNS

    Boreas, Mon 2027-02-01 09:00 to Tue 2027-02-02 07:00
      Sample  Finishes              Deadline              Trapped
      qubit   Tue 2027-02-02 02:00  Tue 2027-02-02 02:00  5h (limit 3d)

    Boreas, Tue 2027-02-02 07:00 to Wed 2027-02-03 05:00
      Sample  Finishes              Deadline              Trapped
      hall    Wed 2027-02-03 00:00  Sat 2027-02-20 23:59  5h (limit 3d)

    CALENDAR

    Mon 2027-02-01
      09:00  Boreas  Opening 1: put in qubit
      10:00  Boreas  Start cooling
      20:00  Boreas  Cold at 10 mK
      20:00  Boreas  Start qubit at 10 mK and 0 mT

    Tue 2027-02-02
      02:00  Boreas  Finish qubit
      02:00  Boreas  Start warming
      07:00  Boreas  Opening 2: take out qubit; put in hall
      08:00  Boreas  Start cooling
      18:00  Boreas  Cold at 10 mK
      18:00  Boreas  Start hall at 10 mK and 0 to 900 mT

    Wed 2027-02-03
      00:00  Boreas  Finish hall
      00:00  Boreas  Go to 0 mT, then start warming
      05:00  Boreas  Opening 3: take out hall

    CHECKLISTS

    Opening 1: Boreas, Mon 2027-02-01 09:00
      [ ] Check that Boreas is warm, and open it
      Put in qubit
        [ ] Mount on A
      [ ] Close Boreas, and start cooling at Mon 2027-02-01 10:00

    Opening 2: Boreas, Tue 2027-02-02 07:00
      [ ] Check that Boreas is warm, and open it
      Take out qubit
        [ ] Remove from A
      Put in hall
        [ ] Mount on B
      [ ] Close Boreas, and start cooling at Tue 2027-02-02 08:00

    Opening 3: Boreas, Wed 2027-02-03 05:00
      [ ] Check that Boreas is warm, and open it
      Take out hall
        [ ] Remove from B
      [ ] Close Boreas, and leave it warm

    """

  expect_outcome([boreas], [qubit, hall], CommandResult { stdout })
}

test "each range that a refrigerator can't sweep is named" with scenarios {
  warmer = fridge_json("Boreas", `"temperature_mk": [25, 1500], "field_mt": [0, 6000]`)
  fields = `"field_mt": [-5000, 5000], "sweeps": ["field", "temperature"]`
  hall = sample_json("hall", "a", fields, temperature_mk: "[25, 1200]")
  stdout = """
    Planned 0 of 1 sample, in 0 cooldowns.

    LEFT OUT

    hall, due Sat 2027-02-20 23:59
      Aurora can't sweep 25 to 1200 mK
      Aurora can't sweep -5000 to 5000 mT
      Boreas can't sweep -5000 to 5000 mT

    """

  expect_outcome([aurora, warmer], [hall], CommandResult { exit_code: 1, stdout })
}

test "a sweep measures alone, whatever measures_alone says" with scenarios {
  fields = `"sweeps": ["temperature"], "measures_alone": false`
  film = sample_json("film", "b", fields, temperature_mk: "[10, 500]", deadline: "2027-02-02 02:00")
  stdout = """
    Planned 2 of 2 samples, in 1 cooldown.

    COOLDOWNS

    Aurora, Mon 2027-02-01 09:00 to Tue 2027-02-02 15:00
      Sample  Finishes              Deadline              Trapped
      film    Tue 2027-02-02 02:00  Tue 2027-02-02 02:00  13h (limit 3d)
      qubit   Tue 2027-02-02 10:00  Sat 2027-02-20 23:59  5h (limit 3d)

    CALENDAR

    Mon 2027-02-01
      09:00  Aurora  Opening 1: put in film, qubit
      10:00  Aurora  Start cooling
      20:00  Aurora  Cold at 10 mK
      20:00  Aurora  Start film at 10 to 500 mK and 0 mT

    Tue 2027-02-02
      02:00  Aurora  Finish film
      02:00  Aurora  Go to 10 mK and 0 mT
      04:00  Aurora  Start qubit at 10 mK and 0 mT
      10:00  Aurora  Finish qubit
      10:00  Aurora  Start warming
      15:00  Aurora  Opening 2: take out film, qubit

    CHECKLISTS

    Opening 1: Aurora, Mon 2027-02-01 09:00
      [ ] Check that Aurora is warm, and open it
      Put in film
        [ ] Mount on B
      Put in qubit
        [ ] Mount on A
      [ ] Close Aurora, and start cooling at Mon 2027-02-01 10:00

    Opening 2: Aurora, Tue 2027-02-02 15:00
      [ ] Check that Aurora is warm, and open it
      Take out film
        [ ] Remove from B
      Take out qubit
        [ ] Remove from A
      [ ] Close Aurora, and leave it warm

    """

  expect_outcome([aurora], [sample_json("qubit", "a"), film], CommandResult { stdout })
}

test "samples whose ranges overlap may measure one after the other" with scenarios {
  qubit = sample_json("qubit", "a", deadline: "2027-02-02 02:00")
  film = sample_json("film", "b", temperature_mk: "[80, 300]", deadline: "2027-02-02 10:00")
  stdout = """
    Planned 2 of 2 samples, in 1 cooldown.

    COOLDOWNS

    Aurora, Mon 2027-02-01 09:00 to Tue 2027-02-02 15:00
      Sample  Finishes              Deadline              Trapped
      qubit   Tue 2027-02-02 02:00  Tue 2027-02-02 02:00  13h (limit 3d)
      film    Tue 2027-02-02 10:00  Tue 2027-02-02 10:00  5h (limit 3d)

    CALENDAR

    Mon 2027-02-01
      09:00  Aurora  Opening 1: put in qubit, film
      10:00  Aurora  Start cooling
      20:00  Aurora  Cold at 10 mK
      20:00  Aurora  Start qubit at 10 mK and 0 mT

    Tue 2027-02-02
      02:00  Aurora  Finish qubit
      02:00  Aurora  Go to 80 mK and 0 mT
      04:00  Aurora  Start film at 80 mK and 0 mT
      10:00  Aurora  Finish film
      10:00  Aurora  Start warming
      15:00  Aurora  Opening 2: take out qubit, film

    CHECKLISTS

    Opening 1: Aurora, Mon 2027-02-01 09:00
      [ ] Check that Aurora is warm, and open it
      Put in qubit
        [ ] Mount on A
      Put in film
        [ ] Mount on B
      [ ] Close Aurora, and start cooling at Mon 2027-02-01 10:00

    Opening 2: Aurora, Tue 2027-02-02 15:00
      [ ] Check that Aurora is warm, and open it
      Take out qubit
        [ ] Remove from A
      Take out film
        [ ] Remove from B
      [ ] Close Aurora, and leave it warm

    """

  expect_outcome([aurora], [qubit, film], CommandResult { stdout })
}
