// These tests run the real main on a simulated machine.
import server/scenarios { CommandResult, run_command, start_command, write_file }

const lab_file: Str = embed "../example/lab.json"
const samples_file: Str = embed "../example/samples.json"

fn with_example(scene: fn()) {
  files = [("lab.json", lab_file), ("samples.json", samples_file)]
  scenarios.run(main, autostart: false, files: files.map(x => (x.0, x.1.bytes)), scene)
}

test "the example is planned" with scenarios {
  with_example(() => {
    outcome = run_command("lab.json samples.json")
    expect outcome.exit_code == 0 and outcome.stdout.starts_with("Planned 6 of 6 samples")
  })
}

test "a sample that's left out is named first, and the exit code is 1" with scenarios {
  with_example(() => {
    write_file(
      "late.json",
      `[{"name": "rush", "owner": "Eli", "size_mm": [5, 5, 5], "lines": [],`
        + ` "measuring_time": "1h", "deadline": "2027-01-12", "temperature_mk": [0, 20]}]`,
    )
    outcome = run_command("lab.json samples.json late.json")
    expect outcome.exit_code == 1 and outcome.stderr == ""
    expect outcome.stdout.starts_with("""
      Planned 6 of 7 samples, in 4 cooldowns.

      LEFT OUT

      rush (Eli), due Tue 2027-01-12 23:59
        Aurora couldn't finish it until Wed 2027-01-13 02:00, even with the lab to itself
        Boreas can't hold 0 to 20 mK

      COOLDOWNS
      """)
  })
}

test "no samples make an empty plan" with scenarios {
  with_example(() => {
    write_file("none.json", "[]")
    expect run_command("lab.json none.json")
      == CommandResult { stdout: "Planned 0 of 0 samples, in 0 cooldowns.\n" }
  })
}

fn refusal(message: Str) -> CommandResult {
  CommandResult { exit_code: 2, stderr: "cooldowns: {message}\n" }
}

test "bad input is blamed on its file" with scenarios {
  with_example(() => {
    write_file("more.json", samples_file)
    expect run_command("lab.json x") == refusal("x: no such file or folder")
    expect run_command("lab.json samples.json more.json")
      == refusal("more.json: two samples are both named transmon-7")

    write_file("lab.json", lab_file.replace("36h", "0h"))
    expect run_command("lab.json samples.json")
      == refusal("lab.json: Aurora: cool_time must be at least a minute")
  })
}

test "both kinds of file are needed" with scenarios {
  with_example(() => {
    expect run_command("lab.json").exit_code == 2
    expect run_command("--help").stdout.contains("LAB SAMPLES")
  })
}

test "a reader that goes away ends the tool with 141" with scenarios {
  with_example(() => {
    process = start_command("lab.json samples.json")
    process.close_output()
    expect process.wait_for_exit(1m) == 141
  })
}

test "dates and lengths at the far end of the calendar are planned or explained" with scenarios {
  with_example(() => {
    write_file("samples.json", samples_file.replace("2027-0", "9999-0"))
    expect run_command("--effort 0 lab.json samples.json").exit_code == 0

    write_file("lab.json", lab_file.replace("36h", "9000y"))
    expect run_command("--effort 0 lab.json samples.json").stdout
      .contains("Aurora couldn't finish it before the year 10000")
  })
}
