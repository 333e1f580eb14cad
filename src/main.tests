// These tests run the real main on a simulated machine.
import server/scenarios { CommandResult, run_command, start_command, write_file }

const lab_file: Str = embed "../example/lab.json"
const samples_file: Str = embed "../example/samples.json"

fn with_example(scene: fn()) {
  files = [("lab.json", lab_file), ("samples.json", samples_file)]
  scenarios.run(main, autostart: false, files: files.map(x => (x.0, x.1.bytes)), scene)
}

test "the example is planned" with scenarios {
  with_example(() => {
    outcome = run_command("lab.json samples.json")
    expect outcome.exit_code == 0 and outcome.stdout.starts_with("Planned 6 of 6 samples")
  })
}

fn refusal(message: Str) -> CommandResult {
  CommandResult { exit_code: 2, stderr: "cooldowns: {message}\n" }
}

test "bad input is blamed on its file" with scenarios {
  with_example(() => {
    write_file("more.json", samples_file)
    expect run_command("lab.json x") == refusal("x: no such file or folder")
    expect run_command("lab.json samples.json more.json")
      == refusal("more.json: two samples are both named transmon-7")

    write_file("lab.json", lab_file.replace("36h", "0h"))
    expect run_command("lab.json samples.json")
      == refusal("lab.json: Aurora: cool_time must be at least a minute")
  })
}

test "both kinds of file are needed" with scenarios {
  with_example(() => {
    expect run_command("lab.json").exit_code == 2
    expect run_command("--help").stdout.contains("LAB SAMPLES")
  })
}

test "a reader that goes away ends the tool with 141" with scenarios {
  with_example(() => {
    process = start_command("lab.json samples.json")
    process.close_output()
    expect process.wait_for_exit(1m) == 141
  })
}
