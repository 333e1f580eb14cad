// Tests of the command line, of files that can't be used, and of output that can't be written.
import server/scenarios { run_command, start_command, write_file }
import ./runs { example_lab, example_samples, refusal, run, samples_file, with_example }

test "both kinds of file are needed" with scenarios {
  with_example(() => {
    expect run_command("lab.json").exit_code == 2
    expect run_command("--help").stdout.contains("LAB SAMPLES")
  })
}

test "bad input is blamed on its file" with scenarios {
  with_example(() => {
    write_file("more.json", samples_file)
    expect run_command("lab.json x") == refusal("x: no such file or folder")
    expect run_command("lab.json samples.json more.json")
      == refusal("more.json: two samples are both named transmon-7")

    var home = example_lab()
    home.fridges[0].cool_time = "0h"
    expect run("", home, example_samples())
      == refusal("lab.json: Aurora: cool_time must be at least a minute")
  })
}

test "a reader that goes away ends the tool with 141" with scenarios {
  with_example(() => {
    process = start_command("lab.json samples.json")
    process.close_output()
    expect process.wait_for_exit(1m) == 141
  })
}
