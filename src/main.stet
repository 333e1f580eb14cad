// cooldowns [--effort N] LAB SAMPLES...
//
// This is the only module that reads or prints.
import cli
import io
import system
import ./input
import ./lab { Sample }
import ./report
import ./search

// Groups samples into refrigerator cooldowns, and prints a calendar and a wiring checklist for
// every opening. LAB and each of SAMPLES are JSON files, which README.md describes. It exits
// with 1 if a sample had to be left out.
data Options {
  lab_file: cli.File,
  sample_files: Files,
  effort: search.Effort = search.default_effort,  // how long to look for a better plan
}

type Files = List<cli.File> where it.size > 0

Options is cli.Cli { lab_file as "LAB", sample_files as "SAMPLES" }

type Failure = bad_input(Text) | write_failed(Text)

fn read_file(file: cli.File) -> List<u8> {
  io.read(file.path()) catch e { fail Failure.bad_input(e.unquoted()) }
}

// Returns whether every sample was planned.
fn run(options: Options) -> Bool {
  home = input.read_lab(read_file(options.lab_file)) catch input.Invalid(e) {
    fail Failure.bad_input("{options.lab_file.text()}: {e.message}")
  }

  var samples = List<Sample>()
  for file in options.sample_files {
    input.add_samples(edit samples, read_file(file), home) catch input.Invalid(e) {
      fail Failure.bad_input("{file.text()}: {e.message}")
    }
  }

  plan = search.make_plan(home, samples, options.effort)
  io.with_stdout(add => add(report.render(home, samples, plan))) catch e {
    fail Failure.write_failed("the output is incomplete: {e.text()}")
  }

  plan.left_out.is_empty()
}

fn report_error(exit_code: u8, message: Str) -> u8 {
  io.report(exit_code, "cooldowns: {system.unquoted_line(message)}")
}

fn main() -> u8 {
  options = cli.read<Options>("cooldowns") catch e { return cli.report(e) }
  is_complete = run(options) catch failure {
    return match failure {
      :bad_input(message) => report_error(2, message)
      :write_failed(message) => report_error(3, message)
    }
  }

  if is_complete { 0 } else { 1 }
}
