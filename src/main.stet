// cooldowns [--effort N] [--keep FILE [--release NAME]...] [--save FILE] LAB SAMPLES...
//
// This is the only module that reads, writes or prints. Its tests are in command/, which has a file
// for each behavior.
import cli
import io
import system
import ./changes
import ./clock
import ./input
import ./keeping
import ./lab { Lab, Sample }
import ./plan_file
import ./releasing
import ./report
import ./saved { Saved }
import ./search

// Groups samples into refrigerator cooldowns, and prints a calendar and a wiring checklist for
// every opening. LAB and each of SAMPLES are JSON files, which README.md describes. It exits
// with 1 if a sample had to be left out.
data Options {
  lab_file: cli.File,
  sample_files: Files,
  effort: search.Effort = search.default_effort,  // how long to look for a better plan
  keep: cli.File?,  // plan on from the plan that was saved in this file
  release: List<Text>,  // with --keep, this sample gives up its place and is planned again
  save: cli.File?,  // also write the plan to this file
} where release.is_empty() or keep is not none, "--release needs --keep"

type Files = List<cli.File> where it.size > 0

Options is cli.Cli {
  lab_file as "LAB", sample_files as "SAMPLES", release as "--release NAME"
}

type Failure = bad_input(Text) | write_failed(Text)

fn read_file(file: cli.File) -> List<u8> {
  io.read(file.path()) catch e { fail Failure.bad_input(e.unquoted()) }
}

// Returns the saved plan as of the lab's start, or an empty one if there's none to keep.
fn read_earlier(options: Options, home: Lab) -> Saved {
  file = options.keep else return Saved { start: home.start }
  var earlier = plan_file.decode(read_file(file))
    else fail Failure.bad_input("{file.text()}: this isn't a saved plan, or it's damaged")
  if home.start < earlier.start {
    fail Failure.bad_input(
      "{options.lab_file.text()}: start is before the saved plan's, {clock.text(earlier.start)}"
    )
  }

  earlier.advance(home.start)
  earlier
}

fn check_not_an_input(target: cli.File, options: Options) {
  for file in options.sample_files + [options.lab_file] {
    // A target that can't be looked at isn't one that was just read, and saving will say why.
    is_same = io.is_same_file(target.path(), file.path()) catch _ { false }
    if is_same {
      fail Failure.bad_input("{file.text()}: --save would replace this input")
    }
  }
}

// Whether saving there would destroy nothing but an earlier plan.
fn is_replaceable(path: Path) -> Bool {
  // `io.save` replaces no other kind of file.
  if io.stat(path)?.kind != :file { return true }
  var beginning = List<u8>()
  io.open(path).read_with(max_bytes: plan_file.beginning_size, chunk => beginning.extend(chunk))
  beginning.is_empty() or plan_file.begins_like_a_plan(beginning)
}

// The only way that any file is written is by a save that has just been found harmless.
claim never uses files except [files.read, io.save]
claim before io.save(target, _, _) { last is_replaceable(path: target) returned true }

fn save(file: cli.File, latest: Saved) {
  path = file.path()
  {
    if not is_replaceable(path) {
      fail Failure.bad_input(
        "{file.text()}: --save would replace this file, which isn't a saved plan"
      )
    }

    io.save(path, plan_file.encode(latest))
  } catch io.Error(e) {
    fail Failure.write_failed("the plan couldn't be saved: {e.unquoted()}")
  }
}

// Returns whether every sample was planned.
fn run(options: Options) -> Bool {
  home = input.read_lab(read_file(options.lab_file)) catch input.Invalid(e) {
    fail Failure.bad_input("{options.lab_file.text()}: {e.message}")
  }

  var listed = List<Sample>()
  for file in options.sample_files {
    input.add_samples(edit listed, read_file(file), home) catch input.Invalid(e) {
      fail Failure.bad_input("{file.text()}: {e.message}")
    }
  }

  if options.save is some(file) { check_not_an_input(file, options) }
  earlier = read_earlier(options, home)
  samples = earlier.not_done(listed) catch input.Invalid(e) { fail Failure.bad_input(e.message) }
  remaining = releasing.release(earlier, listed, options.release) catch input.Invalid(e) {
    fail Failure.bad_input(e.message)
  }

  kept = keeping.carry_over(remaining, home, samples) catch input.Invalid(e) {
    fail Failure.bad_input(e.message)
  }

  plan = search.make_plan(home, samples, options.effort, kept)
  latest = saved.of(home, samples, plan, earlier)

  // This comes first, so that nobody is shown a place that the next run wouldn't know of.
  if options.save is some(file) { save(file, latest) }

  changed: List<Text> = if options.keep is none {
    []
  } else {
    changes.list(earlier, latest, listed)
  }

  io.with_stdout(add => add(report.render(home, samples, plan, kept, changed))) catch e {
    fail Failure.write_failed("the output is incomplete: {e.text()}")
  }

  plan.left_out.is_empty()
}

fn report_error(exit_code: u8, message: Str) -> u8 {
  io.report(exit_code, "cooldowns: {system.unquoted_line(message)}")
}

fn main() -> u8 {
  options = cli.read<Options>("cooldowns") catch e { return cli.report(e) }
  is_complete = run(options) catch failure {
    return match failure {
      :bad_input(message) => report_error(2, message)
      :write_failed(message) => report_error(3, message)
    }
  }

  if is_complete { 0 } else { 1 }
}
