// Tests of --save: what it writes, and what it may write over.
import json
import server/scenarios { CommandResult, check_all_or_nothing, run_command, write_file }
import ../plan_file
import ./labs {
  done_plan, dot_lab, older_plan, promised_plan, two_line_lab, waiting_dot, week, week_lab,
  wired_qubit,
}
import ./runs {
  keep, keep_and_save, refusal, run, samples_file, with_example, with_no_files, with_saved,
}

test "saving a plan doesn't change what's printed" with scenarios {
  with_example(() => {
    expect run_command("--save plan lab.json samples.json") == run_command("lab.json samples.json")
    expect plan_file.decode(scenarios.read_file("plan") else "")?.places.size == 6
  })
}

test "the first plan is printed as it's saved" with scenarios {
  stdout = """
    Planned 3 of 3 samples, in 2 cooldowns.

    COOLDOWNS

    Aurora, Mon 2027-02-01 09:00 to Tue 2027-02-02 07:00
      Sample  Finishes              Deadline              Trapped
      qubit   Tue 2027-02-02 02:00  Wed 2027-02-03 23:59  5h (limit 3d)

    Aurora, Thu 2027-02-04 09:00 to Fri 2027-02-05 15:00
      Sample      Finishes              Deadline              Trapped
      film (Ben)  Fri 2027-02-05 02:00  Sat 2027-02-20 23:59  13h (limit 3d)
      dot         Fri 2027-02-05 10:00  Sat 2027-02-20 23:59  5h (limit 3d)

    CALENDAR

    Mon 2027-02-01
      09:00  Aurora  Opening 1: put in qubit
      10:00  Aurora  Start cooling
      20:00  Aurora  Cold at 10 mK
      20:00  Aurora  Start qubit at 10 mK and 0 mT, on VNA

    Tue 2027-02-02
      02:00  Aurora  Finish qubit
      02:00  Aurora  Start warming
      07:00  Aurora  Opening 2: take out qubit

    Thu 2027-02-04
      09:00  Aurora  Opening 3: put in film, dot
      10:00  Aurora  Start cooling
      20:00  Aurora  Cold at 10 mK
      20:00  Aurora  Start film at 10 mK and 0 mT

    Fri 2027-02-05
      02:00  Aurora  Finish film
      02:00  Aurora  Go to 10 mK and 500 mT
      04:00  Aurora  Start dot at 10 mK and 500 mT
      10:00  Aurora  Finish dot
      10:00  Aurora  Go to 0 mT, then start warming
      15:00  Aurora  Opening 4: take out film, dot

    CHECKLISTS

    Opening 1: Aurora, Mon 2027-02-01 09:00
      [ ] Check that Aurora is warm, and open it
      Put in qubit
        [ ] Mount on A
        [ ] Connect L1 to dc  (dc)
      [ ] Close Aurora, and start cooling at Mon 2027-02-01 10:00

    Opening 2: Aurora, Tue 2027-02-02 07:00
      [ ] Check that Aurora is warm, and open it
      Take out qubit
        [ ] Disconnect L1 from dc
        [ ] Remove from A
      [ ] Close Aurora, and leave it warm

    Opening 3: Aurora, Thu 2027-02-04 09:00
      [ ] Check that Aurora is warm, and open it
      Put in film (Ben)
        [ ] Mount on A
      Put in dot
        [ ] Mount on B
      [ ] Close Aurora, and start cooling at Thu 2027-02-04 10:00

    Opening 4: Aurora, Fri 2027-02-05 15:00
      [ ] Check that Aurora is warm, and open it
      Take out film (Ben)
        [ ] Remove from A
      Take out dot
        [ ] Remove from B
      [ ] Close Aurora, and leave it warm

    """

  with_no_files(() => {
    expect run("--save plan", week_lab, week) == CommandResult { stdout }
  })
}

test "a plan that can't be saved isn't printed, and the exit code is 3" with scenarios {
  with_example(() => {
    stderr = "cooldowns: the plan couldn't be saved: nowhere/plan: no such file or folder\n"
    expect run_command("--save nowhere/plan lab.json samples.json")
      == CommandResult { exit_code: 3, stderr }
  })
}

test "whatever fails, a saved plan is replaced whole or not at all" with scenarios {
  with_example(() => {
    write_file("plan", older_plan)
    check_all_or_nothing("--effort 0 --save plan lab.json samples.json")
  })
}

test "bad input saves nothing, and no input is saved over" with scenarios {
  with_example(() => {
    expect run_command("--save plan lab.json x") == refusal("x: no such file or folder")
    expect scenarios.read_file("plan") is none
    file = each("lab.json", "samples.json")
    expect run_command("--save ./{file} lab.json samples.json")
      == refusal("{file}: --save would replace this input")
  })
}

fn not_replaced(name: Str) -> CommandResult {
  refusal("{name}: --save would replace this file, which isn't a saved plan")
}

test "forgetting the plan's name doesn't destroy a sample file" with scenarios {
  with_example(() => {
    write_file("chen.json", json.encode([waiting_dot]))
    expect run_command("lab.json --save samples.json chen.json") == not_replaced("samples.json")
    expect scenarios.read_file("samples.json") == samples_file
  })
}

// Saves the dot's plan over a file. Returns whether that was replaced, or else checks that it was
// refused and left as it was.
fn is_replaced(contents: [u8], options: Str = "") -> Bool {
  write_file("target", contents)
  outcome = run("{options} --save target", dot_lab, [waiting_dot])
  after = scenarios.read_file_bytes("target")
  if outcome.exit_code == 0 {
    expect after == scenarios.read_file_bytes("plan")
    return true
  }

  expect outcome == not_replaced("target") and after == contents
  false
}

// How a file that's no saved plan might begin.
const beginnings: List<Text> = [
  "\n",
  "[]",
  "\{\"start\":30024540",
  "Planned 1 of 1 sample",
  "cooldowns",
  "cooldowns plans",
  "cooldowns plan for the spring term",
  "cooldowns plan 2027\nAurora goes first",
  " " + older_plan,
]

test "saving never destroys a file that isn't a saved plan" (
  choice: u8,
  rest: List<u8>,
  is_keeping: Bool,
) with scenarios {
  set_time_limit(120s)
  file = concat([beginnings[Int(choice) % beginnings.size], "?", rest])
  with_saved(dot_lab, [waiting_dot], () => {
    expect not is_replaced(file, if is_keeping { keep } else { "" })
  })
}

type Damage = cut_short | changed(u8) | followed_by(List<u8>)

test "saving replaces an empty file, or a plan with any damage after its first words" (
  offset: u8,
  damage: Damage,
) with scenarios {
  set_time_limit(120s)
  var file = copy older_plan.bytes
  at = "cooldowns plan ".size + Int(offset)
  match damage {
    :cut_short => file.truncate(at)
    :changed(byte) => file[at] = byte
    :followed_by(more) => file.extend(more)
  }

  with_saved(dot_lab, [waiting_dot], () => { expect is_replaced(file) and is_replaced([]) })
}

// If these changed, a lab's saved plans might not open, or its samples might all count as edited.
test "a plan is saved byte for byte as it always was" with scenarios {
  with_saved(two_line_lab, [wired_qubit], () => {
    expect scenarios.read_file("plan") == promised_plan
    _ = run(keep_and_save, two_line_lab.at("02-03 09:00"), [wired_qubit])
    expect scenarios.read_file("plan") == done_plan
  })
}
