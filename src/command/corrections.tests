// Tests of correcting a refrigerator's times while its cooldown is under way.
import server/scenarios { CommandResult, write_file }
import ./entries { LabEntry }
import ./labs { dot_lab, older_plan, waiting_dot }
import ./runs { keep, keep_and_save, refusal, run, with_no_files, with_saved }

test "a change of conditions is timed to be over as its turn begins" with scenarios {
  with_no_files(() => {
    expect run("--save plan", dot_lab, [waiting_dot]).stdout
      .contains("Tue 2027-02-02\n  00:00  Aurora  Go to 10 mK and 900 mT\n")
  })
}

// The dot's lab, corrected to take an hour longer to settle.
fn slower_to_settle() -> LabEntry {
  var home = dot_lab
  home.fridges[0].settle_time = "3h"
  home
}

fn lost_step(step: Str, due: Str) -> CommandResult {
  refusal(
    "Aurora's step \"{step}\" is due at {due}, and these files would move it to before start."
      + " Make the correction once the step is past"
  )
}

const lost_field = lost_step("Go to 10 mK and 900 mT", "Tue 2027-02-02 00:00")

test "a correction that would hide a step still to come is bad input, and nothing is saved"
    with scenarios {
  with_saved(dot_lab, [waiting_dot], () => {
    file = scenarios.read_file("plan")
    start = each("02-01 23:01", "02-01 23:30", "02-02 00:00")
    expect run(keep_and_save, slower_to_settle().at(start), [waiting_dot]) == lost_field

    var quicker_to_open = dot_lab.at("02-01 10:00")
    quicker_to_open.fridges[0].open_time = "30m"
    expect run(keep_and_save, quicker_to_open, [waiting_dot])
      == lost_step("Start cooling", "Mon 2027-02-01 10:00")
    expect scenarios.read_file("plan") == file
  })
}

test "a step that stays ahead is retimed, and one that's past is no obstacle" with scenarios {
  retimed = "Mon 2027-02-01\n  23:00  Aurora  Go to 10 mK and 900 mT\n\n"
  stdout = """
    Planned 1 of 1 sample, in 1 cooldown.

    COOLDOWNS

    Aurora, Mon 2027-02-01 09:00 to Tue 2027-02-02 13:00, under way
      Sample      Finishes              Deadline              Trapped
      dot (Chen)  Tue 2027-02-02 08:00  Sat 2027-02-20 23:59  5h (limit 3d)

    CALENDAR

    {retimed}Tue 2027-02-02
      02:00  Aurora  Start dot at 10 mK and 900 mT, on Lock-in
      08:00  Aurora  Finish dot
      08:00  Aurora  Go to 0 mT, then start warming
      13:00  Aurora  Opening 1: take out dot

    CHECKLISTS

    Opening 1: Aurora, Tue 2027-02-02 13:00
      [ ] Check that Aurora is warm, and open it
      Take out dot (Chen)
        [ ] Remove from A
      [ ] Close Aurora, and leave it warm

    """
  with_saved(dot_lab, [waiting_dot], () => {
    expect run(keep, slower_to_settle().at("02-01 23:00"), [waiting_dot])
      == CommandResult { stdout }
    expect run(keep, slower_to_settle().at("02-02 00:01"), [waiting_dot])
      == CommandResult { stdout: stdout.replace(retimed, "") }
  })
}

test "an older plan still opens, and its steps are guarded once it's saved again" with scenarios {
  with_saved(dot_lab, [waiting_dot], () => {
    write_file("plan", older_plan)
    expect run(keep, slower_to_settle().at("02-01 23:30"), [waiting_dot]).exit_code == 0
    expect run(keep_and_save, dot_lab.at("02-01 23:30"), [waiting_dot]).exit_code == 0
    expect run(keep, slower_to_settle().at("02-01 23:30"), [waiting_dot]) == lost_field
  })
}
