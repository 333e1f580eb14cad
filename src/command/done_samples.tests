// Tests of what --keep remembers of a cooldown that's done, and of its samples.
import server/scenarios { CommandResult, run_command, write_file }
import ./entries { LabEntry, SampleEntry, a_sample }
import ./labs {
  done_plan, dot_lab, older_plan, two_line_lab, waiting_dot, week, week_lab, wired_qubit,
}
import ./runs {
  example_lab, example_samples, keep, keep_and_save, refusal, run, with_example, with_no_files,
  with_saved,
}

fn name_taken(name: Str) -> CommandResult {
  refusal(
    "{name} is done, but its entry has changed since it was planned."
      + " Delete the entry, or give it a new name"
  )
}

const bens_film = SampleEntry { ..a_sample("film", "b"), owner: "Ben" }

const eves_dot = SampleEntry { ..a_sample("dot", "a"), owner: "Eve", measuring_time: "2d" }

test "a done sample may be deleted, and the others are planned on" with scenarios {
  stdout = """
    Planned 1 of 1 sample, in 1 cooldown.

    CHANGES

    film (Ben): new

    COOLDOWNS

    Aurora, Wed 2027-02-03 09:00 to Thu 2027-02-04 07:00
      Sample      Finishes              Deadline              Trapped
      film (Ben)  Thu 2027-02-04 02:00  Sat 2027-02-20 23:59  5h (limit 3d)

    CALENDAR

    Wed 2027-02-03
      09:00  Aurora  Opening 1: put in film
      10:00  Aurora  Start cooling
      20:00  Aurora  Cold at 10 mK
      20:00  Aurora  Start film at 10 mK and 0 mT

    Thu 2027-02-04
      02:00  Aurora  Finish film
      02:00  Aurora  Start warming
      07:00  Aurora  Opening 2: take out film

    CHECKLISTS

    Opening 1: Aurora, Wed 2027-02-03 09:00
      [ ] Check that Aurora is warm, and open it
      Put in film (Ben)
        [ ] Mount on B
      [ ] Close Aurora, and start cooling at Wed 2027-02-03 10:00

    Opening 2: Aurora, Thu 2027-02-04 07:00
      [ ] Check that Aurora is warm, and open it
      Take out film (Ben)
        [ ] Remove from B
      [ ] Close Aurora, and leave it warm

    """
  with_saved(dot_lab, [waiting_dot], () => {
    expect run(keep_and_save, dot_lab.at("02-03 09:00"), [bens_film]) == CommandResult { stdout }
  })
}

test "a sample stays done, though it's deleted from the files and put back" with scenarios {
  next_year = LabEntry { ..example_lab(), start: "2028-01-11 09:00" }
  headline = "Planned 0 of 0 samples, in 0 cooldowns.\n"
  with_example(() => {
    _ = run_command("--effort 0 --save plan lab.json samples.json")
    for _ in 0..2 {
      expect run(keep_and_save, next_year, []) == CommandResult { stdout: headline }
    }

    printed = run(keep_and_save, next_year, example_samples()).stdout
    expect printed.starts_with("{headline}\nCHANGES\n\ntransmon-7 (Amara): done\n")
    expect printed.count(": done\n") == 6

    expect run(keep_and_save, next_year, example_samples(year: 2028)) == name_taken("transmon-7")
    var renamed = example_samples()
    renamed[0].name = "Transmon-7"
    expect run(keep_and_save, next_year, renamed) == name_taken("Transmon-7")
  })
}

test "a different entry under a done sample's name is bad input, after any number of saves"
    with scenarios {
  with_saved(dot_lab, [waiting_dot], () => {
    for _ in 0..each(0..3) {
      expect run(keep_and_save, dot_lab.at("02-03 09:00"), [bens_film]).exit_code == 0
    }

    file = scenarios.read_file("plan")
    expect run(keep_and_save, dot_lab.at("02-03 09:00"), [bens_film, eves_dot]) == name_taken("dot")
    expect scenarios.read_file("plan") == file
    expect run(keep, dot_lab.at("02-03 09:00"), [waiting_dot]).stdout
      .contains("\ndot (Chen): done\n")
  })
}

test "a done sample's entry is compared with the last save in which it had a place" with scenarios {
  edited = SampleEntry { ..waiting_dot, owner: "Noor" }
  reworded = SampleEntry { ..edited, measuring_time: "360m" }
  with_saved(dot_lab, [waiting_dot], () => {
    expect run(keep_and_save, dot_lab.at("02-01 12:00"), [edited]).exit_code == 0
    expect run(keep, dot_lab.at("02-03 09:00"), [waiting_dot]) == name_taken("dot")
    expect run(keep, dot_lab.at("02-03 09:00"), [reworded]).stdout.ends_with("\ndot (Noor): done\n")
  })
}

test "an older plan knows the entries of its places, but not of those that were done already"
    with scenarios {
  with_saved(dot_lab, [waiting_dot], () => {
    write_file("plan", older_plan)
    expect run(keep, dot_lab.at("02-03 09:00"), [eves_dot]) == name_taken("dot")

    body = `{"start":30027420,"places":[],"done":["dot"],"emptied_at":{"aurora":30026220}}`
    write_file("plan", "cooldowns plan fd773b2b930d1b5d\n{body}\n")
    for entry in [waiting_dot, eves_dot, waiting_dot] {
      expect run(keep_and_save, dot_lab.at("02-03 09:00"), [entry]).stdout.ends_with("): done\n")
    }
  })
}

test "a done cooldown's unloading holds up its refrigerator, even after another save"
    with scenarios {
  with_saved(week_lab, week, () => {
    _ = run(keep_and_save, week_lab.at("02-02 07:01"), [])
    expect run(keep, week_lab.at("02-02 07:02"), [a_sample("next", "a")]).stdout
      .contains("Aurora, Tue 2027-02-02 08:00 to")
  })
}

test "a done sample's entry may be reworded, but the case of its name may not change"
    with scenarios {
  home = two_line_lab.at("02-03 09:00")
  reworded = SampleEntry { ..wired_qubit, measuring_time: "360m", max_trapped: "48h" }
  stdout = """
    Planned 0 of 0 samples, in 0 cooldowns.

    CHANGES

    qubit (Amara): done

    """

  with_no_files(() => {
    write_file("plan", done_plan)
    expect run(keep, home, [reworded]) == CommandResult { stdout }
    expect run(keep, home, [SampleEntry { ..wired_qubit, name: "Qubit" }]) == name_taken("Qubit")
  })
}
