// Tests of --keep: which places stand, and how newcomers fit in around them.
import server/scenarios { CommandResult, run_command, write_file }
import ./entries { FridgeEntry, LabEntry, NeedEntry, SampleEntry, a_mount, a_sample, aurora }
import ./labs {
  monday_qubit, promised_plan, three_mounts, thursday, thursday_dot, thursday_film, two_line_lab,
  week, week_lab, wired_qubit,
}
import ./runs {
  keep, keep_and_save, lab_file, refusal, run, with_example, with_no_files, with_saved,
}

const weekly = "--effort 1 {keep_and_save} lab.json samples.json"

test "with unchanged files, keeping a plan changes nothing" with scenarios {
  with_example(() => {
    first = run_command("--effort 0 --save plan lab.json samples.json")
    file = scenarios.read_file("plan")
    expect run_command(weekly) == first and scenarios.read_file("plan") == file
  })
}

test "a missing or damaged plan is bad input, and is left as it is" with scenarios {
  with_example(() => {
    expect run_command(weekly) == refusal("plan: no such file or folder")
    damaged = each("", "\{}", lab_file)
    write_file("plan", damaged)
    expect run_command(weekly) == refusal("plan: this isn't a saved plan, or it's damaged")
    expect scenarios.read_file("plan") == damaged
  })
}

test "files may be reordered, and a newcomer joins a promised cooldown" with scenarios {
  var reordered = week_lab.at("02-01 22:00")
  reordered.fridges[0].mounts.reverse()
  reordered.fridges[0].lines[0].names.reverse()
  late = SampleEntry { ..a_sample("late", "c"), ready: thursday, deadline: "2027-02-05 02:00" }
  stdout = """
    Planned 4 of 4 samples, in 2 cooldowns.

    CHANGES

    late: new

    COOLDOWNS

    Aurora, Mon 2027-02-01 09:00 to Tue 2027-02-02 07:00, under way
      Sample  Finishes              Deadline              Trapped
      qubit   Tue 2027-02-02 02:00  Wed 2027-02-03 23:59  5h (limit 3d)

    Aurora, Thu 2027-02-04 09:00 to Fri 2027-02-05 15:00
      Sample      Finishes              Deadline              Trapped
      film (Ben)  Fri 2027-02-05 02:00  Sat 2027-02-20 23:59  13h (limit 3d)
      late        Fri 2027-02-05 02:00  Fri 2027-02-05 02:00  13h (limit 3d)
      dot         Fri 2027-02-05 10:00  Sat 2027-02-20 23:59  5h (limit 3d)

    CALENDAR

    Tue 2027-02-02
      02:00  Aurora  Finish qubit
      02:00  Aurora  Start warming
      07:00  Aurora  Opening 1: take out qubit

    Thu 2027-02-04
      09:00  Aurora  Opening 2: put in film, late, dot
      10:00  Aurora  Start cooling
      20:00  Aurora  Cold at 10 mK
      20:00  Aurora  Start film at 10 mK and 0 mT
      20:00  Aurora  Start late at 10 mK and 0 mT

    Fri 2027-02-05
      02:00  Aurora  Finish film
      02:00  Aurora  Finish late
      02:00  Aurora  Go to 10 mK and 500 mT
      04:00  Aurora  Start dot at 10 mK and 500 mT
      10:00  Aurora  Finish dot
      10:00  Aurora  Go to 0 mT, then start warming
      15:00  Aurora  Opening 3: take out film, late, dot

    CHECKLISTS

    Opening 1: Aurora, Tue 2027-02-02 07:00
      [ ] Check that Aurora is warm, and open it
      Take out qubit
        [ ] Disconnect L1 from dc
        [ ] Remove from A
      [ ] Close Aurora, and leave it warm

    Opening 2: Aurora, Thu 2027-02-04 09:00
      [ ] Check that Aurora is warm, and open it
      Put in film (Ben)
        [ ] Mount on A
      Put in late
        [ ] Mount on C
      Put in dot
        [ ] Mount on B
      [ ] Close Aurora, and start cooling at Thu 2027-02-04 10:00

    Opening 3: Aurora, Fri 2027-02-05 15:00
      [ ] Check that Aurora is warm, and open it
      Take out film (Ben)
        [ ] Remove from A
      Take out late
        [ ] Remove from C
      Take out dot
        [ ] Remove from B
      [ ] Close Aurora, and leave it warm

    """

  with_saved(week_lab, week, () => {
    expect run(keep, reordered, [thursday_dot, thursday_film, late, monday_qubit])
      == CommandResult { stdout }
  })
}

test "an edit drops its own sample, and a newcomer moves nobody" with scenarios {
  dot = SampleEntry { ..thursday_dot, deadline: "2027-02-05 03:00" }
  rush = SampleEntry { ..a_sample("rush", "a"), ready: thursday, deadline: "2027-02-05 02:00" }
  stdout = """
    Planned 1 of 3 samples, in 1 cooldown.

    LEFT OUT

    dot, due Fri 2027-02-05 03:00
      Aurora couldn't finish it until Fri 2027-02-05 04:00, even with the lab to itself

    rush, due Fri 2027-02-05 02:00
      Aurora could take it, but no room was found among the other samples before its deadline

    CHANGES

    qubit: done
    dot: dropped

    COOLDOWNS

    Aurora, Thu 2027-02-04 09:00 to Fri 2027-02-05 15:00
      Sample      Finishes              Deadline              Trapped
      film (Ben)  Fri 2027-02-05 02:00  Sat 2027-02-20 23:59  13h (limit 3d)

    CALENDAR

    Thu 2027-02-04
      09:00  Aurora  Opening 1: put in film
      10:00  Aurora  Start cooling
      20:00  Aurora  Cold at 10 mK
      20:00  Aurora  Start film at 10 mK and 0 mT

    Fri 2027-02-05
      02:00  Aurora  Finish film
      02:00  Aurora  Start warming
      15:00  Aurora  Opening 2: take out film

    CHECKLISTS

    Opening 1: Aurora, Thu 2027-02-04 09:00
      [ ] Check that Aurora is warm, and open it
      Put in film (Ben)
        [ ] Mount on A
      [ ] Close Aurora, and start cooling at Thu 2027-02-04 10:00

    Opening 2: Aurora, Fri 2027-02-05 15:00
      [ ] Check that Aurora is warm, and open it
      Take out film (Ben)
        [ ] Remove from A
      [ ] Close Aurora, and leave it warm

    """

  with_saved(week_lab, week, () => {
    expect run(keep, week_lab.at("02-03 09:00"), [monday_qubit, thursday_film, dot, rush])
      == CommandResult { exit_code: 1, stdout }
  })
}

test "an edited sample gives way, though it's earlier in the files" with scenarios {
  film = SampleEntry { ..thursday_film, max_field_mt: 100 }
  stdout = """
    Planned 2 of 2 samples, in 2 cooldowns.

    CHANGES

    film (Ben): moved

    COOLDOWNS

    Aurora, Thu 2027-02-04 09:00 to Fri 2027-02-05 15:00
      Sample  Finishes              Deadline              Trapped
      dot     Fri 2027-02-05 10:00  Sat 2027-02-20 23:59  5h (limit 3d)

    Aurora, Fri 2027-02-05 15:00 to Sat 2027-02-06 13:00
      Sample      Finishes              Deadline              Trapped
      film (Ben)  Sat 2027-02-06 08:00  Sat 2027-02-20 23:59  5h (limit 3d)

    CALENDAR

    Thu 2027-02-04
      09:00  Aurora  Opening 1: put in dot
      10:00  Aurora  Start cooling
      20:00  Aurora  Cold at 10 mK

    Fri 2027-02-05
      02:00  Aurora  Go to 10 mK and 500 mT
      04:00  Aurora  Start dot at 10 mK and 500 mT
      10:00  Aurora  Finish dot
      10:00  Aurora  Go to 0 mT, then start warming
      15:00  Aurora  Opening 2: take out dot; put in film
      16:00  Aurora  Start cooling

    Sat 2027-02-06
      02:00  Aurora  Cold at 10 mK
      02:00  Aurora  Start film at 10 mK and 0 mT
      08:00  Aurora  Finish film
      08:00  Aurora  Start warming
      13:00  Aurora  Opening 3: take out film

    CHECKLISTS

    Opening 1: Aurora, Thu 2027-02-04 09:00
      [ ] Check that Aurora is warm, and open it
      Put in dot
        [ ] Mount on B
      [ ] Close Aurora, and start cooling at Thu 2027-02-04 10:00

    Opening 2: Aurora, Fri 2027-02-05 15:00
      [ ] Check that Aurora is warm, and open it
      Take out dot
        [ ] Remove from B
      Put in film (Ben)
        [ ] Mount on A
      [ ] Close Aurora, and start cooling at Fri 2027-02-05 16:00

    Opening 3: Aurora, Sat 2027-02-06 13:00
      [ ] Check that Aurora is warm, and open it
      Take out film (Ben)
        [ ] Remove from A
      [ ] Close Aurora, and leave it warm

    """

  with_saved(week_lab, week, () => {
    expect run(keep, week_lab.at("02-04 09:00"), [film, thursday_dot]) == CommandResult { stdout }
  })
}

test "an unloading at start is still to come, and a cooldown left empty goes" with scenarios {
  stdout = """
    Planned 1 of 1 sample, in 1 cooldown.

    CHANGES

    film (Ben): withdrawn
    dot: withdrawn

    COOLDOWNS

    Aurora, Mon 2027-02-01 09:00 to Tue 2027-02-02 07:00, under way
      Sample  Finishes              Deadline              Trapped
      qubit   Tue 2027-02-02 02:00  Wed 2027-02-03 23:59  5h (limit 3d)

    CALENDAR

    Tue 2027-02-02
      07:00  Aurora  Opening 1: take out qubit

    CHECKLISTS

    Opening 1: Aurora, Tue 2027-02-02 07:00
      [ ] Check that Aurora is warm, and open it
      Take out qubit
        [ ] Disconnect L1 from dc
        [ ] Remove from A
      [ ] Close Aurora, and leave it warm

    """

  with_saved(week_lab, week, () => {
    expect run(keep, week_lab.at("02-02 07:00"), [monday_qubit]) == CommandResult { stdout }
  })
}

test "a line that's gone from a cooldown under way is bad input, and nothing is saved"
    with scenarios {
  var home = week_lab.at("02-01 22:00")
  home.fridges[0].lines[0].names = ["L2"]
  with_saved(week_lab, week, () => {
    file = scenarios.read_file("plan")
    expect run(keep_and_save, home, week)
      == refusal("qubit is inside Aurora, but its lines are gone, or aren't what it asks for")
    expect scenarios.read_file("plan") == file
  })
}

test "a newcomer waits for an instrument that's in use, and start can't then go back"
    with scenarios {
  one_mount = FridgeEntry { ..aurora, name: "Boreas", mounts: [a_mount("C")] }
  home = LabEntry { ..week_lab, fridges: [one_mount, three_mounts] }
  resonator = SampleEntry {
    ..a_sample("resonator", "c"),
    instruments: ["vna"],
    deadline: "2027-02-02 08:00",
  }

  samples = week + [resonator]
  stdout = """
    Planned 4 of 4 samples, in 3 cooldowns.

    CHANGES

    resonator: new

    COOLDOWNS

    Aurora, Mon 2027-02-01 09:00 to Tue 2027-02-02 07:00, under way
      Sample  Finishes              Deadline              Trapped
      qubit   Tue 2027-02-02 02:00  Wed 2027-02-03 23:59  5h (limit 3d)

    Boreas, Mon 2027-02-01 09:30 to Tue 2027-02-02 13:00
      Sample     Finishes              Deadline              Trapped
      resonator  Tue 2027-02-02 08:00  Tue 2027-02-02 08:00  5h (limit 3d)

    Aurora, Thu 2027-02-04 09:00 to Fri 2027-02-05 15:00
      Sample      Finishes              Deadline              Trapped
      film (Ben)  Fri 2027-02-05 02:00  Sat 2027-02-20 23:59  13h (limit 3d)
      dot         Fri 2027-02-05 10:00  Sat 2027-02-20 23:59  5h (limit 3d)

    CALENDAR

    Mon 2027-02-01
      09:30  Boreas  Opening 1: put in resonator
      10:00  Aurora  Start cooling
      10:30  Boreas  Start cooling
      20:00  Aurora  Cold at 10 mK
      20:00  Aurora  Start qubit at 10 mK and 0 mT, on VNA
      20:30  Boreas  Cold at 10 mK

    Tue 2027-02-02
      02:00  Aurora  Finish qubit
      02:00  Aurora  Start warming
      02:00  Boreas  Start resonator at 10 mK and 0 mT, on VNA
      07:00  Aurora  Opening 2: take out qubit
      08:00  Boreas  Finish resonator
      08:00  Boreas  Start warming
      13:00  Boreas  Opening 3: take out resonator

    Thu 2027-02-04
      09:00  Aurora  Opening 4: put in film, dot
      10:00  Aurora  Start cooling
      20:00  Aurora  Cold at 10 mK
      20:00  Aurora  Start film at 10 mK and 0 mT

    Fri 2027-02-05
      02:00  Aurora  Finish film
      02:00  Aurora  Go to 10 mK and 500 mT
      04:00  Aurora  Start dot at 10 mK and 500 mT
      10:00  Aurora  Finish dot
      10:00  Aurora  Go to 0 mT, then start warming
      15:00  Aurora  Opening 5: take out film, dot

    CHECKLISTS

    Opening 1: Boreas, Mon 2027-02-01 09:30
      [ ] Check that Boreas is warm, and open it
      Put in resonator
        [ ] Mount on C
      [ ] Close Boreas, and start cooling at Mon 2027-02-01 10:30

    Opening 2: Aurora, Tue 2027-02-02 07:00
      [ ] Check that Aurora is warm, and open it
      Take out qubit
        [ ] Disconnect L1 from dc
        [ ] Remove from A
      [ ] Close Aurora, and leave it warm

    Opening 3: Boreas, Tue 2027-02-02 13:00
      [ ] Check that Boreas is warm, and open it
      Take out resonator
        [ ] Remove from C
      [ ] Close Boreas, and leave it warm

    Opening 4: Aurora, Thu 2027-02-04 09:00
      [ ] Check that Aurora is warm, and open it
      Put in film (Ben)
        [ ] Mount on A
      Put in dot
        [ ] Mount on B
      [ ] Close Aurora, and start cooling at Thu 2027-02-04 10:00

    Opening 5: Aurora, Fri 2027-02-05 15:00
      [ ] Check that Aurora is warm, and open it
      Take out film (Ben)
        [ ] Remove from A
      Take out dot
        [ ] Remove from B
      [ ] Close Aurora, and leave it warm

    """

  with_saved(week_lab, week, () => {
    expect run(keep_and_save, home.at("02-01 09:30"), samples) == CommandResult { stdout }
    expect run(keep, home.at("02-01 09:00"), samples)
      == refusal("lab.json: start is before the saved plan's, Mon 2027-02-01 09:30")
  })
}

test "a promised sample's line is dealt again for a newcomer that needs it" with scenarios {
  dot = SampleEntry { ..a_sample("dot", "b"), lines: [NeedEntry { kind: "dc", current_ma: 10 }] }
  stdout = """
    Planned 2 of 2 samples, in 1 cooldown.

    CHANGES

    dot: new

    COOLDOWNS

    Aurora, Mon 2027-02-01 09:00 to Tue 2027-02-02 07:00
      Sample         Finishes              Deadline              Trapped
      qubit (Amara)  Tue 2027-02-02 02:00  Sat 2027-02-20 23:59  5h (limit 2d)
      dot            Tue 2027-02-02 02:00  Sat 2027-02-20 23:59  5h (limit 3d)

    CALENDAR

    Mon 2027-02-01
      09:00  Aurora  Opening 1: put in qubit, dot
      10:00  Aurora  Start cooling
      20:00  Aurora  Cold at 10 mK
      20:00  Aurora  Start qubit at 10 mK and 0 mT
      20:00  Aurora  Start dot at 10 mK and 0 mT

    Tue 2027-02-02
      02:00  Aurora  Finish qubit
      02:00  Aurora  Finish dot
      02:00  Aurora  Start warming
      07:00  Aurora  Opening 2: take out qubit, dot

    CHECKLISTS

    Opening 1: Aurora, Mon 2027-02-01 09:00
      [ ] Check that Aurora is warm, and open it
      Put in qubit (Amara)
        [ ] Mount on A
        [ ] Connect C2 to dc  (dc, up to 0.5 mA)
      Put in dot
        [ ] Mount on B
        [ ] Connect C1 to dc  (dc, up to 20 mA)
      [ ] Close Aurora, and start cooling at Mon 2027-02-01 10:00

    Opening 2: Aurora, Tue 2027-02-02 07:00
      [ ] Check that Aurora is warm, and open it
      Take out qubit (Amara)
        [ ] Disconnect C2 from dc
        [ ] Remove from A
      Take out dot
        [ ] Disconnect C1 from dc
        [ ] Remove from B
      [ ] Close Aurora, and leave it warm

    """

  with_no_files(() => {
    write_file("plan", promised_plan)
    expect run(keep, two_line_lab, [wired_qubit, dot]) == CommandResult { stdout }
  })
}

test "a cooldown that's under way is kept from a plan without the times of its steps"
    with scenarios {
  file = "cooldowns plan 4adef35f8b2bfb9b\n"
    + `{"start":30024540,"places":[{"name":"qubit","owner":"Amara",`
    + `"fingerprint":"21f450968e430675","fridge":"Aurora","loaded_at":30024540,`
    + `"unloaded_at":30025860,"start":30025200,"end":30025560,`
    + `"conditions":{"temperature_mk":10.000,"field_mt":0.000},"instruments":[],"mount":"A",`
    + `"connections":[{"line":"C1"}]}],"done":[],"emptied_at":{}}`
    + "\n"
  stdout = """
    Planned 1 of 1 sample, in 1 cooldown.

    COOLDOWNS

    Aurora, Mon 2027-02-01 09:00 to Tue 2027-02-02 07:00, under way
      Sample         Finishes              Deadline              Trapped
      qubit (Amara)  Tue 2027-02-02 02:00  Sat 2027-02-20 23:59  5h (limit 2d)

    CALENDAR

    Mon 2027-02-01
      10:00  Aurora  Start cooling
      20:00  Aurora  Cold at 10 mK
      20:00  Aurora  Start qubit at 10 mK and 0 mT

    Tue 2027-02-02
      02:00  Aurora  Finish qubit
      02:00  Aurora  Start warming
      07:00  Aurora  Opening 1: take out qubit

    CHECKLISTS

    Opening 1: Aurora, Tue 2027-02-02 07:00
      [ ] Check that Aurora is warm, and open it
      Take out qubit (Amara)
        [ ] Disconnect C1 from dc
        [ ] Remove from A
      [ ] Close Aurora, and leave it warm

    """

  with_no_files(() => {
    write_file("plan", file)
    expect run(keep, two_line_lab.at("02-01 09:30"), [wired_qubit]) == CommandResult { stdout }
  })
}
