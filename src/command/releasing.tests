// Tests of --release, by which a sample gives up its place and is planned again.
import server/scenarios { CommandResult, run_command }
import ./entries { SampleEntry, a_sample }
import ./labs { queue, queue_lab, queued_dot, queued_film, week, week_lab }
import ./runs {
  example_lab, example_samples, keep, keep_and_save, refusal, run, with_example, with_saved,
}

test "--release needs --keep" with scenarios {
  with_saved(week_lab, week, () => {
    expect run_command("--release dot {each("", "--save plan ")}lab.json samples.json")
      == refusal("--release needs --keep (see --help)")
  })
}

test "a name that can't be released is bad input, and nothing is saved" with scenarios {
  (start, name, reason) = each(
    ("02-01 09:00", "flim", "it isn't in the sample files"),
    ("02-01 09:01", "qubit", "its cooldown is under way"),
    ("02-02 12:00", "qubit", "it's done"),
  )

  with_saved(week_lab, week, () => {
    file = scenarios.read_file("plan")
    options = "{keep_and_save} --release dot --release {name}"
    expect run(options, week_lab.at(start), week)
      == refusal("{name} can't be released, since {reason}")
    expect scenarios.read_file("plan") == file
  })
}

test "a released sample moves up, and that's a promise only if it's saved" with scenarios {
  home = example_lab()
  wanted = example_samples().filter(it => it.name != "spin-dot" and it.name != "kinetic-film")
  with_example(() => {
    _ = run_command("--effort 1 --save plan lab.json samples.json")
    _ = run("--effort 1 {keep_and_save}", home, wanted)
    file = scenarios.read_file("plan")
    expect run("--effort 1 {keep}", home, wanted).stdout.contains("\nBoreas, Tue 2027-01-19 ")

    tried = run("--effort 1 {keep} --release hall-bar", home, wanted)
    changed = "CHANGES\n\nhall-bar (Dana): moved\n\n"
    expect tried.stdout.contains(changed) and tried.stdout.contains("\nBoreas, Tue 2027-01-12 ")
    expect scenarios.read_file("plan") == file

    expect run("--effort 1 {keep_and_save} --release hall-bar", home, wanted) == tried
    expect run("--effort 1 {keep}", home, wanted)
      == CommandResult { stdout: tried.stdout.replace(changed, "") }
  })
}

fn move_dot_up() -> CommandResult {
  run("{keep} --release DOT --save plan2", queue_lab, [queued_film, queued_dot])
}

test "a released sample takes a withdrawn one's room, and passes one that keeps its place"
    with scenarios {
  stdout = """
    Planned 2 of 2 samples, in 2 cooldowns.

    CHANGES

    dot: moved
    qubit (Amara): withdrawn

    COOLDOWNS

    Aurora, Mon 2027-02-01 09:00 to Tue 2027-02-02 09:00
      Sample  Finishes              Deadline              Trapped
      dot     Tue 2027-02-02 04:00  Sat 2027-02-20 23:59  5h (limit 3d)

    Aurora, Tue 2027-02-02 09:00 to Wed 2027-02-03 07:00
      Sample      Finishes              Deadline              Trapped
      film (Ben)  Wed 2027-02-03 02:00  Wed 2027-02-03 02:00  5h (limit 3d)

    CALENDAR

    Mon 2027-02-01
      09:00  Aurora  Opening 1: put in dot
      10:00  Aurora  Start cooling
      20:00  Aurora  Cold at 10 mK
      20:00  Aurora  Start dot at 10 mK and 0 mT

    Tue 2027-02-02
      04:00  Aurora  Finish dot
      04:00  Aurora  Start warming
      09:00  Aurora  Opening 2: take out dot; put in film
      10:00  Aurora  Start cooling
      20:00  Aurora  Cold at 10 mK
      20:00  Aurora  Start film at 10 mK and 0 mT

    Wed 2027-02-03
      02:00  Aurora  Finish film
      02:00  Aurora  Start warming
      07:00  Aurora  Opening 3: take out film

    CHECKLISTS

    Opening 1: Aurora, Mon 2027-02-01 09:00
      [ ] Check that Aurora is warm, and open it
      Put in dot
        [ ] Mount on A
      [ ] Close Aurora, and start cooling at Mon 2027-02-01 10:00

    Opening 2: Aurora, Tue 2027-02-02 09:00
      [ ] Check that Aurora is warm, and open it
      Take out dot
        [ ] Remove from A
      Put in film (Ben)
        [ ] Mount on A
      [ ] Close Aurora, and start cooling at Tue 2027-02-02 10:00

    Opening 3: Aurora, Wed 2027-02-03 07:00
      [ ] Check that Aurora is warm, and open it
      Take out film (Ben)
        [ ] Remove from A
      [ ] Close Aurora, and leave it warm

    """

  with_saved(queue_lab, queue, () => { expect move_dot_up() == CommandResult { stdout } })
}

test "releasing a sample with no place doesn't win back the room that it gave up" with scenarios {
  stdout = """
    Planned 2 of 3 samples, in 2 cooldowns.

    LEFT OUT

    qubit (Amara), due Tue 2027-02-02 04:00
      Aurora could take it, but no room was found among the other samples before its deadline

    COOLDOWNS

    Aurora, Mon 2027-02-01 09:00 to Tue 2027-02-02 09:00
      Sample  Finishes              Deadline              Trapped
      dot     Tue 2027-02-02 04:00  Sat 2027-02-20 23:59  5h (limit 3d)

    Aurora, Tue 2027-02-02 09:00 to Wed 2027-02-03 07:00
      Sample      Finishes              Deadline              Trapped
      film (Ben)  Wed 2027-02-03 02:00  Wed 2027-02-03 02:00  5h (limit 3d)

    CALENDAR

    Mon 2027-02-01
      09:00  Aurora  Opening 1: put in dot
      10:00  Aurora  Start cooling
      20:00  Aurora  Cold at 10 mK
      20:00  Aurora  Start dot at 10 mK and 0 mT

    Tue 2027-02-02
      04:00  Aurora  Finish dot
      04:00  Aurora  Start warming
      09:00  Aurora  Opening 2: take out dot; put in film
      10:00  Aurora  Start cooling
      20:00  Aurora  Cold at 10 mK
      20:00  Aurora  Start film at 10 mK and 0 mT

    Wed 2027-02-03
      02:00  Aurora  Finish film
      02:00  Aurora  Start warming
      07:00  Aurora  Opening 3: take out film

    CHECKLISTS

    Opening 1: Aurora, Mon 2027-02-01 09:00
      [ ] Check that Aurora is warm, and open it
      Put in dot
        [ ] Mount on A
      [ ] Close Aurora, and start cooling at Mon 2027-02-01 10:00

    Opening 2: Aurora, Tue 2027-02-02 09:00
      [ ] Check that Aurora is warm, and open it
      Take out dot
        [ ] Remove from A
      Put in film (Ben)
        [ ] Mount on A
      [ ] Close Aurora, and start cooling at Tue 2027-02-02 10:00

    Opening 3: Aurora, Wed 2027-02-03 07:00
      [ ] Check that Aurora is warm, and open it
      Take out film (Ben)
        [ ] Remove from A
      [ ] Close Aurora, and leave it warm

    """

  with_saved(queue_lab, queue, () => {
    _ = move_dot_up()
    expect run("--keep plan2 --release qubit", queue_lab, queue)
      == CommandResult { exit_code: 1, stdout }
  })
}

test "several samples may be released, and one may be named twice" with scenarios {
  stdout = """
    Planned 2 of 2 samples, in 2 cooldowns.

    CHANGES

    film (Ben): moved
    dot: moved
    qubit (Amara): withdrawn

    COOLDOWNS

    Aurora, Mon 2027-02-01 09:00 to Tue 2027-02-02 07:00
      Sample      Finishes              Deadline              Trapped
      film (Ben)  Tue 2027-02-02 02:00  Wed 2027-02-03 02:00  5h (limit 3d)

    Aurora, Tue 2027-02-02 07:00 to Wed 2027-02-03 07:00
      Sample  Finishes              Deadline              Trapped
      dot     Wed 2027-02-03 02:00  Sat 2027-02-20 23:59  5h (limit 3d)

    CALENDAR

    Mon 2027-02-01
      09:00  Aurora  Opening 1: put in film
      10:00  Aurora  Start cooling
      20:00  Aurora  Cold at 10 mK
      20:00  Aurora  Start film at 10 mK and 0 mT

    Tue 2027-02-02
      02:00  Aurora  Finish film
      02:00  Aurora  Start warming
      07:00  Aurora  Opening 2: take out film; put in dot
      08:00  Aurora  Start cooling
      18:00  Aurora  Cold at 10 mK
      18:00  Aurora  Start dot at 10 mK and 0 mT

    Wed 2027-02-03
      02:00  Aurora  Finish dot
      02:00  Aurora  Start warming
      07:00  Aurora  Opening 3: take out dot

    CHECKLISTS

    Opening 1: Aurora, Mon 2027-02-01 09:00
      [ ] Check that Aurora is warm, and open it
      Put in film (Ben)
        [ ] Mount on A
      [ ] Close Aurora, and start cooling at Mon 2027-02-01 10:00

    Opening 2: Aurora, Tue 2027-02-02 07:00
      [ ] Check that Aurora is warm, and open it
      Take out film (Ben)
        [ ] Remove from A
      Put in dot
        [ ] Mount on A
      [ ] Close Aurora, and start cooling at Tue 2027-02-02 08:00

    Opening 3: Aurora, Wed 2027-02-03 07:00
      [ ] Check that Aurora is warm, and open it
      Take out dot
        [ ] Remove from A
      [ ] Close Aurora, and leave it warm

    """

  with_saved(queue_lab, queue, () => {
    expect run("{keep} --release dot --release film --release dot", queue_lab, [
      queued_film,
      queued_dot,
    ]) == CommandResult { stdout }
  })
}

test "a released sample may lose its place to newcomers, or get the same one back" with scenarios {
  newcomers: List<SampleEntry> = [
    SampleEntry {
      ..a_sample("diode", "a"),
      temperature_mk: [300, 400],
      deadline: "2027-02-02 04:00",
    },
    SampleEntry {
      ..a_sample("wire", "b"),
      temperature_mk: [300, 400],
      deadline: "2027-02-02 04:00",
    },
  ]
  stdout = """
    Planned 4 of 5 samples, in 3 cooldowns.

    LEFT OUT

    qubit (Amara), due Tue 2027-02-02 04:00
      Aurora could take it, but no room was found among the other samples before its deadline

    CHANGES

    qubit (Amara): dropped
    diode: new
    wire: new

    COOLDOWNS

    Aurora, Mon 2027-02-01 09:00 to Tue 2027-02-02 09:00
      Sample  Finishes              Deadline              Trapped
      diode   Tue 2027-02-02 04:00  Tue 2027-02-02 04:00  5h (limit 3d)
      wire    Tue 2027-02-02 04:00  Tue 2027-02-02 04:00  5h (limit 3d)

    Aurora, Tue 2027-02-02 09:00 to Wed 2027-02-03 07:00
      Sample      Finishes              Deadline              Trapped
      film (Ben)  Wed 2027-02-03 02:00  Wed 2027-02-03 02:00  5h (limit 3d)

    Aurora, Wed 2027-02-03 07:00 to Thu 2027-02-04 07:00
      Sample  Finishes              Deadline              Trapped
      dot     Thu 2027-02-04 02:00  Sat 2027-02-20 23:59  5h (limit 3d)

    CALENDAR

    Mon 2027-02-01
      09:00  Aurora  Opening 1: put in diode, wire
      10:00  Aurora  Start cooling
      20:00  Aurora  Cold at 10 mK
      20:00  Aurora  Go to 300 mK and 0 mT
      22:00  Aurora  Start diode at 300 mK and 0 mT
      22:00  Aurora  Start wire at 300 mK and 0 mT

    Tue 2027-02-02
      04:00  Aurora  Finish diode
      04:00  Aurora  Finish wire
      04:00  Aurora  Start warming
      09:00  Aurora  Opening 2: take out diode, wire; put in film
      10:00  Aurora  Start cooling
      20:00  Aurora  Cold at 10 mK
      20:00  Aurora  Start film at 10 mK and 0 mT

    Wed 2027-02-03
      02:00  Aurora  Finish film
      02:00  Aurora  Start warming
      07:00  Aurora  Opening 3: take out film; put in dot
      08:00  Aurora  Start cooling
      18:00  Aurora  Cold at 10 mK
      18:00  Aurora  Start dot at 10 mK and 0 mT

    Thu 2027-02-04
      02:00  Aurora  Finish dot
      02:00  Aurora  Start warming
      07:00  Aurora  Opening 4: take out dot

    CHECKLISTS

    Opening 1: Aurora, Mon 2027-02-01 09:00
      [ ] Check that Aurora is warm, and open it
      Put in diode
        [ ] Mount on A
      Put in wire
        [ ] Mount on B
      [ ] Close Aurora, and start cooling at Mon 2027-02-01 10:00

    Opening 2: Aurora, Tue 2027-02-02 09:00
      [ ] Check that Aurora is warm, and open it
      Take out diode
        [ ] Remove from A
      Take out wire
        [ ] Remove from B
      Put in film (Ben)
        [ ] Mount on A
      [ ] Close Aurora, and start cooling at Tue 2027-02-02 10:00

    Opening 3: Aurora, Wed 2027-02-03 07:00
      [ ] Check that Aurora is warm, and open it
      Take out film (Ben)
        [ ] Remove from A
      Put in dot
        [ ] Mount on A
      [ ] Close Aurora, and start cooling at Wed 2027-02-03 08:00

    Opening 4: Aurora, Thu 2027-02-04 07:00
      [ ] Check that Aurora is warm, and open it
      Take out dot
        [ ] Remove from A
      [ ] Close Aurora, and leave it warm

    """

  with_saved(queue_lab, queue, () => {
    expect run("{keep} --release qubit --release film", queue_lab, queue + newcomers)
      == CommandResult { exit_code: 1, stdout }
  })
}
