# cooldowns

Groups a quantum lab's samples into refrigerator cooldowns. It matches each sample to a mount and
to installed lines, schedules turns on the shared instruments, and limits how long a finished sample
sits trapped inside. It prints a calendar, and a wiring checklist for every opening.

    stet build -o tmp/cooldowns
    tmp/cooldowns example/lab.json example/samples.json

The first file describes the lab, and any number of sample files follow, such as one for each
researcher. The plan begins with any samples that were left out and why, and a summary of each
cooldown. These are pieces of the rest:

    Fri 2027-01-15
      00:00  Aurora  Start transmon-7 at 10 mK and 0 mT, on AWG-2
      07:00  Boreas  Go to 25 mK and 900 mT
      09:00  Boreas  Start spin-dot at 25 mK and 900 mT, on AWG-1, Lock-in

    Opening 1: Aurora, Tue 2027-01-12 09:00
      [ ] Check that Aurora is warm, and open it
      Put in transmon-7 (Amara)
        [ ] Mount on Can
        [ ] Connect D2 to XY   (drive, 0.1 to 18 GHz, 60 dB)
        [ ] Connect R1 to OUT  (readout, 4 to 8 GHz, twpa)
        [ ] Connect F1 to Z    (flux, 0 to 1 GHz, up to 5 mA)

It exits with 0 if every sample is planned, 1 if some are left out, 2 for bad input, and 3 if the
plan couldn't be printed or saved.

## The weekly routine
Save the first plan:

    tmp/cooldowns --save plan lab.json samples.json

Each week, set `start` in the lab's file to now, and add, edit or delete samples. **Copy the saved plan
before you replace it,** since a save can't be undone. Then plan on:

    cp plan plan.before
    tmp/cooldowns --keep plan --save plan lab.json samples.json

Leave out `--save` to try a change without promising anything. Without `--keep`, it plans afresh.
The saved file is replaced whole or not at all. Don't edit it, and have one person save at a time,
since the last save wins. `--save` only replaces a file that's empty or begins like a saved plan, even
a damaged one. Any other regular file is bad input, and is left untouched.

| A saved cooldown | |
|-|-|
| **Done,** if its unloading began before `start` | Its samples are never planned again, and may be deleted from the files. An entry with such a name is bad input if it's been edited since the last save in which the sample had a place. **A sample needs a new name to be measured again.** |
| **Under way,** if only its loading did | It's kept exactly, and nobody joins it. Files that lack something that it uses, or make it break a rule, are bad input. |
| **Promised,** otherwise | Each sample keeps its refrigerator, openings and turn, unless that would now break a rule. Then it's planned like a newcomer. Of two that clash, the edited one gives way, or the later in the files if both or neither were edited. |

Newcomers use the room that's left, which may be in a promised cooldown, and are left out rather than
move a promise. A promised cooldown's mounts or lines are dealt again if an edit or a newcomer needs
that, so **load from the latest checklist.**

The calendar and checklists begin at `start`. A section CHANGES says what has become of each sample
since the save: it's `new` to the plan, `moved` to another refrigerator or time, `dropped` from the
plan, `done`, or `withdrawn` from the files.

**Correct a refrigerator's times once the step is past.** In a cooldown that's under way, "Start
cooling" and "Go to" steps are retimed by today's open_time and settle_time. If the saved plan had one
at `start` or later, and today's files would move it to before `start`, that's bad input.

A promise holds even when a better place comes free. To give it up, release the sample. **Try that
without `--save` first,** since it may get an earlier place, a later one, the same one or none:

    tmp/cooldowns --keep plan --release hall-bar lab.json samples.json

If you like what CHANGES and the plan say, run it again with `--save`, which promises the new place:

    tmp/cooldowns --keep plan --release hall-bar --save plan lab.json samples.json

A released sample is planned like a newcomer, with no priority, and any newcomer may take the room
that it leaves. With unchanged files, nobody else's place moves. Repeat `--release` for more samples.
Case doesn't matter, and naming a sample that has no saved place changes nothing. It's bad input to
leave out `--keep`, or to name a sample that's done, under way or in none of the files.

Planning on has these limits:
- **Any change to what an entry says is an edit,** even a new owner or a later deadline. If a neighbor
  that's earlier in the files makes a clashing edit before the next save, both were edited, and the
  later gives way, though its own edit was harmless.
- **A cooldown that's under way can't be cut short, extended or called off,** and its samples count as
  done once its unloading time has passed. If it goes wrong, plan afresh, which gives up every promise
  and forgets which samples are done.
- **News that doesn't fit a cooldown under way stops all replanning.** That may be bad news, such as an
  instrument that's away or a holiday at its unloading, or good news, such as a colder base temperature
  that a turn then needs time to settle from. The message only says that a rule would break. Hold the
  change back until the cooldown is over. To plan afresh, first set free_from for each refrigerator
  that's cold, or it will be opened.
- **What was planned before `start` is taken to have happened.** A sample that never went in counts as
  inside, and then as done, so replan before its loading if it's put off. Nor is there a warning if an
  instrument is taken away during a turn.
- **A slip with `--save` is for good, unless you have a copy.** A `start` that's far too late marks
  samples as done, and the right date is then refused. A sample file that's left out withdraws its
  samples. Leaving out `--keep` replaces the plan, and gives up every promise with no warning.
- **A released sample can lose a place that nobody else takes,** since the search may miss it.
- **CHANGES doesn't say when mounts or lines are dealt again.**
- **CHANGES is lost if printing fails after saving.** The message doesn't say that the plan was saved.
  To see CHANGES again, plan on from your copy.
- **Reordering the needs of a sample that's inside can renumber its ports,** if they have the same name
  or none. Its lines stay the same, so disconnect by the line's name.

## The files
Both are JSON, and example/ has one of each. A time is `"2027-01-11 09:30"` on the lab's wall clock.
A date alone means 23:59 on that day for a deadline, and 00:00 for anything else. A length
is `"90m"`, `"36h"` or `"2d 12h"`. A range is `[low, high]`, and a size is `[width, length, height]`.
Numbers have up to three decimal places. Kinds and features are any words that you choose. A field
in *italics* may be left out.

**Around a clock change, leave an hour's margin** in cool_time and warm_time. Every day counts as 24
hours, so a warm-up across the spring change is really an hour short when the checklist says to open.

| The lab | |
|-|-|
| start | Nothing is planned before this time. |
| max_trapped | The longest time from the end of a measurement until its refrigerator is opened, which includes the warm-up. |
| *cooldown_cost* | How much waiting by samples is worth saving one cooldown. It's 7d by default. |
| *working_hours* | When openings can happen: days, from, until and *holidays*. By default, at any time. |
| *instruments* | Each has a name, a kind and *free_from*. Any refrigerator can use any of them. |
| fridges | See below. |

| A refrigerator | |
|-|-|
| name, *free_from* | It's warm and empty from that time on. |
| open_time, cool_time, warm_time | How long an opening, cooling down and warming up take. |
| settle_time | How long a change of temperature or field takes. |
| temperature_mk, *field_mt* | The ranges that it can hold. By default it has no magnet. |
| mounts | Each has a name, size_mm and *features*. |
| lines | Groups of like lines: names, kind, *band_ghz*, *attenuation_db*, *max_current_ma* and *features*. |

| A sample | |
|-|-|
| name, *owner* | |
| size_mm, *mount_features* | It may be given a quarter turn on its mount, but not tipped over. |
| lines | Its needs. Each has a kind, *count*, *port* (a label for the checklist), *band_ghz* that the line must cover, a range of *attenuation_db*, *current_ma* and *features*. |
| *instruments* | A list of kinds. Repeat a kind to get two. |
| temperature_mk, *field_mt* | Any steady value in these ranges will do, unless they're swept. By default the field has to be 0. |
| *max_field_mt* | For its whole stay, the field may reach this in either direction, but not go beyond it. All of a neighbor's sweep counts, and any other turn counts at its printed field. Both ends of its own field_mt have to be within it. By default there's no limit. |
| *measures_alone* | If true, nobody else measures in its refrigerator meanwhile. |
| *sweeps* | A list of `"temperature"`, `"field"` or both. It needs all of each such range, so its refrigerator has to cover both ends, and none covers 0 mK. It begins at the low end, and always measures alone. A range of one value can't be swept. |
| measuring_time, deadline | One unbroken turn, which ends by the deadline. The sample may come out later. |
| *ready*, *max_trapped* | When it can go in, and a limit in place of the lab's. |

**Mark every sweep with `sweeps`.** One that's written with just measures_alone and a range is planned
at one steady value, and can go beyond a neighbor's max_field_mt with no warning.

## How it chooses
It plans as many samples as it can, whatever waiting that takes within the deadlines.
Among such plans it looks for the least cost, which adds up each
sample's time from being ready to coming out, its time trapped once more, and cooldown_cost for each
cooldown. The search may miss the best plan, and so may leave out a sample that could have fit.

A cooldown is tried first with shared conditions for samples whose ranges overlap. If it doesn't fit,
it's tried with each sample at the coldest temperature and weakest field that suit it, one after the
other where those differ. A mix isn't tried. So the search can miss a plan in which two samples have
to share conditions while a third, which overlaps them, has to keep its own.

`--effort 50` searches five times as long as the default. At the default, 100 samples in four
refrigerators take about 3 seconds, and 5,000 take 10 to 45, or longer with hundreds of lines or
dozens of refrigerators. The same input gives the same plan. With `--keep` and a few newcomers it's
much quicker. If nearly all are newcomers it takes about as long.

In a promised cooldown, a newcomer measures at a neighbor's conditions if it fits that way, and
otherwise at its own. The search misses
a plan in which two newcomers there have to share conditions that neither would take alone.

## What's proved, checked and tested
**Checked on every run.** Rules 1 to 10 in NOTES.md are checked on the finished plan, by
src/rules.stet, and it's proved that the report is only given a plan that passed. The search itself
isn't proved to keep the rules: if it broke one, the program would stop with a panic.

With `--keep`, the check and the proofs trust what the program takes from the saved plan: which places
still stand, what times, mounts and lines they had, and when each refrigerator was last unloaded.
Getting those right is only tested. Rule 10 depends on it.

**Proved,** for any plan that passes that check (src/harms.stet):
- No refrigerator is open at any minute between the start of its cooling and the end of its warm-up.
- Every opening from the lab's start on is within working hours.
- Unless a cooldown is under way already, it isn't loaded before the lab's start, before its
  refrigerator is free, or before a done cooldown's unloading is over.
- Two samples that are in a refrigerator together never have the same mount or line.
- A sample fits its mount, and gets every line and instrument that it asked for. Each line meets its
  need, and no line or instrument is counted twice.
- A sample gets its whole measuring time while its refrigerator is cold, at a temperature and a
  field that it asked for, which have had time to settle.
- Two samples whose temperatures or fields conflict never measure in one refrigerator at the same
  minute, and nobody measures beside one that sweeps or measures alone.
- While a sample is inside, no turn in its refrigerator has a field beyond its max_field_mt, and
  no part of a sweep does.
- A sweep is in a refrigerator that covers all of it, and begins at its low end.
- No instrument serves two samples at the same minute.
- From the lab's start on, no turn begins before its instruments are free, and no sample goes in
  before it's ready.
- No sample measures past its deadline, or is trapped past its limit.
- Each sample that isn't marked as done is either measured once or listed once as left out.
- A cooldown that was found to be under way keeps its times, mounts, lines and turns, and nobody
  joins it. A promise that was found to stand keeps its refrigerator, openings and turn.

Those proofs begin with the input as it was read, and end with the plan before it's printed or saved.
They count every day as 24 hours, even across a clock change. They don't say that a plan is good: one
that left every newcomer out would pass.

**Also proved:**
- The planner and the check agree on which mounts and lines suit a sample, and on which times are
  within working hours. Looking for the next such time skips none.
- The matcher gives each request a different one of the mounts or lines that were offered for it,
  and gives up only if there's no way to. Making those requests from the samples is only tested.
- At least one reason is found for a sample that's left out. That it's true is only tested.
- A sample whose unloading began before `start` is marked as done, and the mark is carried into each
  later plan, with its place's fingerprint, which is a checksum of its entry. Just the marked ones are
  kept from the planner, and an entry is refused exactly when a done one of its name had another
  fingerprint. It's only tested that no other sample is marked, that a place has its entry's
  fingerprint, which an edit changes, and that the saved file is written and read correctly.
- Releasing takes just the named samples' places out of the saved plan, and never one that's under way.
  It's refused exactly when a name is in none of the files, done or under way. That the other places
  then still stand is only tested.
- No file is written except by saving the plan, and that only after the test of what's there has
  passed. That the test tells plans from other files is only tested, and it can't see a file that
  another program puts there during the save.

**Only tested, by test/audit.py.** It runs the built program on 301 small made-up labs that use
every field, and on 26 larger ones with up to 2,000 samples, and reads their files for itself.
- The files are read as described here, and the dates are right.
- The printed calendar and checklists keep the rules when they're followed step by step, and the
  summary agrees with them.
- The reasons for leaving a sample out are true, word for word, and no such sample could have had a
  cooldown of its own with nothing else moved.
- No planned sample could lower the cost by moving to a cooldown of its own in idle time, unless its
  place is promised. In three
  labs with room to spare, giving the samples later deadlines adds at most a fifth to the cost.

**Only tested, by test/weekly.py.** It replans 212 made-up labs four times each, while samples come,
go and are edited, equipment is taken away and the files are shuffled.
- The rules hold when each printed plan is followed until the next one starts.
- Every place that should stand is kept, and its wiring changes only when that's needed.
- CHANGES is right, word for word.
- An entry with a done sample's name is refused just if it was edited, though it may have been deleted
  and put back meanwhile.

**Only tested, by test/releasing.py.** It releases samples in 162 made-up labs with the files unchanged.
- Nobody else's place moves, the rules hold, and CHANGES is right.
- The plan is the same as from deleting those samples, saving and putting them back.
- In 84 more labs, all that weekly.py checks holds with releases each week.

**Only tested, by test/corrections.py.** It corrects the refrigerators' times in 230 made-up labs, up
to 12 times each, close to a step.
- Every step that's still to come stays in the calendar, or else the run is refused. It's refused for
  a step's sake only if that step would be lost, and the message names it.

**Only tested, by test/later_deadlines.py and test/outages.py.** In 6 labs of 800 samples with later
deadlines, and 8 of 400 with instruments or refrigerators away for months, one run does about as well
as two with `--keep`, the first of which has the earlier deadlines or just the unaffected samples. It
plans at least 99% as many, at no more than 15% more cost. Two more labs, of 400 and 1,000 samples,
that were once planned badly are tested too.

**Only tested, by test/speed.py and test/keeping_speed.py.** A long queue, far deadlines, or many
lines, mounts or refrigerators make a run at most 12 times as long as a usual one with as many
samples. With 2,000 samples, `--keep` takes no longer than planning afresh if 20 are new, and at
most twice as long if 1,800 are. That bound also holds for 1,350 of 1,500, with 60 mounts
in each refrigerator.

**Only tested, against an exact model** (src/model.tests), which has none of the planner's wiring or
timing:
- Samples are wired whenever they can be, and one by itself finishes as soon as is possible.
- A plan is empty only if no sample could be planned, and the search goes by the cost given above.
- The timing is greedy, and can refuse a cooldown that's possible, mostly where a sample could share
  conditions with either of two others. It refuses 9 of 339 made-up triples, and none of 961 pairs.
  Nor does it refuse any of the pairs that are tested with no time to spare. But it can refuse a
  rare pair whose turns have to be put off again and again to keep the limit on being trapped.
- On 100 labs of six samples, no valid plan takes more samples than the one that's found. On two of
  them a plan is cheaper, by up to 3%. That doesn't count plans that put off a measurement just to
  shorten its time trapped, which the search doesn't look for.
- On 100 labs of five samples with field limits and sweeps, no valid plan takes more samples either.
