# cooldowns

A quantum lab's refrigerators take days to cool and warm, and nothing inside can be changed while
they're cold. This command decides which samples go in together, and when. It matches each sample to
a mount and to installed lines, schedules turns on the shared instruments, and limits how long a
finished sample sits trapped inside. It prints a calendar, and a wiring checklist for every opening.

## Making a plan
Build the program and plan the example lab. Run these, and all the commands below, from the project's
top folder.

    stet build -o tmp/cooldowns
    tmp/cooldowns example/lab.json example/samples.json

The first file describes the lab, and any number of sample files follow, such as one for each
researcher. The plan begins with any samples that were left out and why, and a summary of each
cooldown. These are pieces of the rest:

    Fri 2027-01-15
      00:00  Aurora  Start transmon-7 at 10 mK and 0 mT, on AWG-2
      07:00  Boreas  Go to 25 mK and 900 mT
      09:00  Boreas  Start spin-dot at 25 mK and 900 mT, on AWG-1, Lock-in

    Opening 1: Aurora, Tue 2027-01-12 09:00
      [ ] Check that Aurora is warm, and open it
      Put in transmon-7 (Amara)
        [ ] Mount on Can
        [ ] Connect D2 to XY   (drive, 0.1 to 18 GHz, 60 dB)
        [ ] Connect R1 to OUT  (readout, 4 to 8 GHz, twpa)
        [ ] Connect F1 to Z    (flux, 0 to 1 GHz, up to 5 mA)

It exits with 0 if every sample is planned, 1 if some are left out, 2 for bad input, and 3 if the
plan couldn't be printed or saved.

## The files
Both kinds of file are JSON, and example/ has one of each to copy. The lab's file is one object, and a
sample file is a list of samples. In the tables below, a field in *italics* may be left out.

A time is on the lab's wall clock, and is written as `"2027-01-11 09:30"`. A date alone means 23:59 on
that day for a deadline, and 00:00 for anything else. A length is `"90m"`, `"36h"` or `"2d 12h"`. A
range is `[low, high]`, and a size is `[width, length, height]`. Numbers have up to three decimal
places. Kinds and features are any words that you choose.

| The lab | |
|-|-|
| start | Nothing is planned before this time. |
| max_trapped | The longest time from the end of a measurement until its refrigerator is opened, which includes the warm-up. |
| *cooldown_cost* | How much waiting by samples is worth saving one cooldown. It's 7d by default. |
| *working_hours* | When openings can happen: days, from, until and *holidays*. By default, at any time. |
| *instruments* | Each has a name, a kind and *free_from*. Any refrigerator can use any of them. |
| fridges | See below. |

| A refrigerator | |
|-|-|
| name, *free_from* | It's warm and empty from that time on. |
| open_time, cool_time, warm_time | How long an opening, cooling down and warming up take. |
| settle_time | How long a change of temperature or field takes. |
| temperature_mk, *field_mt* | The ranges that it can hold. By default it has no magnet. |
| mounts | Each has a name, size_mm and *features*. |
| lines | Groups of like lines: names, kind, *band_ghz*, *attenuation_db*, *max_current_ma* and *features*. |

| A sample | |
|-|-|
| name, *owner* | |
| size_mm, *mount_features* | It may be given a quarter turn on its mount, but not tipped over. |
| lines | Its needs. Each has a kind, *count*, *port* (a label for the checklist), *band_ghz* that the line must cover, a range of *attenuation_db*, *current_ma* and *features*. |
| *instruments* | A list of kinds. Repeat a kind to get two. |
| temperature_mk, *field_mt* | Any steady value in these ranges will do, unless they're swept. By default the field has to be 0. |
| *max_field_mt* | For its whole stay, the field may reach this in either direction, but not go beyond it. All of a neighbor's sweep counts, and any other turn counts at its printed field. Both ends of its own field_mt have to be within it. By default there's no limit. |
| *measures_alone* | If true, nobody else measures in its refrigerator meanwhile. |
| *sweeps* | A list of `"temperature"`, `"field"` or both. It needs all of each such range, so its refrigerator has to cover both ends, and none covers 0 mK. It begins at the low end, and always measures alone. A range of one value can't be swept. |
| measuring_time, deadline | One unbroken turn, which ends by the deadline. The sample may come out later. |
| *ready*, *max_trapped* | When it can go in, and a limit in place of the lab's. |

## The weekly routine
A saved plan is a promise to the researchers, and later plans keep it. To try this, copy the example
and save its first plan:

    cp example/lab.json example/samples.json tmp/
    tmp/cooldowns --save tmp/plan tmp/lab.json tmp/samples.json

Each week, set `start` in the lab's file to now, and add, edit or delete samples. Here the first
command moves `start` on by a week. **Copy the saved plan before you replace it,** since a save can't
be undone. Then plan on:

    sed 's/2027-01-11 09:00/2027-01-18 09:00/' example/lab.json > tmp/lab.json
    cp tmp/plan tmp/plan.before
    tmp/cooldowns --keep tmp/plan --save tmp/plan tmp/lab.json tmp/samples.json

Leave out `--save` to try a change without promising anything. Without `--keep`, it plans afresh.
The saved file is replaced whole or not at all. `--save` only replaces a file that's empty or begins
like a saved plan, even a damaged one. Any other regular file is bad input, and is left untouched.

What becomes of a saved cooldown depends on how far it has got by `start`.

| A saved cooldown | |
|-|-|
| **Done,** if its unloading began before `start` | Its samples are never planned again, and may be deleted from the files. An entry with such a name is bad input if it's been edited since the last save in which the sample had a place. **A sample needs a new name to be measured again.** |
| **Under way,** if only its loading did | It's kept exactly, and nobody joins it. Files that lack something that it uses, or make it break a rule, are bad input. |
| **Promised,** otherwise | Each sample keeps its refrigerator, openings and turn, unless that would now break a rule. Then it's planned like a newcomer. Of two that clash, the edited one gives way, or the later in the files if both or neither were edited. |

A newcomer is a sample that has no place in the saved plan. Newcomers use the room that's left, which
may be in a promised cooldown, and are left out rather than move a promise. A promised cooldown's
mounts or lines are dealt again if an edit or a newcomer needs that, so **load from the latest
checklist.**

The calendar and checklists begin at `start`. A section CHANGES says what has become of each sample
since the save: it's `new` to the plan, `moved` to another refrigerator or time, `dropped` from the
plan, `done`, or `withdrawn` from the files.

**Correct a refrigerator's times once the step is past.** In a cooldown that's under way, "Start
cooling" and "Go to" steps are retimed by today's open_time and settle_time. If the saved plan had one
at `start` or later, and today's files would move it to before `start`, that's bad input.

### Releasing a sample
A promise holds even when a better place comes free. To give it up, release the sample. **Try that
without `--save` first,** since it may get an earlier place, a later one, the same one or none:

    tmp/cooldowns --keep tmp/plan --release hall-bar tmp/lab.json tmp/samples.json

Here hall-bar gets the same place back, so there's no section CHANGES. If you like the plan, run it
again with `--save`, which promises the new place:

    tmp/cooldowns --keep tmp/plan --release hall-bar --save tmp/plan tmp/lab.json tmp/samples.json

A released sample is planned like a newcomer, with no priority, and any newcomer may take the room
that it leaves. With unchanged files, nobody else's place moves. Repeat `--release` for more samples.
Case doesn't matter, and naming a sample that has no saved place changes nothing. It's bad input to
leave out `--keep`, or to name a sample that's done, under way or in none of the files.

## How it chooses
It plans as many samples as it can, whatever waiting that takes within the deadlines. Among such plans
it looks for the least cost, which adds up each sample's time from being ready to coming out, its
time trapped once more, and cooldown_cost for each cooldown.

A cooldown is tried first with shared conditions for samples whose ranges overlap. If it doesn't fit,
it's tried with each sample at the coldest temperature and weakest field that suit it, one after the
other where those differ. In a promised cooldown, a newcomer measures at a neighbor's conditions if it
fits that way, and otherwise at its own.

`--effort 50` searches five times as long as the default. At the default, 100 samples in four
refrigerators take about 3 seconds, and 5,000 take 10 to 45, or longer with hundreds of lines or
dozens of refrigerators. The same input gives the same plan. With `--keep` and a few newcomers it's
much quicker. If nearly all are newcomers it takes about as long.

## Limits
### In the files
- **Around a clock change, leave an hour's margin** in cool_time and warm_time. Every day counts as 24
  hours, so a warm-up across the spring change is really an hour short when the checklist says to open.
- **Mark every sweep with `sweeps`.** One that's written with just measures_alone and a range is planned
  at one steady value, and can go beyond a neighbor's max_field_mt with no warning.

### In the search
- **It may miss the best plan,** and so may leave out a sample that could have fit.
- **It doesn't mix shared and separate conditions.** So it can miss a plan in which two samples have to
  share conditions while a third, which overlaps them, has to keep its own. It also misses one in which
  two newcomers in a promised cooldown have to share conditions that neither would take alone.
- **Its timing is greedy, and can refuse a cooldown that's possible,** mostly where a sample could share
  conditions with either of two others. It can also refuse a rare pair whose turns have to be put off
  again and again to keep the limit on being trapped.
- **It puts off a turn only to keep that limit,** and not to make the time trapped as short as it could
  be.

### In the weekly routine
- **Have one person save at a time,** since the last save wins, and don't edit the saved file.
- **Any change to what an entry says is an edit,** even a new owner or a later deadline. If a neighbor
  that's earlier in the files makes a clashing edit before the next save, both were edited, and the
  later gives way, though its own edit was harmless.
- **A cooldown that's under way can't be cut short, extended or called off,** and its samples count as
  done once its unloading time has passed. If it goes wrong, plan afresh, which gives up every promise
  and forgets which samples are done.
- **News that doesn't fit a cooldown under way stops all replanning.** That may be bad news, such as an
  instrument that's away or a holiday at its unloading, or good news, such as a colder base temperature
  that a turn then needs time to settle from. The message only says that a rule would break. Hold the
  change back until the cooldown is over. To plan afresh, first set free_from for each refrigerator
  that's cold, or it will be opened.
- **What was planned before `start` is taken to have happened.** A sample that never went in counts as
  inside, and then as done, so replan before its loading if it's put off. Nor is there a warning if an
  instrument is taken away during a turn.
- **A slip with `--save` is for good, unless you have a copy.** A `start` that's far too late marks
  samples as done, and the right date is then refused. A sample file that's left out withdraws its
  samples. Leaving out `--keep` replaces the plan, and gives up every promise with no warning.
- **A released sample can lose a place that nobody else takes,** since the search may miss it.
- **CHANGES doesn't say when mounts or lines are dealt again.**
- **CHANGES is lost if printing fails after saving.** The message doesn't say that the plan was saved.
  To see CHANGES again, plan on from your copy.
- **Reordering the needs of a sample that's inside can renumber its ports,** if they have the same name
  or none. Its lines stay the same, so disconnect by the line's name.

## What you can rely on
What's *proved* holds for every input, and `stet prove` checks the proofs. What's *only tested* has been
tried by `stet test --scripts`, mostly on made-up labs.

### A plan does your sample no harm
**Every plan is checked before it's printed or saved,** against rules 1 to 10 in NOTES.md, and it's
proved that the report is only given a plan that passed. The search itself isn't proved to keep the
rules: if it broke one, the program would stop with a panic.

**These are proved** for any plan that passes the check:
- No refrigerator is open at any minute between the start of its cooling and the end of its warm-up.
- Every opening from the lab's start on is within working hours.
- Unless a cooldown is under way already, it isn't loaded before the lab's start, before its
  refrigerator is free, or before a done cooldown's unloading is over.
- Two samples that are in a refrigerator together never have the same mount or line.
- A sample fits its mount, and gets every line and instrument that it asked for. Each line meets its
  need, and no line or instrument is counted twice.
- A sample gets its whole measuring time while its refrigerator is cold, at a temperature and a
  field that it asked for, which have had time to settle.
- Two samples whose temperatures or fields conflict never measure in one refrigerator at the same
  minute, and nobody measures beside one that sweeps or measures alone.
- While a sample is inside, no turn in its refrigerator has a field beyond its max_field_mt, and
  no part of a sweep does.
- A sweep is in a refrigerator that covers all of it, and begins at its low end.
- No instrument serves two samples at the same minute.
- From the lab's start on, no turn begins before its instruments are free, and no sample goes in
  before it's ready.
- No sample measures past its deadline, or is trapped past its limit.
- Each sample that isn't marked as done is either measured once or listed once as left out.

Those proofs begin with the input as it was read, and end with the plan before it's printed or saved.
They count every day as 24 hours, even across a clock change. They don't say that a plan is good: one
that left every newcomer out would pass.

**Reading the files and printing the plan are only tested.** In 301 small labs that use every field, and
26 larger ones with up to 2,000 samples, a script reads the files for itself and follows the calendar
and checklists step by step. The dates are right, the steps keep the rules, and the summary agrees
with them.

### Your place is kept
**It's proved** that, in a plan that passes the check, a cooldown that was found to be under way keeps
its times, mounts, lines and turns, and nobody joins it. A promise that was found to stand keeps its
refrigerator, openings and turn. It's also proved that releasing takes just the named samples' places
out of the saved plan, and never one that's under way. A release is refused exactly when a name is in
none of the files, done or under way.

**Finding what to keep is only tested.** The check and the proofs trust what the program takes from
the saved plan: which places still stand, what times, mounts and lines they had, and when each
refrigerator was last unloaded. Rule 10 depends on that. The tests show the following:
- In 212 labs that are replanned four times each, samples come, go and are edited, equipment is taken
  away and the files are shuffled. The rules hold when each plan is followed until the next one starts.
  Every place that should stand is kept, its wiring changes only when that's needed, and CHANGES is
  right, word for word. The same holds in 84 more labs with releases each week.
- In 162 labs with unchanged files, a release moves nobody else's place, the rules hold and CHANGES is
  right. The plan is the same as from deleting those samples, saving and putting them back.
- In 230 labs, the refrigerators' times are corrected up to 12 times each, close to a step. Every step
  that's still to come stays in the calendar, or else the run is refused. It's refused for a step's sake
  only if that step would be lost, and the message names it.

### A done sample isn't planned again, or mistaken for another
**It's proved** that a sample whose unloading began before `start` is marked as done, and that no other
is. The mark is carried into each later plan with its place's fingerprint, which is a checksum of its
entry. Just the marked samples are kept from the planner, and an entry is refused exactly when a done
one of its name had another fingerprint.

**It's only tested** that a place has its entry's fingerprint, which an edit changes, and that the saved
file is written and read correctly. In the replanned labs, an entry with a done sample's name is
refused just if it was edited, though it may have been deleted and put back meanwhile.

### Saving destroys nothing but an earlier plan
**It's proved** that no file is written except by saving the plan, and that only after the program has
looked at what's there and found that it may be replaced. **It's only tested** that this look tells plans
from other files, and it can't see a file that another program puts there during the save.

### A sample isn't left out needlessly
**It's proved** that the planner and the check agree on which mounts and lines suit a sample, and on
which times are within working hours. Looking for the next such time skips none. The matcher gives each
request a different one of the mounts or lines that were offered for it, and gives up only if there's
no way to. At least one reason is found for a sample that's left out.

**The rest is only tested,** including making those requests from the samples:
- The reasons for leaving a sample out are true, word for word, and no such sample could have had a
  cooldown of its own with nothing else moved.
- Samples are wired whenever they can be, one by itself finishes as soon as is possible, and a plan is
  empty only if no sample could be planned. This and the next two points come from comparing with an
  exact model, which has none of the planner's wiring or timing.
- The timing refuses 9 of 339 made-up triples that are possible, and none of 961 pairs. Nor does it
  refuse any of the pairs that are tested with no time to spare.
- No valid plan takes more samples than the one that's found, in 100 labs of six samples, and 100 of
  five with field limits and sweeps.

### The plan is a good one, and comes in good time
**This is only tested.**
- The search goes by the cost given above. In two of the 100 labs of six samples, the exact model finds
  a plan that's cheaper, by up to 3%. That doesn't count plans that put off a measurement just to
  shorten its time trapped.
- No planned sample could lower the cost by moving to a cooldown of its own in idle time, unless its
  place is promised.
- In three labs with room to spare, giving the samples later deadlines adds at most a fifth to the cost.
- In 6 labs of 800 samples with later deadlines, and 8 of 400 with instruments or refrigerators away for
  months, one run does about as well as two with `--keep`, the first of which has the earlier deadlines
  or just the unaffected samples. It plans at least 99% as many, at no more than 15% more cost.
- In a lab of 1,000 samples with one late deadline, at least 985 are planned, and they're back in at most
  20 days on average. A lab of 400 whose VNAs are away for months plans them all in at most 180 cooldowns.
- A long queue, far deadlines, or many lines, mounts or refrigerators make a run at most 12 times as long
  as a usual one with as many samples.
- With 2,000 samples, `--keep` takes no longer than planning afresh if 20 are new, and at most twice as
  long if 1,800 are. That bound also holds for 1,350 of 1,500, with 60 mounts in each refrigerator.

## Changing the program
NOTES.md has the rules that a change has to keep, and .ci/run runs all the proofs and tests.

| To find | Look in |
|-|-|
| The command, and reading the files | src/main.stet and input.stet |
| Saving, and deciding which places stand | src/saved.stet, plan_file.stet and keeping.stet |
| The planner | src/search.stet, which calls problem.stet, draft.stet, finishing.stet and assembly.stet |
| Timing new cooldowns, and newcomers in promised ones | src/timing.stet, guests.stet and steps.stet |
| The check of each plan, and the proofs about it | src/rules.stet and harms.stet, which don't call the planner |
| Tests of the whole command | src/command/, which has a file for each behavior |
| The exact model | src/model.tests and best_plans.tests |
| Scripts that run the built program on made-up labs | test/, with what they share in test/support/ |
