# Reviews

## 2027-01-07, at 38f4848
One bug, in how good a plan is. No plan broke a rule, and nothing panicked.

### Tried
- About 5,500 made-up labs with many tied times, each replanned five times while samples came, went,
  were edited and were released, and the lab's times and equipment changed. No unedited place moved
  in an unchanged lab, and no sample that was inside got another mount or line.
- Odd dates, lengths, numbers and names, repeated fields, and empty files.
- A saved plan that's cut short, behind a link or piped in, saving over an input, and a full disk.
- Up to 5,000 samples, 32 refrigerators, 100 mounts or 2,400 lines. No run took over about 40 seconds,
  unless its effort was raised.

### Bug: while an instrument is away for months, samples that don't need it go in one at a time
The input has 400 samples that arrive from January to July 2027, all due on 31 January 2028. The
VNAs are away until 1 October, and 248 of the samples need none. From the project's top:

    stet build
    python3 -B - <<'END'
    import json, sys
    sys.path.insert(0, "test")
    import made_up
    lab, (samples,) = made_up.large_lab(1, 400, 200)
    for vna in lab["instruments"][:3]: vna["free_from"] = "2027-10-01"
    for sample in samples: sample["deadline"] = "2028-01-31"
    no_vna = [sample for sample in samples if "vna" not in sample["instruments"]]
    for name, value in [("lab", lab), ("all", samples), ("no_vna", no_vna)]:
        with open(f"tmp/{name}.json", "w") as file: json.dump(value, file)
    END
    tmp/main tmp/lab.json tmp/all.json

**The right answer** plans all 400, in about 150 cooldowns. The program finds such a plan for the same
files if it's given the 248 first:

    tmp/main --save tmp/plan tmp/lab.json tmp/no_vna.json
    tmp/main --keep tmp/plan tmp/lab.json tmp/all.json

| | What it did | Given the 248 first |
|-|-|-|
| Samples planned | **381** | 400 |
| Cooldowns | **239** | 149 |
| Cooldowns with just one sample | 167 | 29 |
| Mean time from ready to out, for those that need no VNA | 41 days | 12 days |

`--effort 50` still leaves out 7, and takes 230 cooldowns. With the VNAs away only until 1 April,
`large_lab(1, 400, 100)` due on 2027-12-31 takes 182 cooldowns where 127 will do, and costs 62% more.
With no VNA away, the first lab has all 400 planned, in 158 cooldowns against 144, at 25% more cost.
Similar labs of up to 150 samples came within 5% of the cost, even with a VNA away.

README.md allows that the search "may miss the best plan". I count this as a bug all the same: grouping
samples is the program's job, and here it turns 19 away while it spends 90 needless cooldowns.

### For the owner to decide
These are as README.md or NOTES.md describes them, or neither rules them out, but each could hurt a
user. The dates go with the plan saved from example/.
1. **Bad news about a cooldown that's under way stops all replanning.** With `start` at 2027-01-13, set
   the VNA's free_from to 2027-02-01, or make 2027-01-19 a holiday. It exits with 2, and says only that
   a sample's "times or conditions there would break a rule". Planning afresh gives up every promise,
   and has both refrigerators opened at 09:00 that day, while they're cooling, unless their free_from
   is set by hand.
2. **A mistyped `start` with `--save` can't be undone.** With 2028-01-18 for 2027-01-18, all six samples
   are marked as done, the plan is replaced, and it exits with 0. The right date is then refused.
3. **A new sample with a done sample's name is never measured,** even with another owner and other
   needs, after the old one was deleted. It exits with 0. The only sign is `nb-resonators (Eve): done`.
4. **`--save` replaces any file that isn't an input of that run.** If its name is forgotten, as in
   `cooldowns lab.json --save samples/*.json`, the first sample file is lost without a warning.
5. **A sweep that's written without `sweeps` gets past a neighbor's max_field_mt.** Give hall-bar
   measures_alone instead. It's planned at 0 mT, and loaded with a sample whose limit is 0.
6. **CHANGES doesn't say when a promised sample's lines are dealt again.** A newcomer moved one from D1
   to D3, and only the newcomer was listed. Somebody with last week's checklist would wire it wrongly.
7. **CHANGES is lost if printing fails after saving.** The message doesn't say that the plan was saved,
   and running it again no longer shows who was moved.
8. **Reordering needs renumbers the ports of a sample that's inside.** With two unlabeled dc needs, one
   of 10 mA, "Connect DC5 to dc 1" is later followed by "Disconnect DC5 from dc 2".

## 2027-01-07, a second review, at cec9285
One more bug in how good a plan is, which showed only from about 500 samples on. Nothing panicked.

### Tried
- Twelve ways of loosening or reordering a lab, on 12 labs of 30 to 300 samples, such as one more
  refrigerator or instrument, wider ranges and later deadlines. None lost more than 6 samples in 251.
- 36 labs built from a known full plan. All but one had every sample planned, and that one 286 of 288.
- Independent labs planned apart and together, a slow refrigerator beside a quick one, and a magnet
  that's away or overbooked. With 32 refrigerators, one lost 12 samples in 350, and one cost
  a third more.
- About 5,000 releases of one sample or a whole cooldown, in 600 labs. None was dropped unless another
  sample came into the plan. Item 11 below is made by hand.
- Odd names through saving, keeping and releasing, 40 saves at once, a saved plan of 9 MB, 5,000 sample
  files, and 16 lopsided labs of 1,000 samples. No run took over about 50 seconds at the default effort.

### Bug: in a large lab, later deadlines double the waiting and turn samples away
The input has 1,000 samples that arrive over 700 days. No equipment is away, unlike in the first
review's bug, and each deadline is put off to the last of them. From the project's top:

    stet build
    python3 -B - <<'END'
    import json, sys
    sys.path.insert(0, "test")
    import made_up
    lab, (own,) = made_up.large_lab(3, 1000, 700)
    last = max(sample["deadline"] for sample in own)
    later = [{**sample, "deadline": last} for sample in own]
    for name, value in [("lab", lab), ("own", own), ("later", later)]:
        with open(f"tmp/{name}.json", "w") as file: json.dump(value, file)
    END
    tmp/main tmp/lab.json tmp/later.json

**The right answer** is about as good as the plan for the earlier deadlines, or better, since that plan
still keeps every rule. The program accepts it for the same files, and adds 15 samples to it:

    tmp/main --save tmp/plan tmp/lab.json tmp/own.json
    tmp/main --keep tmp/plan tmp/lab.json tmp/later.json

| | What it did | From the plan for the earlier deadlines |
|-|-|-|
| Samples planned | **980** | 990 |
| Cooldowns | **423** | 377 |
| Cooldowns with just one sample | 215 | 112 |
| Mean time from ready to out | **36 days** | 15 days |
| Cost, as README.md adds it up | 40,862 days | 19,884 days |

`--effort 50` plans 981, in 422 cooldowns. Just adding 90 days to each deadline does harm too:
`large_lab(1, 1000, 1000)` goes from 990 samples in 503 cooldowns to 1,000 in 590, at over twice the
cost. It doesn't happen in every lab. With the same samples planned both ways, one of 500 cost 40% more,
and none of 400 or fewer cost over 20% more.

README.md allows that the search "may miss the best plan", so calling this a bug is my judgment. A lab
that allows more time shouldn't wait twice as long for it. I don't know whether the two bugs are one, so
try a cure on both.

### For the owner to decide
As in the first review, these are as README.md or NOTES.md describes them, or neither rules them out.
The dates go with the plan saved from example/.

9. **Correcting a refrigerator's times can drop a step that nobody has done yet.** Withdraw kinetic-film
   and save. Then set `start` to 2027-01-15 06:30, and Boreas's settle_time to 3h. "Go to 25 mK and
   900 mT" was due at 07:00, and is no longer printed, but spin-dot still starts at 09:00 "at 25 mK and
   900 mT". Whoever follows the calendar measures it for two days with no field. It exits with 0.
   Likewise, "Start cooling" is lost with `start` at 2027-01-12 12:30 and Aurora's open_time at 3h.
10. **A sample that never went in can be marked as done.** Put off hall-bar's ready to 2027-02-15 and its
    deadline to 2027-03-15, and don't replan until 2027-01-20, a day after its loading. It's taken to
    be inside, with no warning, and on 2027-01-27 it's `done`. Nor is there a warning if an instrument
    fails during a turn: with `start` at 2027-01-21 02:00 and the VNA's free_from at 2027-03-01,
    two-qubit-gate goes on using it for five days.
11. **Released samples can lose a place that nobody else takes.** Use Boreas alone, with no working
    hours and a max_trapped of 9d, and three small samples that each measure for 1d. Sample a needs 0
    to 30 mK, by 2027-01-20. Sample b needs 50 to 100 mK and 0 to 100 mT, and c needs 0 to 100 mK and
    40 to 100 mT, both by 2027-01-15 08:00. All are planned. Release b and c, and c is dropped and told
    that "no room was found". With `--save`, its promise is gone.
12. **One slip in the weekly command gives up promises for good.** With only Amara's samples given to
    `--keep plan --save plan`, the other four are withdrawn, which CHANGES does say. With `--keep`
    forgotten on 2027-01-13, the saved plan is replaced with no warning, and both refrigerators are to
    be opened while they're cooling. Both exit with 0, and no copy of the old plan is left.
13. **Good news can stop all replanning too,** as bad news does in item 1. With `start` at 2027-01-20,
    let Aurora reach 9 mK. It exits with 2, since two-qubit-gate's 10 mK now needs time to settle.

Three limits that the owner has settled behave as described. A warm-up across the spring clock change
is an hour short, a sample sits through a neighbor's 800 mK, and a new owner's name is enough to make a
sample give way to a neighbor's edit.
