# Reviews

## 2027-01-07, at 38f4848
One bug, in how good a plan is. No plan broke a rule, and nothing panicked.

### Tried
- About 5,500 made-up labs with many tied times, each replanned five times while samples came, went,
  were edited and were released, and the lab's times and equipment changed. No unedited place moved
  in an unchanged lab, and no sample that was inside got another mount or line.
- Odd dates, lengths, numbers and names, repeated fields, and empty files.
- A saved plan that's cut short, behind a link or piped in, saving over an input, and a full disk.
- Up to 5,000 samples, 32 refrigerators, 100 mounts or 2,400 lines. No run took over about 40 seconds,
  unless its effort was raised.

### Bug: while an instrument is away for months, samples that don't need it go in one at a time
The input has 400 samples that arrive from January to July 2027, all due on 31 January 2028. The
VNAs are away until 1 October, and 248 of the samples need none. From the project's top:

    stet build
    python3 -B - <<'END'
    import json, sys
    sys.path.insert(0, "test")
    import made_up
    lab, (samples,) = made_up.large_lab(1, 400, 200)
    for vna in lab["instruments"][:3]: vna["free_from"] = "2027-10-01"
    for sample in samples: sample["deadline"] = "2028-01-31"
    no_vna = [sample for sample in samples if "vna" not in sample["instruments"]]
    for name, value in [("lab", lab), ("all", samples), ("no_vna", no_vna)]:
        with open(f"tmp/{name}.json", "w") as file: json.dump(value, file)
    END
    tmp/main tmp/lab.json tmp/all.json

**The right answer** plans all 400, in about 150 cooldowns. The program finds such a plan for the same
files if it's given the 248 first:

    tmp/main --save tmp/plan tmp/lab.json tmp/no_vna.json
    tmp/main --keep tmp/plan tmp/lab.json tmp/all.json

| | What it did | Given the 248 first |
|-|-|-|
| Samples planned | **381** | 400 |
| Cooldowns | **239** | 149 |
| Cooldowns with just one sample | 167 | 29 |
| Mean time from ready to out, for those that need no VNA | 41 days | 12 days |

`--effort 50` still leaves out 7, and takes 230 cooldowns. With the VNAs away only until 1 April,
`large_lab(1, 400, 100)` due on 2027-12-31 takes 182 cooldowns where 127 will do, and costs 62% more.
With no VNA away, the first lab has all 400 planned, in 158 cooldowns against 144, at 25% more cost.
Similar labs of up to 150 samples came within 5% of the cost, even with a VNA away.

README.md allows that the search "may miss the best plan". I count this as a bug all the same: grouping
samples is the program's job, and here it turns 19 away while it spends 90 needless cooldowns.

### For the owner to decide
These are as README.md or NOTES.md describes them, or neither rules them out, but each could hurt a
user. The dates go with the plan saved from example/.
1. **Bad news about a cooldown that's under way stops all replanning.** With `start` at 2027-01-13, set
   the VNA's free_from to 2027-02-01, or make 2027-01-19 a holiday. It exits with 2, and says only that
   a sample's "times or conditions there would break a rule". Planning afresh gives up every promise,
   and has both refrigerators opened at 09:00 that day, while they're cooling, unless their free_from
   is set by hand.
2. **A mistyped `start` with `--save` can't be undone.** With 2028-01-18 for 2027-01-18, all six samples
   are marked as done, the plan is replaced, and it exits with 0. The right date is then refused.
3. **A new sample with a done sample's name is never measured,** even with another owner and other
   needs, after the old one was deleted. It exits with 0. The only sign is `nb-resonators (Eve): done`.
4. **`--save` replaces any file that isn't an input of that run.** If its name is forgotten, as in
   `cooldowns lab.json --save samples/*.json`, the first sample file is lost without a warning.
5. **A sweep that's written without `sweeps` gets past a neighbor's max_field_mt.** Give hall-bar
   measures_alone instead. It's planned at 0 mT, and loaded with a sample whose limit is 0.
6. **CHANGES doesn't say when a promised sample's lines are dealt again.** A newcomer moved one from D1
   to D3, and only the newcomer was listed. Somebody with last week's checklist would wire it wrongly.
7. **CHANGES is lost if printing fails after saving.** The message doesn't say that the plan was saved,
   and running it again no longer shows who was moved.
8. **Reordering needs renumbers the ports of a sample that's inside.** With two unlabeled dc needs, one
   of 10 mA, "Connect DC5 to dc 1" is later followed by "Disconnect DC5 from dc 2".
