# Notes

No question about the spec is open.

## Rules that must always hold
1. Nobody else is on my mount or on any of my lines during my cooldown.
2. My sample fits its mount, and gets every line that I asked for, each as good as I asked.
3. My sample goes in and comes out only while the refrigerator is warm, and is measured only while
   it's cold.
4. While I measure, the refrigerator is at a temperature and a field that I asked for, whoever else
   is inside.
5. I have the instruments that I asked for to myself, for my whole measuring time.
6. My measurement ends by my deadline, and I get my sample back within the limit on being trapped.
7. My sample is in the plan exactly once, or I'm told why it isn't.
8. While my sample is inside, the field never goes beyond the limit that I gave, whoever is
   measuring.
9. My sweep is planned only in a refrigerator that covers all of it, and nobody else measures there
   meanwhile.
10. Replanning never takes away or moves my place for somebody else's new, edited or released sample,
    and once I'm inside, my mount and lines stay as they were loaded.
11. Correcting a refrigerator's times never makes a step vanish that I haven't done yet.
12. Saving never destroys anything but an earlier saved plan.
13. A different entry under a done sample's name is never passed off as done.

Rules 1 to 9 hold across kept and new cooldowns together. In rule 10, a place is a refrigerator, its
two openings and a turn. That rule has one exception: if my entry was edited too, even harmlessly,
and the two clash, the later in the files gives way. Rules 11 and 13 need what older saved plans
lack. Rule 11 holds once such a plan has been saved again, and rule 13 holds for all but the samples
that it had already marked as done.

## Other rules
### The files
- Names have to differ by more than case, and are matched apart from case, as kinds and features are.
- An unknown field is refused, so that a misspelled need isn't dropped.
- Any line can reach any mount in its refrigerator. A line with no stated rating meets no need that
  asks about that rating.

### The plan
- No sample or owner has priority over another.
- There's no limit on a neighbor's heat.
- An opening has to fit within one working day. Measurements, changes of conditions and the start of
  a warm-up can happen at any hour.
- One opening can take out one cooldown's samples and put in the next. Samples count as leaving at
  the start of an opening, and have to be ready by its start to go in.
- Loading is put off by whole days if the refrigerator would only wait cold for its first turn.
- Shared conditions are the coldest temperature and the weakest field that suit all who share them.
  They're chosen before the turns, so samples may share them and still measure one after the other.
- After a sweep, or any sample that measures alone, the conditions are set again and given time to
  settle before the next turn. A magnet is brought to 0 before warming, and warm_time has to include
  the time for that.
- A sample's ports that have the same name, apart from case and spaces at the ends, are numbered in
  the order of its file. A number is skipped if it would give another port's name, so two "gate"s
  beside a "Gate 1" are 2 and 3.
- The reasons for leaving a sample out come from today's files alone, as if the lab were empty.

### Saving
- The plan is saved before it's printed, so nothing is printed if saving fails. A plan that leaves
  samples out is saved too.
- A file begins like a saved plan if it has the words "cooldowns plan ", and then the checksum or the
  line of JSON. So notes that merely have that title are safe, and a plan whose title is damaged has
  to be deleted by hand. A file that can't be read isn't replaced, and the exit code is 3.
- A saved plan that was changed in any way, even by hand, is damaged.

### Planning on
- What begins exactly at start hasn't begun.
- Changing only the case of a sample's name is an edit, so a done sample's entry is then refused.
  Layout, the order of an entry's lists, "1d" for "24h" and changes to the lab's file aren't edits.
- For a cooldown that's under way, working hours still apply to its unloading, and an instrument's
  free_from to a turn that hasn't begun. Its refrigerator's free_from only holds up later cooldowns.
- A done cooldown's last opening takes today's open_time.
- A step counts as done once the saved plan's time for it is before start, but it's printed again if
  a correction moves it to start or later. "Cold at" is nothing to do, so a correction may move it to
  before start, where it isn't printed.
- A sample keeps its place though its needs and instruments are reordered, or its ports renamed. A
  line stays with its port's name. A different measuring_time or number of instruments, even a
  smaller one, doesn't fit the old turn.
- Mounts and lines are dealt again separately, each only if the free ones won't do.
- A sample that was left out is `new` once it's planned, and gets no line in CHANGES if it's deleted.
  One that loses its place and gets the same times back has no line either, whatever its conditions.
- A released sample gives up its place before clashes are settled, so an edited neighbor that clashed
  only with it keeps its own.
- One name that can't be released stops the whole run, and the message is about the first such name.
