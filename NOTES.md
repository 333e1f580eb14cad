# Notes

## Open questions about the spec
- **Is a done sample's entry edited if only the case of its name has changed?** That has always counted
  as an edit, so here the entry is refused. The alternative is to call it done.

## Rules that must always hold
1. Nobody else is on my mount or on any of my lines during my cooldown.
2. My sample fits its mount, and gets every line that I asked for, each as good as I asked.
3. My sample goes in and comes out only while the refrigerator is warm, and is measured only while
   it's cold.
4. While I measure, the refrigerator is at a temperature and a field that I asked for, whoever else
   is inside.
5. I have the instruments that I asked for to myself, for my whole measuring time.
6. My measurement ends by my deadline, and I get my sample back within the limit on being trapped.
7. My sample is in the plan exactly once, or I'm told why it isn't.
8. While my sample is inside, the field never goes beyond the limit that I gave, whoever is
   measuring.
9. My sweep is planned only in a refrigerator that covers all of it, and nobody else measures there
   meanwhile.
10. Replanning never takes away or moves my place for somebody else's new or edited sample, and once
    I'm inside, my mount and lines stay as they were loaded.
11. With unchanged files, releasing my sample moves nobody else's place.
12. Correcting a refrigerator's times never makes a step vanish that I haven't done yet.
13. Saving never destroys anything but an earlier saved plan.
14. A different entry under a done sample's name is never passed off as done.

Rules 1 to 9 hold across kept and new cooldowns together. Rule 10 has one exception: if my entry was
edited too, even harmlessly, and the two clash, the later in the files gives way. Rules 12 and 14
need what older saved plans lack. Rule 12 holds once such a plan has been saved again, and rule 14
holds for all but the samples that it had already marked as done.

## Other rules
- There's no limit on a neighbor's heat.
- Times are the lab's wall clock, and every day has 24 hours.
- One more sample is worth any waiting within the deadlines, and nobody has priority.
- Trapped time includes the warm-up, and its limit is hard. A turn is put off only to keep that
  limit, and not to make its time trapped as short as it could be.
- The deadline is for the end of the measurement, which is one unbroken turn that holds its
  instruments throughout. The sample may come out later.
- A date alone means 23:59 on that day for a deadline, and 00:00 for anything else.
- An opening has to fit within one working day. Measurements, changes of conditions and the start of
  a warm-up can happen at any hour.
- One opening can take out one cooldown's samples and put in the next. Samples count as leaving at
  the start of an opening, and have to be ready by its start to go in.
- Any line can reach any mount in its refrigerator. A line with no stated rating meets no need that
  asks about that rating.
- A sample's ports that have the same name, apart from case and spaces at the ends, are numbered in
  the order of its file. A number is skipped if it would give another port's name, so two "gate"s
  beside a "Gate 1" are 2 and 3.
- Samples that measure together get the same temperature and field: the coldest and the weakest that
  suit them all. Those are chosen before the turns, so samples may share them and still measure one
  after the other. Only if a cooldown doesn't fit that way does each of its samples get the coldest
  and the weakest that suit it alone.
- A sweep that's written the old way, with measures_alone and a range but no sweeps, gets no warning.
  It's planned at one steady value, and counts as that.
- After a sweep, or any sample that measures alone, the conditions are set again and given time to
  settle before the next turn, and a magnet is brought to 0 before warming.
- warm_time has to include the time to bring the field back to 0.
- A sample isn't left out if it could have a cooldown of its own with nothing else moved. Nor is it
  kept waiting if such a cooldown would lower the cost, unless its place is promised.
- Loading is put off by whole days if the refrigerator would only wait cold for its first turn.
- Names have to differ by more than case, and kinds and features ignore case. An unknown field is
  refused, so that a misspelled need isn't dropped.

### Saving and keeping
- The plan is saved before it's printed, so nothing is printed if saving fails. A plan that leaves
  samples out is saved too.
- A file begins like a saved plan if it has the words "cooldowns plan ", and then the checksum or the
  line of JSON. So notes that merely have that title are safe, and a plan whose title is damaged has
  to be deleted by hand. A file that can't be read isn't replaced, and the exit code is 3.
- A saved plan that was changed in any way, even by hand, is damaged.
- Names are matched apart from case. What begins exactly at start hasn't begun.
- An entry was edited if it says anything different from when the plan was saved. Layout, the
  order of its lists, "1d" for "24h" and changes to the lab's file don't count.
- For a cooldown that's under way, working hours still apply to its unloading, and an instrument's
  free_from to a turn that hasn't begun. Its refrigerator's free_from only holds up later cooldowns.
- A done cooldown's last opening takes today's open_time. In one that's under way, the steps of
  cooling and settling are timed by today's lab too. A step counts as done once the saved plan's time
  for it is before start, but it's printed again if a correction moves it to start or later.
- "Cold at" is nothing to do, so a correction may move it to before start, where it isn't printed.
- A sample's needs and instruments may be reordered, and its ports renamed. A line stays with its
  port's name. A different measuring_time or number of instruments, even a smaller one, doesn't fit
  the old turn.
- Mounts and lines are dealt again separately, each only if the free ones won't do.
- A newcomer in a promised cooldown takes a neighbor's conditions if it fits that way, and otherwise
  its own.
- A sample that was left out is `new` once it's planned, and gets no line if it's deleted. One that
  loses its place and gets the same times back has no line either, whatever its conditions.
- The reasons for leaving a sample out come from today's files alone, as if the lab were empty.

### Releasing
- A released sample gives up its place before clashes are settled, so an edited neighbor that clashed
  only with it keeps its own.
- Like any newcomer, it may join a promised cooldown and have the mounts or lines there dealt again.
  Those aren't part of a place under rule 11.
- Its old place isn't held as a fallback. It can end up later or left out even if nobody takes that.
- One name that can't be released stops the whole run, and the message is about the first such name.
