# Notes

## Open questions about the spec
- **Should a sweep that's written the old way get a warning?** Here it doesn't. With measures_alone
  and field_mt [-5000, 5000], but no sweeps, a sample is still planned at 0 mT and counts as 0 mT. So
  a qubit with a limit may be loaded beside it, and is spoiled if its owner sweeps anyway.
- **Should samples take their own conditions just because it costs less?** Here they take them only
  when a cooldown doesn't fit with shared ones. The alternative is to time it both ways every time,
  which is slower and changes more of the plans for existing files.

## Rules that must always hold
1. Nobody else is on my mount or on any of my lines during my cooldown.
2. My sample fits its mount, and gets every line that I asked for, each as good as I asked.
3. My sample goes in and comes out only while the refrigerator is warm, and is measured only while
   it's cold.
4. While I measure, the refrigerator is at a temperature and a field that I asked for, whoever else
   is inside.
5. I have the instruments that I asked for to myself, for my whole measuring time.
6. My measurement ends by my deadline, and I get my sample back within the limit on being trapped.
7. My sample is in the plan exactly once, or I'm told why it isn't.
8. While my sample is inside, the field never goes beyond the limit that I gave, whoever is
   measuring.
9. My sweep is planned only in a refrigerator that covers all of it, and nobody else measures there
   meanwhile.

## Other rules
- There's no limit on a neighbor's heat.
- Times are the lab's wall clock, and every day has 24 hours.
- One more sample is worth any waiting within the deadlines, and nobody has priority.
- Trapped time includes the warm-up, and its limit is hard. A turn is put off only to keep that
  limit, and not to make its time trapped as short as it could be.
- The deadline is for the end of the measurement, which is one unbroken turn that holds its
  instruments throughout. The sample may come out later.
- A date alone means 23:59 on that day for a deadline, and 00:00 for anything else.
- Each run plans afresh. For a cooldown that's under way, set free_from on its refrigerator and its
  instruments, and leave its samples out of the files.
- An opening has to fit within one working day. Measurements, changes of conditions and the start of
  a warm-up can happen at any hour.
- One opening can take out one cooldown's samples and put in the next. Samples count as leaving at
  the start of an opening, and have to be ready by its start to go in.
- Any line can reach any mount in its refrigerator. A line with no stated rating meets no need that
  asks about that rating.
- A sample's ports that have the same name, apart from case and spaces at the ends, are numbered in
  the order of its file. A number is skipped if it would give another port's name, so two "gate"s
  beside a "Gate 1" are 2 and 3.
- Samples that measure together get the same temperature and field: the coldest and the weakest that
  suit them all. Those are chosen before the turns, so samples may share them and still measure one
  after the other. Only if a cooldown doesn't fit that way does each of its samples get the coldest
  and the weakest that suit it alone.
- After a sweep, or any sample that measures alone, the conditions are set again and given time to
  settle before the next turn, and a magnet is brought to 0 before warming.
- warm_time has to include the time to bring the field back to 0.
- A sample isn't left out if it could have a cooldown of its own with nothing else moved. Nor is it
  kept waiting if such a cooldown would lower the cost.
- Loading is put off by whole days if the refrigerator would only wait cold for its first turn.
- Names have to differ by more than case, and kinds and features ignore case. An unknown field is
  refused, so that a misspelled need isn't dropped.
