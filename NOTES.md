# Notes

## Open questions about the spec
- **Does daylight saving time have to be allowed for?** Here every day has 24 hours. So a warm-up
  across the spring change is really an hour short when the checklist says to open, unless warm_time
  has that margin. The alternative is for the lab's file to name its time zone.
- **Is one more sample worth any amount of waiting?** Here it is. In a crowded lab, a plan that
  takes one more sample wins even if others with far deadlines then wait months longer. The
  alternative is a price for leaving a sample out.
- **What counts as trapped?** Here it runs from the end of a sample's measurement until its
  refrigerator is opened, so it includes the warm-up. The limit is hard: a sample is left out
  sooner than kept in too long.
- **May a measurement be put off so that it isn't trapped?** Here it may, within its deadline.
  That lets a short experiment share a cooldown with a long one, but its results come later. It's
  put off only to keep the limit, and not to make its time trapped as short as it could be.
- **What has to happen by a deadline?** Here the measurement has to end. The sample may come out
  later.
- **What if not everything fits?** Here no deadline is ever missed. The plan takes as many samples
  as it can find room for, and names the rest. No researcher has priority over another.
- **Can a measurement be split?** Here it's one unbroken turn, which holds its instruments
  throughout.

## Rules that must always hold
1. Nobody else is on my mount or on any of my lines during my cooldown.
2. My sample fits its mount, and gets every line that I asked for, each as good as I asked.
3. My sample goes in and comes out only while the refrigerator is warm, and is measured only while
   it's cold.
4. While I measure, the refrigerator is at a temperature and a field that I asked for, whoever else
   is inside.
5. I have the instruments that I asked for to myself, for my whole measuring time.
6. My measurement ends by my deadline, and I get my sample back within the limit on being trapped.
7. My sample is in the plan exactly once, or I'm told why it isn't.
8. While my sample is inside, the field never goes beyond the limit that I gave, whoever is
   measuring.
9. My sweep is planned only in a refrigerator that covers all of it, and nobody else measures there
   meanwhile.

## Other rules
- There's no limit on a neighbor's heat.
- Times are the lab's wall clock. Around a change to or from daylight saving time, leave an hour's
  margin in cool_time and warm_time.
- A date alone means 23:59 on that day for a deadline, and 00:00 for anything else.
- Each run plans afresh. For a cooldown that's under way, set free_from on its refrigerator and its
  instruments, and leave its samples out of the files.
- An opening has to fit within one working day. Measurements, changes of conditions and the start of
  a warm-up can happen at any hour.
- One opening can take out one cooldown's samples and put in the next. Samples count as leaving at
  the start of an opening, and have to be ready by its start to go in.
- Any line can reach any mount in its refrigerator. A line with no stated rating meets no need that
  asks about that rating.
- A sample's ports that have the same name, apart from case and spaces at the ends, are numbered in
  the order of its file. A number is skipped if it would give another port's name, so two "gate"s
  beside a "Gate 1" are 2 and 3.
- Samples that measure together get the same temperature and field: the coldest and the weakest that
  suit them all. Those are chosen before the turns, so samples may share them and still measure one
  after the other. Only if a cooldown doesn't fit that way does each of its samples get the coldest
  and the weakest that suit it alone.
- After a sweep, or any sample that measures alone, the conditions are set again and given time to
  settle before the next turn, and a magnet is brought to 0 before warming.
- warm_time has to include the time to bring the field back to 0.
- A sample isn't left out if it could have a cooldown of its own with nothing else moved. Nor is it
  kept waiting if such a cooldown would lower the cost.
- Loading is put off by whole days if the refrigerator would only wait cold for its first turn.
- Names have to differ by more than case, and kinds and features ignore case. An unknown field is
  refused, so that a misspelled need isn't dropped.
