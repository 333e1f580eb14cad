# Notes

## Open questions about the spec
- **What counts as trapped?** Here it runs from the end of a sample's measurement until its
  refrigerator is opened, so it includes the warm-up. The limit is hard: a sample is left out
  sooner than kept in too long.
- **May a measurement be put off so that it isn't trapped?** Here it may, within its deadline.
  That lets a short experiment share a cooldown with a long one, but its results come later.
- **What has to happen by a deadline?** Here the measurement has to end. The sample may come out
  later.
- **What if not everything fits?** Here no deadline is ever missed. The plan takes as many samples
  as it can, and names the rest. No researcher has priority over another.
- **Can a measurement be split?** Here it's one unbroken turn, which holds its instruments
  throughout.

## Rules that must always hold
1. Nobody else is on my mount or on any of my lines during my cooldown.
2. My sample fits its mount, and gets every line that I asked for, each as good as I asked.
3. My sample goes in and comes out only while the refrigerator is warm, and is measured only while
   it's cold.
4. While I measure, the refrigerator is at a temperature and a field that I asked for, whoever else
   is inside.
5. I have the instruments that I asked for to myself, for my whole measuring time.
6. My measurement ends by my deadline, and I get my sample back within the limit on being trapped.
7. My sample is in the plan exactly once, or I'm told why it isn't.
