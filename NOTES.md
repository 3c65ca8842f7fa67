# Notes

## Open questions
- **What is a move?** SPEC.md doesn't say. Here it's one suitcase going from one spot to another, so
  a swap is two moves, and a trip to the holding area and back is two as well.
- **Which version of each method?** Textbooks differ, and so do their counts. README.md names the
  version in each lane.
- **Should a method be accused if it reorders equal weights only on other luggage?** Here it isn't.
  The example always comes from the teacher's own suitcases.

## Rules that must always hold
1. Every suitcase is visible exactly once in each lane, at all times. None vanishes, jumps, leaves
   its lane or hides behind another.
2. The counters match the comparisons and moves that have been shown so far.
3. A method is accused of reordering equal weights only with an example in which it really does.
4. If equal weights trade order in a lane, I'm told, and I get a small example of it.
5. Every lane ends with all the suitcases on the belt, from lightest to heaviest.
6. Each lane does what the method in its title does, so insertion and merge sort never reorder
   equal weights.
