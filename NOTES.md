# Notes

## Open questions
None.

## Rules that must always hold
1. Every suitcase is visible exactly once in each lane, at all times. From the start to the
   finish, none vanishes, jumps, leaves its lane or hides behind another.
2. The counters match the comparisons and moves that have been shown so far.
3. A method is accused of reordering equal weights only with an example in which it really does.
   Calling it lucky counts as accusing it.
4. If equal weights trade order in a lane, I'm told, and I get a small example of it.
5. Every lane ends with all the suitcases on the belt, from lightest to heaviest.
6. Each lane does what the method in its title does, in the version that README.md names. So
   insertion and merge sort never reorder equal weights.
7. A sentence in a picture never calls two suitcases the same thing, and I can find each by its tag
   and badge.
8. A refused run leaves my pictures as they were.
9. Every count in the growth table, file and chart is what the race of that luggage would show.
10. Rearranging never loses, repeats or alters a suitcase. The report and pictures are exactly those
    of giving the luggage in its new order.
11. `--luck` changes no count, place or movement in the race.
12. Insertion and merge sort are never called lucky.
13. With `--luck`, only insertion and merge sort are ever said to have "kept in order".
14. A lane is "not tested" only if no arrangement of my suitcases would make its method reorder equal
    weights.

## Other rules
- A picture waits 3 beats before the start and 10 after the last finish. Unless `--once` is given,
  it then cuts back to the start, with the counters at zero.
- A move is one suitcase going from one spot to another, so a swap is two.
- A counter goes up as its step begins, so a swap adds 2 at once, and takes two beats.
- A suitcase that's already where a swap would put it doesn't move, and no move is counted.
- Lanes with the same total of comparisons and moves share a place.
- Lanes come in the order that their methods were named, and one that's named twice gets one lane.
- If several pairs trade order in a lane, the example is about the leftmost pair of neighbors that did.
- Without `--luck`, a lane is accused only for what it did to this luggage. "Kept in order" never says
  anything of other luggage. With no equal weights, the report says "none".
- With `--luck`, a selection, heap or quick sort lane that kept equal weights in order is "kept by
  luck", in amber, and nothing in that lane lights up pink. Its example is the first two to arrive of
  the heaviest shared weight and then, except for heap sort, the first of the lightest of the others.
  But if the only shared weight is the lightest, selection and quick sort are "not tested" instead.
- A lucky lane's example is reported, drawn, saved and removed like any other. In its own picture the
  pair does trade order, so there it's "reordered", and pink.
- A weight must be above 0. One with more than 3 decimals is refused, since rounding could make a tie.
- An argument with more than one colon is refused as a list, whatever else is wrong with it. If
  several suitcases are at fault, the first is reported.
- A name can't be blank, be made only of invisible characters or hold control characters, but names
  may repeat. The blank braille cell, U+2800, counts as invisible, and so do U+FFF9 to U+FFFC.
- A tag shows up to 11 letters, and its tooltip has the whole name. A wide letter, such as 山,
  counts as two.
- If different names would be cut to the same tag, each that's cut shows its first five letters, "…"
  and its last five instead, or is shown whole if it has ten letters or fewer. A suitcase has the
  same tag and badge in an example as in the race.
- The verdict and an example's opening sentence call two suitcases by their tags, and add both badge
  numbers if either tag reads like that of another suitcase of that weight in the whole luggage.
- Names or tags count as the same if they differ only in invisible characters, in the kind or number
  of spaces between words, or in how a letter was typed (é as one character or two, ﬁ or fi).
- A name is squeezed to the width of its tag if need be. One with accents, symbols or another
  alphabet is always drawn at an estimated width, so it may be a little stretched or squeezed.
- In a CSV file, blank rows and an `owner,weight` heading are skipped. A file with no suitcases is refused.
- Any other heading is refused, since it could be a mistyped suitcase. If the first row that isn't blank
  is refused for its weight, the message ends with "; a heading must read owner,weight".
- A semicolon in a row's first cell is reported ahead of the row's other faults, even quotes that aren't
  valid between commas, as in `"Ana";12,5`. If several rows are at fault, the first is reported.
- A saved path is reported with one slash after its folder, however many `-o` ends with. `-o /` is the
  top folder.
- Runs that save to the same folder at once take turns, so one may wait for the other.
- Each picture is replaced whole, and an interrupted run keeps the old ones that it hasn't yet replaced.
- A race of up to 24 suitcases fits itself to the window. A longer one keeps its size, and scrolls.
- Luggage is checked before it's rearranged, so an error numbers suitcases as they were given.
- A bad seed is refused even when nothing is shuffled.
- A shuffle starts with x as the seed. For each position i, from the last down to 2, it sets x to
  48271x mod 2147483647, and swaps positions i and (x mod i) + 1. Each row of `--growth` starts afresh.
- The growth table's columns, and the methods under "Least work", come in the order of the lanes.
- `--growth` leaves the race and its examples alone, and a race leaves growth.svg and growth.csv alone.
  Those two are saved as pictures are.
- The growth chart is still, and always fits itself to the window. Its axes are linear and start at
  zero, and its panels share one scale. Labels never overlap or get cut off, and lines that coincide
  can each be seen.
