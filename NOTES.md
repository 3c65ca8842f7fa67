# Notes

## Rules that must always hold
1. Every suitcase is visible exactly once in each lane, at all times. From the start to the
   finish, none vanishes, jumps, leaves its lane or hides behind another.
2. The counters match the comparisons and moves that have been shown so far.
3. A method is accused of reordering equal weights, or called lucky, only with an example in which it
   really reorders them. If equal weights trade order in a lane, I'm always told, with a small example.
4. Each lane does what the method in its title does, in the version that README.md names, and ends with
   all the suitcases on the belt, from lightest to heaviest.
5. Insertion and merge sort never reorder equal weights, and are never called lucky. With `--luck`,
   they're the only methods that are ever said to have "kept in order".
6. A lane is "not tested" only if no arrangement of my suitcases would make its method reorder equal
   weights.
7. `--luck` changes no count, place or movement in the race.
8. A sentence in a picture never calls two suitcases the same thing, and I can find each by its tag
   and badge.
9. Rearranging never loses, repeats or alters a suitcase. The report and pictures are exactly those
   of giving the luggage in its new order.
10. Every count in the growth table, file and chart is what the race of that luggage would show.
11. A refused run leaves my pictures as they were.

## Other rules

### The race
- A move is one suitcase going from one spot to another, so a suitcase that's already where a swap
  would put it counts for none. A swap adds both of its moves as it begins, and takes two beats.
- Lanes with the same total of comparisons and moves share a place.
- Lanes come in the order that their methods were named, and one that's named twice gets one lane. The
  growth table's columns, and the methods under "Least work", come in that order too.
- A picture waits 3 beats before the start and 10 after the last finish. Unless `--once` is given,
  it then cuts back to the start, with the counters at zero.
- A race of up to 24 suitcases fits itself to the window. A longer one keeps its size, and scrolls.
- If several pairs trade order in a lane, the example is about the leftmost pair of neighbors that did.
- Nothing in a lucky lane lights up pink. In its example's own picture the pair does trade order, so
  there it's "reordered", and pink.
- A shuffle starts with x as the seed. For each position i, from the last down to 2, it sets x to
  48271x mod 2147483647, and swaps positions i and (x mod i) + 1. Each row of `--growth` starts afresh.

### Names and tags
- A tag shows up to 11 letters. A wide letter, such as 山, counts as two. A tag that shows both ends
  of a name has its first five letters, "…" and its last five.
- A suitcase has the same tag and badge in an example as in the race. Whether a sentence needs badge
  numbers goes by the whole luggage too.
- Names or tags count as the same if they differ only in invisible characters, in the kind or number
  of spaces between words, or in how a letter was typed (é as one character or two, ﬁ or fi).
- A name is squeezed to the width of its tag if need be. One with accents, symbols or another
  alphabet is always drawn at an estimated width, so it may be a little stretched or squeezed.

### Refusals
- A weight must be above 0. One with more than 3 decimals isn't rounded, since that could make a tie.
- A name can't be blank, be made only of invisible characters or hold control characters, but names
  may repeat. The blank braille cell, U+2800, counts as invisible, and so do U+FFF9 to U+FFFC.
- If several suitcases or rows are at fault, the first is reported. They're numbered as they were
  given, before any rearranging.
- An argument's second colon is reported ahead of its other faults. So is a semicolon in a row's first
  cell, even beside quotes that aren't valid between commas, as in `"Ana";12,5`.
- A file's blank rows are skipped, and a file with no suitcases is refused.
- If the first row that isn't blank is refused for its weight, the message ends with "; a heading must
  read owner,weight".
- A bad seed is refused even when nothing is shuffled.

### Saving
- A saved path is reported with one slash after its folder, however many `-o` ends with. `-o /` is the
  top folder, and `-o lesson/.` is reported as lesson.
- Runs that save to the same folder at once take turns, so one may wait for the other.
