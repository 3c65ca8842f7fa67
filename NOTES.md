# Notes

## Open questions
- **Should a sentence give badges when a third suitcase has the same tag?** Here it gives them only if
  the pair's own tags read alike. So `Ana:5 Ana:5 Bo:5 Cy:1 -m selection` says "Bo passed Ana", and
  only the pink light says which Ana.
- **Should a short name in wide letters be shown whole when it clashes?** Here it gets five letters
  from each end like any other, so 山田太郎一郎 becomes 山田太郎一…田太郎一郎, tightly squeezed.
- **Do different letters that look the same read alike?** Here they don't, so Latin "TOM" can pass
  Cyrillic "ТОМ", and "Al" can pass "AI", with no badge numbers in the sentence.

## Rules that must always hold
1. Every suitcase is visible exactly once in each lane, at all times. From the start to the
   finish, none vanishes, jumps, leaves its lane or hides behind another.
2. The counters match the comparisons and moves that have been shown so far.
3. A method is accused of reordering equal weights only with an example in which it really does.
4. If equal weights trade order in a lane, I'm told, and I get a small example of it.
5. Every lane ends with all the suitcases on the belt, from lightest to heaviest.
6. Each lane does what the method in its title does, in the version that README.md names. So
   insertion and merge sort never reorder equal weights.
7. A sentence in a picture never calls two suitcases the same thing, and I can find each by its tag
   and badge.
8. A refused run leaves my pictures as they were.

## Other rules
- A picture waits 3 beats before the start and 10 after the last finish. Unless `--once` is given,
  it then cuts back to the start, with the counters at zero.
- A move is one suitcase going from one spot to another, so a swap is two.
- A counter goes up as its step begins, so a swap adds 2 at once, and takes two beats.
- A suitcase that's already where a swap would put it doesn't move, and no move is counted.
- Lanes with the same total of comparisons and moves share a place.
- Lanes come in the order that their methods were named, and one that's named twice gets one lane.
- If several pairs trade order in a lane, the example is about the leftmost pair of neighbors that did.
- A lane is accused only for what it did to this luggage, and "kept in order" says nothing of any
  other. With no equal weights, the report says "none".
- A weight must be above 0. One with more than 3 decimals is refused, since rounding could make a tie.
- An argument with more than one colon is refused as a list, whatever else is wrong with it. If
  several suitcases are at fault, the first is reported.
- A name can't be blank, be made only of invisible characters or hold control characters, but names
  may repeat. The blank braille cell, U+2800, counts as invisible, and so do U+FFF9 to U+FFFC.
- A tag shows up to 11 letters, and its tooltip has the whole name. A wide letter, such as 山,
  counts as two.
- If different names would be cut to the same tag, each that's cut shows its first five letters, "…"
  and its last five instead. A suitcase has the same tag and badge in an example as in the race.
- The verdict and an example's opening sentence call two suitcases by their tags, and add both badge
  numbers if the tags read alike.
- Names or tags count as the same if they differ only in invisible characters, in the kind or number
  of spaces between words, or in how a letter was typed (é as one character or two, ﬁ or fi).
- A name is squeezed to the width of its tag if need be. One with accents, symbols or another
  alphabet is always drawn at an estimated width, so it may be a little stretched or squeezed.
- In a CSV file, blank rows and an `owner,weight` heading are skipped. A file with no suitcases is refused.
- Runs that save to the same folder at once take turns, so one may wait for the other.
- Each picture is replaced whole, and an interrupted run keeps the old ones that it hasn't yet replaced.
- A race of up to 24 suitcases fits itself to the window. A longer one keeps its size, and scrolls.
