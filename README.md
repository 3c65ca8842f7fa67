# Sorting the Suitcases

A command that races insertion, selection, merge, heap and quick sort on tagged luggage. It saves the
race as an animated SVG, with a lane and counters for each method. If a method reorders equal weights,
it also saves the two or three of your suitcases that are enough to show it.

## Running it

    stet release -o out/suitcases
    out/suitcases Ana:12 Ben:20 Cy:12 Di:7 -m insertion -m selection

prints

    Place  Method          Comparisons  Moves  Equal weights
    2nd    Insertion sort            6      8  kept in order
    1st    Selection sort            6      6  reordered

    Selection sort put #3 Cy (12 kg) ahead of #1 Ana (12 kg). It does so with just these 3:
      before  #1 Ana (12 kg), #3 Cy (12 kg), #4 Di (7 kg)
      after   #4 Di (7 kg), #3 Cy (12 kg), #1 Ana (12 kg)

    Saved race/race.svg
    Saved race/selection-example.svg

Open the pictures in a web browser. For all five methods on ten suitcases, played slowly and just once:

    out/suitcases --file examples/flight.csv --beat 1s --once

| Option | |
|-|-|
| `OWNER:WEIGHT...` | The suitcases, in their starting order. Weights are in kg, with up to 3 decimals. |
| `-f`, `--file CSV` | Read rows of `owner,weight` instead, or `-` for standard input. |
| `-m`, `--method NAME` | `insertion`, `selection`, `merge`, `heap` or `quick`. Repeat it for more lanes. The default is all five. |
| `-o`, `--out FOLDER` | Where the pictures go. The default is `race`. Each run replaces `race.svg`, and replaces or removes each `METHOD-example.svg`. |
| `--beat TIME` | How long each comparison or move takes. The default is `600ms`. |
| `--once` | Stop at the finish instead of playing again. |
| `--steps` | Also print every comparison and move. |

It exits with 2 for bad options or luggage, and with 3 if it can't save or print.

Six to sixteen suitcases suit a projector. There's no limit, but the picture grows with the work:
100 suitcases make 2 MB, and 1,000 make 170 MB.

## Reading the race

Two suitcases light up yellow while they're compared. A pale band covers the part of the belt that's
being sorted. Purple badges number equal weights in the order that they arrived, and at the finish,
a pair that traded order lights up pink. A swap counts as two moves, and the least work wins.

| Method | The version that races | Holding area |
|-|-|-|
| Insertion | Lifts a suitcase only if it's lighter than the one before it, and slides heavier ones along | One bay |
| Selection | Swaps the first of the lightest that are left to the front | None |
| Merge | Top down. Both halves go to the holding area, and a tie goes to the left one | A bay for each suitcase |
| Heap | Builds a max-heap from the bottom up, and sifts down by swaps | None |
| Quick | Lomuto's partition around the last suitcase, with ties going to its left | None |

## What's proved and what's tested

**Proved,** for any luggage:
- In a lane's recording, every suitcase has a spot of its own after each step, and each step finds
  its suitcases where the earlier ones left them.
- A route touches no spot but its own two ends, and the two routes of a swap never share a cell
  during the same leg.
- After each step, a lane's counts equal the comparisons and moves recorded so far.
- A lane is accused if, and only if, two equal weights traded order in it. Its example is a run of the
  same method on some of the same suitcases, in their original order, in which that pair trades too.

**Checked on every run:** each lane ends with all its suitcases on the belt, from lightest to heaviest.

**Only tested:**
- That the pictures and the report show the recording faithfully. test/watch.py plays the saved SVGs,
  and checks that no suitcase overlaps another or leaves its lane, that each counter goes up just
  as an operation is seen, and that each accusation and example is true of what's on the screen.
- That each method is the textbook's, with the same comparison count and final order, so that
  insertion and merge sort never reorder equal weights.
- That an example needs at most three suitcases.
- Reading the luggage and the options.
