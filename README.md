# Sorting the Suitcases

This command helps a computing teacher show how sorting methods differ. You give it suitcases, each with
an owner and a weight, and it races insertion, selection, merge, heap and quick sort on them. It saves the
race as an animated SVG, in which each method has a lane and counts its comparisons and moves.

If a method reorders equal weights, the command also saves the two or three of your suitcases that are
enough to show it. It can say when equal weights were kept in order only by luck, and it can chart how the
work grows with the luggage.

## Running a race

Build the command, and give it some suitcases:

    stet release -o out/suitcases
    out/suitcases Ana:12 Ben:20 Cy:12 Di:7 -m insertion -m selection

The race prints this report:

    Place  Method          Comparisons  Moves  Equal weights
    2nd    Insertion sort            6      8  kept in order
    1st    Selection sort            6      6  reordered

    Selection sort put #3 Cy (12 kg) ahead of #1 Ana (12 kg). It does so with just these 3:
      before  #1 Ana (12 kg), #3 Cy (12 kg), #4 Di (7 kg)
      after   #4 Di (7 kg), #3 Cy (12 kg), #1 Ana (12 kg)

    Saved race/race.svg
    Saved race/selection-example.svg

Open the pictures in a web browser. This races all five methods on ten suitcases, slowly and just once:

    out/suitcases --file examples/flight.csv --beat 1s --once

| Option | What it does |
|-|-|
| `OWNER:WEIGHT...` | Give the suitcases, one per argument, in their starting order. An argument with a second colon is refused. Weights are in kg, with up to 3 decimals. |
| `-f`, `--file CSV` | Read rows of `owner,weight` instead, or `-` for standard input. A name there may hold colons, but not semicolons. See below. |
| `--make N` | Race N suitcases instead, from "Bag 1" of 1 kg to "Bag N" of N kg. N is from 1 to 1024. They're shuffled, unless `--order` says otherwise. |
| `--growth N` | Count the work for up to N suitcases, and draw no race. See below. |
| `--order ORDER` | Rearrange the luggage before the race: `shuffled`, `sorted` (lightest first) or `reversed` (heaviest first). The last two keep equal weights in the order given. Badges, # numbers, verdicts and examples go by the new order. |
| `--seed S` | Pick the shuffle, so that a lesson can be repeated. S is from 1 to 2147483646, and the default is 1. |
| `-m`, `--method NAME` | Race `insertion`, `selection`, `merge`, `heap` or `quick` sort. Repeat it for more lanes. The default is all five. |
| `-o`, `--out FOLDER` | Save the pictures in this folder. The default is `race`. Each race replaces `race.svg`, and replaces or removes each `METHOD-example.svg`. |
| `--beat TIME` | Set how long each comparison or move takes. The default is `600ms`. |
| `--once` | Stop at the finish instead of playing again. |
| `--steps` | Also print every comparison and move. |
| `--luck` | Say when equal weights were kept in order only by luck. See below. |

An option with a value is refused if it's given twice, even with the same value. Only `-m` and the
options without a value may be repeated.

A file needs a comma between owner and weight, and decimal points. A row with a semicolon in its first
cell is refused, even in quotes, since `Ana;12,5` could mean 12.5 kg or 5 kg. A name in an argument may
hold semicolons. No other separator is noticed, so `Ana|12,5` is read as "Ana|12" of 5 kg. If the file
has a heading, it must read `owner,weight`.

The command exits with 2 for bad options or luggage, and leaves the folder alone. It exits with 3 if it can't
save or print.

Each picture is replaced whole. A run that's interrupted, as by Ctrl-C or a full disk, keeps the old
pictures that it hasn't yet replaced. The folder may then hold pictures of two runs, and running the
command again mends it.

Six to sixteen suitcases suit a projector. Your own luggage has no limit, but the picture grows with the
work: 100 suitcases make 2 MB, 1,000 make 170 MB, and `--make 1024 --order reversed` makes 340 MB.

## Reading the race

Two suitcases light up yellow while they're compared. A pale band covers the part of the belt that's
being sorted. Purple badges number equal weights in the order that they arrived, and at the finish,
a pair that traded order lights up pink. A swap counts as two moves, and the least work wins.

Under "Equal weights", the report says "reordered" or "kept in order", or "none" if no two suitcases weigh
the same. That is only about this luggage, so a method that kept the order here may not keep it elsewhere.

A long name is cut short on its tag, and its tooltip has all of it. Names that would be cut to the
same tag show both ends instead, as in "Passe…er 11 passed Passe…er 10", or are shown whole if they
have ten letters or fewer. A letter with many accents stacked on it may spill above or below its tag.

If either of a pair's tags still reads like that of another suitcase of their weight, the sentences
about the pair give both badge numbers, as in "Bo (3) passed Ana (1)". Different letters that only look
the same count as different, so Latin "TOM" can pass Cyrillic "ТОМ", and "Al" can pass "AI", with no
badge numbers.

| Method | The version that races | Holding area |
|-|-|-|
| Insertion | Lifts a suitcase only if it's lighter than the one before it, and slides heavier ones along | One bay |
| Selection | Swaps the first of the lightest that are left to the front | None |
| Merge | Top down. Both halves go to the holding area, and a tie goes to the left one | A bay for each suitcase |
| Heap | Builds a max-heap from the bottom up, and sifts down by swaps | None |
| Quick | Lomuto's partition around the last suitcase, with ties going to its left | None |

## Kept by luck

Selection, heap and quick sort often happen to keep equal weights in order. With `--luck`, such a lane
says "Equal weights kept by luck" in amber, and gets an example too. The race itself is the same.

    out/suitcases Di:7 Ana:12 Ben:20 Cy:12 --luck -m insertion -m selection

That prints:

    Place  Method          Comparisons  Moves  Equal weights
    1st    Insertion sort            4      3  kept in order
    2nd    Selection sort            6      2  kept by luck

    Selection sort was lucky. It puts #4 Cy (12 kg) ahead of #2 Ana (12 kg), given these 3:
      before  #2 Ana (12 kg), #4 Cy (12 kg), #1 Di (7 kg)
      after   #1 Di (7 kg), #4 Cy (12 kg), #2 Ana (12 kg)

    Saved race/race.svg
    Saved race/selection-example.svg

The example is the first two to arrive of the heaviest weight that's shared and then, except for heap
sort, the lightest of the others, or the first to arrive of those.

**Give a suitcase that's lighter than the tie.** With none, as in `Ben:9 Ana:5 Cy:5`, selection and quick
sort keep the order however your suitcases are arranged. No example could show them up, so with `--luck`
their lanes say "Equal weights not tested" in gray, and nothing there lights up pink. The scoreboard
says "not tested", and in place of an example the report has

    Selection sort was not tested: no suitcase is lighter than the tie at 5 kg.

Heap sort needs only the pair.

## How the work grows

    out/suitcases --growth 32 --order reversed -m selection -m merge -m quick

That prints:

    Work is comparisons plus moves.
    Order     Suitcases  Selection  Merge  Quick  Least work
    reversed          4         10     20     10  selection, quick
    reversed          8         36     60     36  selection, quick
    reversed         16        136    160    136  selection, quick
    reversed         32        528    400    528  merge

    Saved race/growth.svg
    Saved race/growth.csv

The sizes are those of 4, 8, 16… that are below N, and then N, which is from 1 to 1024. Each row is what
`--make` would count with that size, order and seed. Without `--order`, it covers all three orders. It
can't be given with suitcases, `--file`, `--make`, `--steps`, `--luck`, `--beat` or `--once`.

growth.svg is a still chart that fits itself to the window, with a panel for each order and a line for
each method. The panels share one scale, which is linear and starts at zero. Labels never overlap or get
cut off. Lines that run together are striped in their colors, and dots that meet are sliced.

growth.csv has a line of `order,suitcases,method,comparisons,moves` for each method of each row. Both
files go in the `-o` folder, and are saved as pictures are. `--growth` leaves a race's files alone, and a
race leaves these.

## What's proved and what's tested

The methods make a *recording* of their steps. That's set out as a *timeline*, which says which cell
of a grid each suitcase is in, and when. The timeline is then written as SVG.

What's proved holds for any luggage that fits in memory. But the proofs stop at the timeline, the verdicts,
the badge numbers and the growth counts, so all that's on the screen, in the report or in growth.csv is only
tested. So is handing your luggage and options to the proved code.

The first three headings below are the promises of the brief, SPEC.md.

### Every suitcase is visible exactly once in each lane

**Proved**
- In the recording, every suitcase has a spot of its own after each step, each step finds its
  suitcases where the earlier ones left them, and a swap's two suitcases take each other's spots.
- In the timeline, each suitcase has one journey. It never jumps, never leaves its lane's floor, and
  never shares any part of a cell with another. It moves only during a recorded step that moves it,
  and by the end of that step it stands where the recording has it.

**Only tested**
- In the saved pictures, no suitcase overlaps another or leaves its lane. test/watch.py plays their markup.
- Each suitcase is solid, uncovered, inside its cell and legible. test/look.py looks at Chromium's pixels,
  at sampled moments of five pictures.

### The counters match the operations shown

**Proved**
- At every moment of the timeline, the counters equal the recorded comparisons and moves whose steps
  have begun. Each recorded comparison has one light, on its two suitcases and within its own beat.
- A comparison is of two different suitcases, is recorded, and says truly whether one is heavier.

**Only tested**
- A method never looks at a weight without a comparison.
- A suitcase sets off just as its step begins, and each counter goes up just as an operation is seen to
  start. The counts and places in the report and the picture are true of what's played (test/watch.py).
- Chromium draws the counters and lights as the markup has them (test/look.py).

### A method is accused only with an example in which it really reorders

**Proved**
- A lane is called "reordered" if, and only if, two equal weights traded order in it. Its example is a
  run of the same method on some of the same suitcases, in their original order, in which that pair
  trades too.
- Insertion and merge sort keep equal weights in order, so they're never called "reordered" or lucky.
- A lane's verdict is "none" only if no two suitcases weigh the same.

**Checked on every run**
- A reordered lane's example is found. The command would crash rather than accuse a method without one.

**Only tested**
- The verdicts and examples in the report and the pictures are true of what's played (test/watch.py).
- An example needs at most three suitcases, and is saved before the race that accuses its method or calls
  it lucky.

### Each method sorts as the textbook does

**Proved**
- Each method finishes, with all the suitcases on the belt from lightest to heaviest. It never
  reaches for an empty spot, or puts a suitcase on one that's taken.

**Only tested**
- Each method has the textbook's counts of comparisons and moves, and its final order.

### `--luck` is fair to each method

**Proved**
- A lane is called lucky only if it kept equal weights in order. Its example is a run of the same
  method on the suitcases that "Kept by luck" describes.
- With `--luck`, only insertion and merge sort get the verdict "kept in order". Without it, no lane is
  called lucky or "not tested".
- A lane is "not tested" only if it's selection or quick sort's, the only shared weight is the lightest,
  and no arrangement of your suitcases would make its method reorder equal weights.
- Looking for luck changes no step of any lane's recording.

**Checked on every run**
- The pair in a lucky example really trades order. The command would crash rather than call a method lucky
  without that, or let it off as "not tested".

**Only tested**
- `--luck` changes no place, and no movement in the picture.
- Only a lucky verdict is amber, and only an untested one is gray (test/look.py).

### A class can read the picture, and tell the suitcases apart

**Proved**
- Suitcases of the same weight each get a badge number, and one that arrived later gets a higher one.

**Only tested**
- Names get the right tags, and a sentence never calls two suitcases the same thing. src/picture.tests
  reads both back from the pictures, for names that are easily mixed up.
- A picture fits the window or scrolls, as it should, and names in many alphabets are no wider than their
  tags. test/fit.py measures those in Chromium, with the fonts that are installed.
- A name that can't be seen is refused. test/blank.py asks Chromium which characters draw nothing.

### The race is of the luggage that you gave

**Proved**
- Rearranging never loses, repeats or alters a suitcase. Sorted is lightest first and reversed is
  heaviest first, and both keep equal weights in the order given.

**Only tested**
- The luggage and the options are read rightly, and the bad ones are refused.
- A spreadsheet is read as it was meant or refused, whether it's saved with commas, semicolons or tabs,
  and with decimal points or commas.
- A seed picks the shuffle that NOTES.md gives.
- Rearranged or made luggage gives the same report and pictures as typing it in that order.

### The growth counts are those of real races

**Proved**
- Each growth count is of the steps that its method records on the bags that were made for that row.

**Only tested**
- A row for N gets N bags, and the same ones as `--make N`.
- The table, file and chart have the right rows, and agree with each other and with real races, on linear
  axes that start at zero. test/growth.py reads them back, for up to 1024 suitcases.
- The chart fits the window, no label overlaps another or is cut off, and every line shows its color.
  test/chart.py looks at those in Chromium.

### A refused run leaves your files alone, and no file is half saved

**Proved**
- A run that refuses its luggage or options, with exit code 2, writes and removes no file.

**Only tested**
- Two runs into one folder don't mix their pictures or growth files, and a race and `--growth` leave each
  other's files alone.
- An interrupted run leaves each file old or new, and running it again mends the folder.

### Running the checks

`stet prove --thorough` runs the proofs, and `stet test --thorough --scripts` runs the tests. The scripts
named above need python3. Those that use Chromium are skipped if it's missing, and no other browser is tested.
