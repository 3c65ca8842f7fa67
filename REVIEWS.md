# Reviews

## 2027-01-07, of 43e06ae

**No bug found.**

### For the owner to decide
1. **With `--luck`, selection and quick sort can still get merge sort's green.** This is the open
   question in NOTES.md. `Ana:5 Cy:5 Ben:9 Di:12 Ed:20 --luck -m selection -m quick -m merge` says
   "kept in order" in all three lanes. The ticket would call two of them lucky, but no example from this
   luggage reorders, so SPEC.md forbids that. It happens whenever the only shared weight is the
   lightest. Neither the report nor the picture warns of it, so a class may take both methods for stable.
2. **An interrupted run can leave the old race beside new examples,** as README.md says. A race of 900
   that was killed over one of `Ana:5 Cy:5 Di:1` left the old race.svg, with three examples of the new
   luggage. Nothing in the folder shows that. Running it again mended it.
3. **Names that only look alike get no badge numbers,** as README.md says. Latin `TOM:5` and Cyrillic
   `ТОМ:5` with `-m heap` give "ТОМ passed TOM".
4. **A second `--file` replaces the first, without a word.** `-f a.csv -f b.csv` races only b.csv. That's
   usual for an option, but `-m` adds when it's repeated.

### What was tried
- 3,000 random races of 1 to 40 suitcases, with ties, orders, seeds and lanes, against a separately
  written model. Counts, places, verdicts, examples (682 of them lucky) and saved files all agreed.
  So did growth.csv at six sizes, from 1 to 513.
- 40 races with and without `--luck`. The pictures differed only in their verdicts.
- Odd weights, names and beats, and CSV with a byte order mark, CRLF, bad quotes, repeated headings or
  UTF-16. Each was read rightly or refused, and every race.svg was well formed.
- A refused run over old pictures, dropping `--luck` on a second run, three runs at once into one
  folder, a linked folder, a link or a folder in place of an example, a full standard output, and the
  program's own output as its input. None of those lost or mixed files.
- In Chromium: the amber verdict, Hebrew and Arabic names, and the labels of 99 growth charts.
  `--make 1024 --order reversed` is saved in 5 s and opens in about 26 s. At eight moments its counters
  matched the clock and no suitcases overlapped, and it ended sorted. No other browser was tried.
- 20,000 suitcases by heap and quick sort with `--luck`, which took 4 s.

## 2027-01-07, of 4d33795

A second review, of what the first left out. It used the program that `stet release` makes.

**No bug found.**

### For the owner to decide
The four above still stand, and this one is new.

1. **A file with semicolons and decimal commas can be misread, without a warning.** Spreadsheets in much
   of Europe save CSV that way. The rows `Ana;12,5`, `Bo;7,5` and `Cy;9,25` mean 12.5, 7.5 and 9.25 kg,
   with no tie. With `-m heap` the command exits with 0, replaces the race, and says "Heap sort put
   #2 Bo;7 (5 kg) ahead of #1 Ana;12 (5 kg)". It isn't counted as a bug, since those are valid rows of
   `owner,weight`, and a name may hold a semicolon. But it's much like `Ana:12,Ben:7`, which is now
   refused. An `owner;weight` heading, or any weight that's a whole number, gets the file refused.

### What was tried
- Races of 1 to 30 suitcases playing in real time in Chromium, into a third lap or past the end of
  `--once`, and races of up to 300 paused at random moments, with beats from 1 ms to an hour. At 2,734
  moments, the counters, lights, comparison signs and moving suitcases agreed with `--steps`, and no
  suitcases overlapped. A race also plays inside an `<img>`. No other browser was at hand.
- 5,026 "passed" verdicts, in races and examples, with names that clash, repeat or resemble a cut tag or
  a badge. Each could mean only one pair of that weight, which was the pink one.
- 137,000 characters in names, including all of Unicode's first two planes. Each was refused or reached
  the tooltip unchanged, except the noncharacters U+FFFE and U+FFFF, which XML can't hold. Those two
  still gave a well-formed picture.
- CSV with bare CRs, tabs, extra columns, decimal commas in quotes, or two files joined. Each was read
  rightly or refused. So was luggage from a named pipe, a link, /dev/stdin or a closed standard input.
- `-o` with `.`, `..`, new nested folders, odd names or a file in the way, and a closed standard output.
  A file size limit and Ctrl-C, each in the middle of a save, left the old race whole. The next run
  removed the hidden file that Ctrl-C left.
- 30,000 suitcases with clashing or identical names by the faster methods, names of a million letters,
  and `--make 1024 --order reversed --steps`. Each took under 5 s.
- All five methods on 4,000 suitcases took 32 s and 7 GB of memory, and made a 2.6 GB picture. Chromium
  plays 100 suitcases at 59 frames a second, 1,024 at 10 and 2,000 at 5. Those last two were already
  3 s and 13 s into the race once they'd opened, so their first steps are missed.
