# Reviews

## 2027-01-07, of 43e06ae

**No bug found.**

### For the owner to decide
1. **With `--luck`, selection and quick sort can still get merge sort's green.** This is the open
   question in NOTES.md. `Ana:5 Cy:5 Ben:9 Di:12 Ed:20 --luck -m selection -m quick -m merge` says
   "kept in order" in all three lanes. The ticket would call two of them lucky, but no example from this
   luggage reorders, so SPEC.md forbids that. It happens whenever the only shared weight is the
   lightest. Neither the report nor the picture warns of it, so a class may take both methods for stable.
2. **An interrupted run can leave the old race beside new examples,** as README.md says. A race of 900
   that was killed over one of `Ana:5 Cy:5 Di:1` left the old race.svg, with three examples of the new
   luggage. Nothing in the folder shows that. Running it again mended it.
3. **Names that only look alike get no badge numbers,** as README.md says. Latin `TOM:5` and Cyrillic
   `ТОМ:5` with `-m heap` give "ТОМ passed TOM".
4. **A second `--file` replaces the first, without a word.** `-f a.csv -f b.csv` races only b.csv. That's
   usual for an option, but `-m` adds when it's repeated.

### What was tried
- 3,000 random races of 1 to 40 suitcases, with ties, orders, seeds and lanes, against a separately
  written model. Counts, places, verdicts, examples (682 of them lucky) and saved files all agreed.
  So did growth.csv at six sizes, from 1 to 513.
- 40 races with and without `--luck`. The pictures differed only in their verdicts.
- Odd weights, names and beats, and CSV with a byte order mark, CRLF, bad quotes, repeated headings or
  UTF-16. Each was read rightly or refused, and every race.svg was well formed.
- A refused run over old pictures, dropping `--luck` on a second run, three runs at once into one
  folder, a linked folder, a link or a folder in place of an example, a full standard output, and the
  program's own output as its input. None of those lost or mixed files.
- In Chromium: the amber verdict, Hebrew and Arabic names, and the labels of 99 growth charts.
  `--make 1024 --order reversed` is saved in 5 s and opens in about 26 s. At eight moments its counters
  matched the clock and no suitcases overlapped, and it ended sorted. No other browser was tried.
- 20,000 suitcases by heap and quick sort with `--luck`, which took 4 s.
