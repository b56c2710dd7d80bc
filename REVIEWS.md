# Reviews

The owner has since decided the points below. Items 2, 9 and 12, and the blank lines of item 8, have
been fixed. The rest stay as they are.

## 2027-01-06, at 5eac3df: no bug found
What I tried, on the built program:
- 4,000 generated days with `--canners`, with picked and blank canners, overlapping rows and band
  edges in feet and meters. Every printed plan and exit code matched a model written for this review.
- 8,000 damaged jars, table and canners files. None gave a panic, an escape code, or a plan along
  with exit code 2.
- About 170 cases by hand: odd numbers, pressures, bands and names; repeated, missing and unnamed
  columns; ditto marks, byte-order marks and other encodings; the same content twice; swapped files;
  links and pipes; a plan as input; a full disk; and clashing options.
- Size: a million loads, or a million lines, take about a second. 10,000 kinds on three lines each,
  with 30,000 table rows, take 10 seconds.

### For the owner to decide
None of these breaks a rule. The first four can give too short a time, with exit code 0.
1. **A table that's cut off in its last cell is accepted.** With `minutes` as the last column, a row
   that ends `0-3000 ft,2`, where it should end `0-3000 ft,20`, gives "water-bath for 2 minutes". A
   last `add_minutes` that's cut off counts as 0. Should a table have to end with a line break? That
   would catch these, but would turn away some good files too.
2. **Added minutes that are typed under `note` are ignored.** With the example's columns,
   `peaches,hot,pint,water-bath,0-3000 ft,20,,,5` gives 20 minutes, and not 25. Should a note that's
   only a number be a mistake?
3. **A misspelled row isn't compared with the others,** as README.md warns. With 20 minutes for
   `peaches` and 40 for `peachs`, the plan says 20.
4. **The last `--altitude` counts,** as NOTES.md says. On the example, `--altitude 2500ft --altitude
   1ft` gives 15 minutes, and not 20. Only the plan's second line shows it. Should two different
   altitudes be a mistake?
5. **`--holds` without `--method` can plan several methods for one canner.** The example's plan has
   water-bath loads and a dial-gauge load, all by the same counts, though they may need different pots.
6. **Mixed sizes fit by counts and not by shapes,** as README.md warns. A canner for 7 quarts or 9
   pints is given 6 quarts and a pint, whatever its rack.
7. **A slip in the canners file changes the kitchen without a word.** With `pints` for `pint`, the
   jars go to a later canner. With `big pott` on one line, the plan has an extra canner.
8. **Two things that can't be seen stop the run** (exit code 2), though README.md says that blank
   lines and invisible characters are passed over: a line with nothing but spaces or a tab, and a
   right-to-left mark (U+200F) in a name.

## 2027-01-06, at dbd0940: no bug found
A second review, of what the first left out. What I tried, on the built program:
- 3,000 generated days with `--holds`, with and without `--method`, from two table files, some below
  sea level. Each load's settings and fit, the refused jars, the totals and the exit code were right.
- 400 generated days with picked canners. Each canner's loads were what `--holds` gives for the lines
  that go there when they're planned one at a time.
- Every mix of 1 to 25 quarts with 1 to 25 pints, in four canners. Each took the fewest loads possible.
- Every pressure from 0.01 to 200 kPa was printed as it was meant. 15,106 letters matched their other
  cases and their decomposed forms, except the Turkish `ı`, as NOTES.md says.
- About 100 cases by hand: fractions and other scripts in names, odd line separators, spreadsheet
  leftovers, line numbers after blank lines, and file names with escape codes, links or invalid UTF-8.
- A table that was replaced or rewritten during 600 runs gave the old plan, the new one, or exit
  code 2. An input or output pipe that stalled for 70 seconds lost nothing.
- Other large shapes: a million kinds with 500 rows, 500,000 repeated rows, 200,000 canners, 40 sizes,
  16,384 columns and a 40 MB note. None took more than 4 seconds.

### For the owner to decide
None of these breaks a rule. The numbers go on from the first review's, which are still open.
9. **A pressure with the wrong unit is accepted.** `11 kPa`, typed for `11 psi`, gives "dial-gauge at
   11 kPa" with exit code 0, which is a seventh of the pressure. Should one so low be a mistake?
10. **A table with a header and no rows is accepted.** As a second `--table`, it gives no warning, so
    rows that were lost from it aren't compared with the first's. A canners file like that is a mistake.
11. **Items 1 and 2 apply to the jars file too.** A last count of `24` that's cut to `2` plans 2 jars.
    A last line that's cut just before its canner's name, or a name typed under `note`, sends the jars
    to the first canner that suits them. Each exits with 0.
12. **Pasted text is forgiven in names, but not in a band or a method.** `0–3000 ft` with an en dash,
    `0-3000 ft` with a no-break space, and `water-bath` with a soft hyphen each stop the run. That's
    safe, but the message quotes a cell that looks right.
