# Notes

## Rules that must always hold
1. No jar gets a guessed setting. Its method, time and pressure come from a table row for its fruit,
   pack style and size, at my altitude.
2. A jar is only ever loaded in its own canner. With `--holds`, there's just one. With `--canners`,
   it's the one that the jar's line names, or else the first that suits it, whatever the other lines
   name. A canner suits a jar if it holds that size, and a table row for its method covers the jar at
   my altitude. (With `--holds`, the rows for `--method` count, or all rows if that isn't given.) A
   jar is refused if it has no canner, if its canner doesn't suit it, or if the rows for its canner
   disagree about it. No other jar is refused, and each refusal has a reason that's true.
3. Jars share a load only when their adjusted settings match exactly.
4. Every load is in one of my canners, uses that canner's method, and fits by that canner's own
   counts. None is empty.
5. Every jar ends up in exactly one load or among the refusals.
6. A mistake in my files or options stops the run, and never turns into a plan. That includes the
   three slips in a table that README.md lists: a plus sign under `minutes` or `pressure`, a note
   that's only a number, and a pressure in the wrong unit.
7. No line break or escape code from my files or options gets into the plan.
8. If I get a plan, each line of my files was read by itself, and never as part of another line's
   cell. No line with data is passed over, and blank lines change nothing but line numbers.
9. I never get a plan for more than 1,000,000 jars, loaded and refused together, and a file with
   that many or fewer is never turned away for its total.
10. A band, method or pressure that's pasted into a file, with no-break spaces, en dashes or the
    invisible characters that names ignore, means exactly what it would if I'd typed it plainly.

## Other rules
**Tables**
- A band includes both its ends, but `above 6000 ft` leaves out 6000 ft. `0-1000 ft` doesn't cover
  places below sea level, and `up to 1000 ft` does.
- Altitudes aren't rounded. 305 m is 1000.66 ft, which is in neither `0-1000 ft` nor `1001-3000 ft`.
- Pressures aren't converted, so one in psi never matches one in kPa. They have up to two decimals.
- An unknown pack style refuses those jars. In a table, it's a mistake.
- A table may have a header and no rows.

**Reading files and options**
- A blank required cell, an unknown column or a bad row stops the run, even if no jar needs that row.
- A narrow no-break space (U+202F) counts as a no-break space. A line with any other kind of space,
  an invisible character, or quotes around its spaces isn't blank.
- A cell with a line break is reported at the line on which its quote opens, even if it spoils the
  CSV further on. A quote that never closes, and a lone carriage return outside quotes, have their
  own messages.
- In a name, a no-break space is spacing. A tab or another control character inside one is a
  mistake.
- A `canner` cell with nothing but invisible characters isn't blank. It's a mistake. A band, method or
  pressure like that is blank, and a message about a pasted one quotes it as if it were typed plainly.
- A canner whose counts are too large to combine exactly is a mistake, in `--holds` or at the line
  that makes them so. A canners file with no canners is reported at line 1.
- If `--altitude` or `--method` is given twice, the last counts, and the plan shows what it used,
  unless there are no jars. The earlier one still has to be valid. A size that's given twice in
  `--holds` is a mistake.

**The plan**
- Lines for the same kind of jar are added together if they're refused for the same reason. Lines
  that are added together, whether loaded or refused, take the place of the first of them.
- Names are printed as they're compared: in lower case, with `ß` as `ss`, and without invisible
  characters. `I` always pairs with `i`, even in Turkish.
- A canner's loads with the same settings come together, in the order in which the lines that went
  to it first need them. Refusals are in the jars file's order, whichever canner they were meant for.
- A jar that no canner suits, or whose named canner doesn't, gets the first of these reasons that's
  true: the tables lack its fruit, pack or size; no row of any method covers it at my altitude; it
  needs another canner. The last lists every method that has a covering row, even one whose rows
  disagree.
- If there are jars and all are refused, a plan with `--canners` says that the tables were searched
  for "your canners".
