# Canning Load Planner

`canplan` groups jars of fruit into canner loads, by your tested process tables and your altitude.
It refuses any jar that the tables don't cover, and says why. It has no times of its own, so a plan
is only as good as the tables that you copy in. **The example's fruits and numbers are made up.**

    stet build -o tmp/canplan
    tmp/canplan example/jars.csv --table example/tables.csv --altitude 2500ft \
      --holds quart=7 --holds pint=9

That prints [example/plan.txt](example/plan.txt), which includes:

    Load 2: water-bath for 20 minutes
      2 x quart, moonberries, hot pack
      4 x pint, moonberries, hot pack

    Refused, and not in any load:
      2 x pint, moonberries, raw pack: the tables don't cover raw pack for this fruit

- `--altitude` needs its unit, `ft` or `m`, which needn't be the tables' unit.
- `--holds SIZE=COUNT` says how many jars of one size fill the canner. Sizes can share a load: with
  the counts above, a quart takes 1/7 of it and a pint 1/9. Check that a mixed load goes on your rack.
- `--table` can be repeated. Rows may overlap or repeat, but if they give different settings for a
  jar, it's refused. A larger jar's time, or a similar fruit's, is never used in place of a missing row.
- `--method` uses only one method's rows. You need it if the tables give several for a jar.
- `--canners FILE` plans the day across several canners, in place of `--holds` and `--method`.

It exits with 0 if every jar is in a load, 1 if some were refused, 2 for a mistake in the files or
options (with no plan), and 3 if the plan couldn't be written.

## Several canners
    tmp/canplan example/jars.csv --table example/tables.csv --altitude 2500ft \
      --canners example/canners.csv

That prints [example/canners_plan.txt](example/canners_plan.txt). Loads come canner by canner, and
each canner that has a load gets a line of totals:

    tall cooker: 5 jars in 1 load, 10 minutes of processing.
    big pot: 19 jars in 3 loads, 65 minutes of processing.

    Load 1, in tall cooker: dial-gauge at 7 psi for 10 minutes

A canner *suits* a jar if it holds that size, and a table row for its method covers the jar at your
altitude. Unless you pick one, jars go to the first canner that suits them. If that method's rows
disagree about them, they're refused, and don't move on to a later canner. If the tables cover a jar
but no canner suits it, the refusal says what canner it needs.

### Picking the canner yourself
Name it in the jars file's `canner` column, or leave the cell blank to let the planner choose:

    fruit,pack,size,count,canner
    peaches,hot,pint,10,
    peaches,hot,pint,9,big pot
    berries,raw,pint,4,big pot

Lines of one kind that end up in the same canner are added together, and share loads as usual. If
the canner that you name doesn't suit the jars, or its rows disagree about them, they're refused,
and never moved to another:

      3 x quart, peaches, hot pack: these jars need a water-bath canner that holds quart jars, and small pot isn't one

A name that isn't in the canners file is a mistake, and so is any name without `--canners`.

## The files
All are CSV in UTF-8, with a header row, and may have a `note` column, which never changes a
plan. Names of fruits, sizes and canners are your own, and have to match apart from case, spacing and
invisible characters, such as the soft hyphens in pasted text. A mark that sets the direction of
text, such as U+200F, is a mistake in a name.

**Check your spelling.** A misspelled or look-alike name, such as `peachs`, or `peaches` with a
Cyrillic `а`, counts as a different name. A table row with such a name isn't used for your jars, and
isn't compared with the rows that are, so you won't be told if it asks for a longer time.

**A row is one line.** A cell that holds a line feed or a carriage return is a mistake, even in a
note or a heading, since stray quotes could otherwise hide a row. A quoted cell may hold commas and
doubled quotes. Lines may end in LF or CRLF. A file needn't end with a line break, so one that was
cut short may be accepted. With `minutes` last, `20` cut to `2` is read as 2.

**Blank lines are passed over,** before the header or after it, but count in line numbers. A line of
nothing but spaces, no-break spaces and tabs is blank.

**A pasted band, method or pressure** means what it would if you'd typed it. In those cells, a
no-break space is read as a space and an en dash as a hyphen, and the invisible characters that names
ignore are ignored. Thousands separators are still mistakes.

**Jars** have the columns `fruit`, `pack`, `size` and `count`, and may have `canner`. The file may
list 1,000,000 jars in all, whether they'd be loaded or refused. More is a mistake, at the first line
that passes the limit.

**Canners** have the columns `canner`, `method`, `size` and `count`. Each line says how many jars of
one size fill a canner, as `--holds` does. Canners are preferred in the order of their first lines,
and two may have the same method. A second method for one canner, a size twice for one canner, or a
file with no canners is a mistake.

**A table** has a row for each fruit, pack, size, method and band of altitude:

| Column | Holds |
|-|-|
| `fruit`, `size` | a name |
| `pack` | `raw` or `hot` (`preheated` is the same as `hot`) |
| `method` | `water-bath`, `steam`, `dial-gauge` or `weighted-gauge` |
| `altitude` | `1001-3000 ft`, `up to 305 m` or `above 6000 ft`, with no thousands separators |
| `minutes` | the time, in whole minutes |
| `add_minutes` | optional: the minutes to add at this altitude, if your source gives them separately |
| `pressure` | for the two gauge methods only: the pressure at this altitude, as `11 psi` or `76 kPa` |

These slips are mistakes, even if no jar needs the row:
- **A plus sign under `minutes` or `pressure`,** as in `+5` or `+2 psi`, since that's an adjustment
  and not the whole setting. `+5` under `add_minutes` adds 5.
- **A note that's only the digits 0 to 9,** with or without a plus sign in front, whatever
  `add_minutes` holds, since it may be minutes in the wrong column. Other notes, such as `page 5`,
  are ignored. So are notes in the jars and canners files, and a row with nothing but a note.
- **A pressure in the wrong unit.** One under 30 must be in psi, and one of 30 or more must be in
  kPa. So `29.99 psi` and `30 kPa` are accepted, and `30 psi` and `29.99 kPa` are mistakes. The unit
  is never changed for you.

The last two rules catch only those slips. A note such as `add 5` is ignored, and a wrong number
isn't noticed.

## What's proved
The proofs start from what each cell is taken to mean, and end with the plan before it's put into
words. So reading a cell such as `1001-3000 ft`, and printing a load's time, pressure and jars, are
only tested. A *kind* of jar is one fruit, pack style and size.

**Reading a file,** whenever it's accepted:
- No error in its CSV was passed over.
- No cell or heading holds a line feed or a carriage return, so no line is part of another's cell.
- A line is only taken for blank if it has no data, and no other line is changed before it's read.
- No other CSV row is dropped, added or changed, except that a pasted band, method or pressure is
  made plain, spaces around cells are trimmed, and a row with nothing but a note is then passed over.
  No filled cell is in an unknown column.
- Each kind of jar has the total that its lines give, and no line's jars go missing.
- Each line's jars are for the canner that it names, or for none if that cell is blank. Every such
  name is one of your canners', so there's none without `--canners`.
- Each table line becomes one row, whose values come from its own cells. The row is for raw or hot
  pack, has a time, and has a pressure exactly if its method needs one.
- No table row has a plus sign under `minutes` or `pressure`, or a note that's only digits, with or
  without a plus sign in front. Every pressure is under 30 and in psi, or 30 or more and in kPa.
- There's at least one canner. Each has one method, and just the sizes and counts that its lines
  give, with no size twice. They're in the order of their first lines.
- The names of your jars and canners hold no line break, escape code or other control character.

**The limit:** no more than 1,000,000 jars are ever planned, loaded and refused together. A jars file
that has no other mistake is accepted exactly if it lists that many or fewer.

**Planning,** for any jars, tables, altitude and canners:
- A jar in a load is covered by a table row, and every row that covers it gives exactly that load's
  method, pressure and adjusted time. With `--method` or `--canners`, only the rows for that method,
  or for that canner's, count.
- With `--holds`, a jar is refused only if no row covers it, two that do disagree, or the canner
  doesn't hold its size.
- With `--canners`, each canner gets exactly as many jars of each kind as these rules send there:
  - A jar whose line names a canner goes in that one, and never in another.
  - Any other jar goes in the first canner that suits it, whatever the other lines name.
  - A jar is refused instead if the named canner doesn't suit it, if no canner does, or if the rows
    for its canner's method disagree about it.
- A refusal's reason is true. If it says that the tables lack something, that's the first thing they
  lack, of fruit, pack, size, method (with `--method`) and altitude. If it asks for another canner,
  it lists just the methods that cover the jar. When one kind is refused for several reasons, each is
  true of some of its jars, but how many jars each gets is only tested.
- Every load is in one of your canners, and has that canner's method. No load is empty, a load's jars
  add up to no more than its whole canner, and it never has more of one size than that canner holds.
- Loads come canner by canner, in your order.
- For each kind of jar, the loads and the refusals add up to the number that you have.

**The command:**
- A plan is only made once the jars file, every `--table` and any canners file have been read, and
  parsed whole.
- The plan is made from the jars that were read, every row that was read from the tables, and just
  the sizes and counts in `--holds`, or the canners that were read.
- If a file can't be read, or a mistake is found in it or in `--holds`, no plan is printed and the
  exit code is 2.
- If a plan is made, it's written once, and the exit code is 0, 1 or 3 as above.

## What's only tested
The proofs stop at these:
- What a cell's text means: which names count as the same, how a method, an altitude, a band or a
  pressure is spelled, and how a pasted one is made plain.
- That good files and options always give a plan, and that every blank line is passed over.
- Catching mistakes other than those above, and every message and line number.
- Whether a refusal blames the tables or `--holds`, when both lack something.
- Parsing the options, which of them go together, and which `--altitude` or `--method` counts.
- Turning the plan into text, each canner's totals, the order of one canner's loads and of the
  refusals, and keeping escape codes in a file's name out of the plan.
- That each canner's loads are what `--holds` and `--method` would give for its jars, and that lines
  which end up together are printed as one.
- Filling the loads well: jars of one size and setting take the fewest loads possible, while mixed
  sizes go largest first and may not.

Three tests compare the whole command, from generated files to the printed plan, with plain models of
one canner, of several and of picked ones. A script checks each kind of plan for a million jars.
Overflow and indexes are checked at run time. It isn't proved that a run finishes: the files and the
plan are held in memory. Each kind of jar is compared with every table row, which takes seconds for
10,000 kinds and 30,000 rows, and that's done again for each canner that its lines name.
