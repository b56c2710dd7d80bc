# Canning Load Planner

`canplan` plans a day of canning fruit. You give it your jars, your altitude, what your canner holds,
and tested process tables from a source that you trust. It groups the jars into *loads*, the batches
that are heated together in one pot, and gives each load's method, time and any pressure. Jars share
a load only if those settings match exactly.

A table gives the settings by fruit, jar size, altitude and *pack style*, which is whether the fruit
goes into the jar raw or hot. If the tables don't cover a jar, `canplan` refuses it and says why,
because a guessed time could leave food unsafe. It has no times of its own, so a plan is only as good
as the tables that you copy in.

## Planning a day
**The example's fruits and numbers are made up, as are all the others on this page. Don't can by them.**

List your jars in a CSV file. [example/jars.csv](example/jars.csv) has these:

    fruit,pack,size,count
    moonberries,hot,quart,9
    moonberries,hot,pint,4
    moonberries,raw,pint,2
    star plums,raw,pint,6
    star plums,hot,quart,5
    cloud pears,hot,pint,1

Copy your source's processes into another. Here are four rows of
[example/tables.csv](example/tables.csv). The second says that from 1001 to 6000 ft, pints of
hot-packed moonberries take 15 minutes in a water bath, and 5 more for the altitude.

    fruit,pack,size,method,altitude,minutes,add_minutes,pressure,note
    moonberries,hot,pint,water-bath,0-1000 ft,15,,,
    moonberries,hot,pint,water-bath,1001-6000 ft,15,5,,
    star plums,raw,pint,water-bath,1001-3000 ft,25,,,
    star plums,hot,quart,dial-gauge,2001-4000 ft,10,,7 psi,

Then build the program and run it. This canner holds 7 quarts or 9 pints:

    stet build -o tmp/canplan
    tmp/canplan example/jars.csv --table example/tables.csv --altitude 2500ft \
      --holds quart=7 --holds pint=9

It prints this plan:

    24 jars in 4 loads, 3 refused.
    Times and pressures are already adjusted for 2500 ft.

    Load 1: water-bath for 20 minutes
      7 x quart, moonberries, hot pack

    Load 2: water-bath for 20 minutes
      2 x quart, moonberries, hot pack
      4 x pint, moonberries, hot pack

    Load 3: water-bath for 25 minutes
      6 x pint, star plums, raw pack

    Load 4: dial-gauge at 7 psi for 10 minutes
      5 x quart, star plums, hot pack

    Refused, and not in any load:
      2 x pint, moonberries, raw pack: the tables don't cover raw pack for this fruit
      1 x pint, cloud pears, hot pack: the tables don't cover this fruit

It exits with 0 if every jar is in a load, 1 if some were refused, 2 for a mistake in the files or
options (with no plan), and 3 if the plan couldn't be written.

### The options
- `--altitude` needs its unit, `ft` or `m`, which needn't be the tables' unit.
- `--holds SIZE=COUNT` says how many jars of one size fill the canner. Sizes can share a load: with
  the counts above, a quart takes 1/7 of it and a pint 1/9. Check that a mixed load goes on your rack.
- `--table` can be repeated, and the rows of all the tables count together.
- `--method` uses only one method's rows. You need it if the tables give several for a jar.
- `--canners FILE` plans the day across several canners, in place of `--holds` and `--method`.

### What goes in a table
A table has a row for each fruit, pack, size, method and band of altitude.

| Column | Holds |
|-|-|
| `fruit`, `size` | a name |
| `pack` | `raw` or `hot` (`preheated` is the same as `hot`) |
| `method` | `water-bath`, `steam`, `dial-gauge` or `weighted-gauge` |
| `altitude` | `1001-3000 ft`, `up to 305 m` or `above 6000 ft`, with no thousands separators |
| `minutes` | the time, in whole minutes |
| `add_minutes` | optional: the minutes to add at this altitude, if your source gives them separately |
| `pressure` | for the two gauge methods only: the pressure at this altitude, as `11 psi` or `76 kPa` |

Rows may overlap or repeat, but if they give different settings for a jar, it's refused, since taking
the longer time would be a guess. A larger jar's time, or a similar fruit's, is never used in place
of a missing row.

**Check your spelling.** A misspelled or look-alike name, such as `peachs`, or `peaches` with a
Cyrillic `а`, counts as a different name. A table row with such a name isn't used for your jars, and
isn't compared with the rows that are, so you won't be told if it asks for a longer time.

These slips are mistakes, even if no jar needs the row:
- **A plus sign under `minutes` or `pressure`,** as in `+5` or `+2 psi`, since that's an adjustment
  and not the whole setting. `+5` under `add_minutes` adds 5.
- **A note that's only the digits 0 to 9,** with or without a plus sign in front, whatever
  `add_minutes` holds, since it may be minutes in the wrong column. Other notes, such as `page 5`,
  are ignored. So are notes in the jars and canners files, and a row with nothing but a note.
- **A pressure in the wrong unit.** One under 30 must be in psi, and one of 30 or more must be in
  kPa. So `29.99 psi` and `30 kPa` are accepted, and `30 psi` and `29.99 kPa` are mistakes. The unit
  is never changed for you.

The last two rules catch only those slips. A note such as `add 5` is ignored, and a wrong number
isn't noticed.

## Several canners
List your canners in a file, such as [example/canners.csv](example/canners.csv). Each line says how
many jars of one size fill a canner, as `--holds` does:

    canner,method,size,count
    tall cooker,dial-gauge,quart,7
    tall cooker,dial-gauge,pint,10
    big pot,water-bath,quart,7
    big pot,water-bath,pint,9

Canners are preferred in the order of their first lines, and two may have the same method. A second
method for one canner, a size twice for one canner, or a file with no canners is a mistake.

    tmp/canplan example/jars.csv --table example/tables.csv --altitude 2500ft \
      --canners example/canners.csv

That prints [example/canners_plan.txt](example/canners_plan.txt). Loads come canner by canner, and
each canner that has a load gets a line of totals:

    tall cooker: 5 jars in 1 load, 10 minutes of processing.
    big pot: 19 jars in 3 loads, 65 minutes of processing.

    Load 1, in tall cooker: dial-gauge at 7 psi for 10 minutes

A canner *suits* a jar if it holds that size, and a table row for its method covers the jar at your
altitude. Unless you pick one, jars go to the first canner that suits them. If that method's rows
disagree about them, they're refused, and don't move on to a later canner. If the tables cover a jar
but no canner suits it, the refusal says what canner it needs.

### Picking the canner yourself
Name it in the jars file's `canner` column, or leave the cell blank to let the planner choose:

    fruit,pack,size,count,canner
    peaches,hot,pint,10,
    peaches,hot,pint,9,big pot
    berries,raw,pint,4,big pot

Lines of one kind that end up in the same canner are added together, and share loads as usual. If
the canner that you name doesn't suit the jars, or its rows disagree about them, they're refused,
and never moved to another:

      3 x quart, peaches, hot pack: these jars need a water-bath canner that holds quart jars, and small pot isn't one

A name that isn't in the canners file is a mistake, and so is any name without `--canners`.

## Fine points of the files
**Every file is CSV in UTF-8, with a header row.** It may have a `note` column, which never changes a
plan.

**The jars file may list 1,000,000 jars in all,** whether they'd be loaded or refused. More is a
mistake, at the first line that passes the limit.

**Names** of fruits, sizes and canners are your own, and have to match apart from case, spacing and
invisible characters, such as the soft hyphens in pasted text. A mark that sets the direction of
text, such as U+200F, is a mistake in a name.

**A row is one line.** A cell that holds a line feed or a carriage return is a mistake, even in a
note or a heading, since stray quotes could otherwise hide a row. A quoted cell may hold commas and
doubled quotes. Lines may end in LF or CRLF. A file needn't end with a line break, so one that was
cut short may be accepted. With `minutes` last, `20` cut to `2` is read as 2.

**Blank lines are passed over,** before the header or after it, but count in line numbers. A line of
nothing but spaces, no-break spaces and tabs is blank.

**A pasted band, method or pressure** means what it would if you'd typed it. In those cells, a
no-break space is read as a space and an en dash as a hyphen, and the invisible characters that names
ignore are ignored. Thousands separators are still mistakes.

**Large files take time and memory.** The files and the plan are held in memory. Each kind of jar,
meaning one fruit, pack style and size, is compared with every table row. That takes seconds for
10,000 kinds and 30,000 rows, and it's done again for each canner that a kind's lines name.

## What's proved
The proofs start from what each cell is taken to mean, and end with the plan before it's put into
words. Between those two, these hold for any jars, tables, altitude and canners:

- **No setting is guessed.** A table row covers each jar in a load, and every row that covers it
  gives exactly that load's method, pressure and adjusted time. With `--method` or `--canners`, only
  the rows for that method, or for that canner's, count.
- **No jar is lost or counted twice.** For each kind of jar, the loads and the refusals add up to the
  number in your file.
- **Every load fits.** It's in one of your canners, has that canner's method, isn't empty, and takes
  no more than the whole canner by the counts that you gave. Loads come canner by canner, in your
  order.
- **Jars go to the right canner.** Each canner gets exactly the jars whose lines name it, and those
  that name none and that it's the first to suit, apart from any that are refused.
- **No jar is refused without cause.** It's refused only if no row covers it, the rows that count
  disagree, or the canner in `--holds` lacks its size, or with `--canners` if its named canner doesn't
  suit it or none does. A refusal's reason is true of jars of that kind, and if it says that the tables
  lack something, that's the first they lack of fruit, pack, size, method (with `--method`) and altitude.
- **The three slips in a table never pass.** Every accepted row is also for raw or hot pack, has a
  time, and has a pressure exactly if its method needs one.
- **The plan comes from all of your files, and nothing else.** No line with data is dropped or read
  as part of another's cell, and no CSV error or filled cell in an unknown column is passed over.
  Each value comes from its own cell. A row with only a note has no data.
- **Your canners are as you gave them.** Each has just its own sizes and counts, with no size twice.
  A canners file gives at least one, each with one method, and every canner that a jar names is in it.
- **The names of jars and canners** hold no line break, escape code or other control character.
- **The limit is exact.** A jars file with no other mistake is accepted exactly if it lists 1,000,000
  jars or fewer.
- **A mistake that's found stops the run.** If a file can't be read, or a mistake is found in it or in
  `--holds`, no plan is printed and the exit code is 2. A plan that's made is written once, and the
  exit code is 0, 1 or 3 as above.

## What's only tested
- **Printing the plan** is only tested. That covers each load's time, pressure and jars, each canner's
  totals, the order of one canner's loads and of the refusals, printing lines that end up together as
  one, and keeping escape codes in a file's name out of the plan.
- **What a cell means** is only tested: which names count as the same, how a method, an altitude, a
  band or a pressure is spelled, and which pasted cells are made plain, and how.
- **Filling the loads well** is only tested. Jars of one size and setting take the fewest loads
  possible, while mixed sizes go largest first and may not. Each canner's loads are what `--holds` and
  `--method` would give for its jars.
- **Two details of refusals** are only tested: how many jars each reason gets when one kind has
  several, and whether the tables or `--holds` are blamed when both lack something.
- **The rest of reading your input** is only tested: that good files and options always give a plan,
  that every blank line is passed over, that other mistakes are caught, how the options are parsed and
  combined, and every message and line number.

Overflow and indexes are checked at run time, and it isn't proved that a run finishes.

## Working on the code
[NOTES.md](NOTES.md) has the rules that must always hold. Check a change with `stet prove --thorough`
and then `stet test --thorough --scripts`. In `src/`, `main` runs these three stages:

1. `jars_file`, `table_file` and `canners_file` read the files. They get rows from `sheet`, and share
   `cells`.
2. `planner` makes the plan. `kitchen` chooses each jar's canner, `tables` gives its settings, and
   `packing` fills the loads to the canner's `capacity`.
3. `report` puts the plan into words.

Each module's tests are beside it. Those in `src/command/` run the whole command, with a file for each
subject, and `models.tests` there compares it with plain models on generated files. The scripts in
`test/` run the built program on the example and on a million jars.
