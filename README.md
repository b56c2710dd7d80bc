# Canning Load Planner

`canplan` groups jars of fruit into canner loads, by your tested process tables and your altitude.
It refuses any jar that the tables don't cover, and says why. It has no times of its own, so a plan
is only as good as the tables that you copy in. **The example's fruits and numbers are made up.**

    stet build -o tmp/canplan
    tmp/canplan example/jars.csv --table example/tables.csv --altitude 2500ft \
      --holds quart=7 --holds pint=9

That prints [example/plan.txt](example/plan.txt), which includes:

    Load 2: water-bath for 20 minutes
      2 x quart, moonberries, hot pack
      4 x pint, moonberries, hot pack

    Refused, and not in any load:
      2 x pint, moonberries, raw pack: the tables don't cover raw pack for this fruit

- `--altitude` needs its unit, `ft` or `m`, which needn't be the tables' unit.
- `--holds SIZE=COUNT` says how many jars of one size fill the canner. Sizes can share a load: with
  the counts above, a quart takes 1/7 of it and a pint 1/9. Check that a mixed load goes on your rack.
- `--table` can be repeated.
- `--method` uses only one method's rows. You need it if the tables give several for a jar.

It exits with 0 if every jar is in a load, 1 if some were refused, 2 for a mistake in the files or
options (with no plan), and 3 if the plan couldn't be written.

## The files
Both are CSV in UTF-8, with a header row, and may have a `note` column, which is ignored. Names of
fruits and sizes are your own, and have to match apart from case and spacing.

**Jars** have the columns `fruit`, `pack`, `size` and `count`.

**A table** has a row for each fruit, pack, size, method and band of altitude:

| Column | Holds |
|-|-|
| `fruit`, `size` | a name |
| `pack` | `raw` or `hot` (`preheated` is the same as `hot`) |
| `method` | `water-bath`, `steam`, `dial-gauge` or `weighted-gauge` |
| `altitude` | `1001-3000 ft`, `up to 305 m` or `above 6000 ft`, with no thousands separators |
| `minutes` | the time, in whole minutes |
| `add_minutes` | optional: the minutes to add at this altitude, if your source gives them separately |
| `pressure` | for the two gauge methods only: the pressure at this altitude, as `11 psi` or `76 kPa` |

## What's proved
For any jars, tables, altitude and canner, once they've been read:
- A jar in a load is covered by a table row, and every row that covers it gives exactly that load's
  method, pressure and adjusted time. With `--method`, only that method's rows count.
- A jar is refused only if no row covers it, two that do disagree, or the canner doesn't hold its size.
- No load is empty, a load's jars add up to no more than the whole canner, and it never has more of
  one size than the canner holds.
- For each kind of jar, the loads and the refusals add up to the number that you have.

Also, each table row that's read has a time, and has a pressure exactly if its method needs one.

## What's only tested
Reading the files and options, which reason a refusal gives, printing the plan, and the exit codes.
So is filling the loads well: jars of one size and setting take the fewest loads possible, while
mixed sizes go largest first and may not. Overflow and indexes are checked at run time.
