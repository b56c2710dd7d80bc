// The command: reads the options and the files, and prints the plan.
import cli
import io
import printf
import system
import ./altitude { Altitude }
import ./canners_file
import ./capacity { Capacity }
import ./jars { Count, Jars }
import ./jars_file
import ./kitchen { Kitchen }
import ./names { read_name }
import ./planner
import ./report
import ./sheet
import ./table_file
import ./tables { Method, Row }

// The altitudes and methods are lists because cli wouldn't check a value that a later one replaces.

// Groups jars of fruit into canner loads, and refuses any that your tested tables don't cover.
data Options {
  jars: cli.File,              // a CSV file: fruit, pack, size, count and an optional canner column
  tables: List<cli.File>,      // a CSV file of tested processes (one or more)
  altitudes: List<Altitude>,   // where you are, such as 1200ft or 365m (required; the last counts)
  holds: List<(Text, Count)>,  // how many jars of a size fill the canner (one for each size)
  methods: List<Method>,       // use only this method's rows (the last counts)
  canners: cli.File?,          // a CSV file of your canners, in place of --holds and --method
}
  where canners is none or (holds.is_empty() and methods.is_empty()),
    "--canners can't be used with --holds or --method",
    altitudes.size > 0, "--altitude is needed",
    tables.size > 0, "--table is needed",
    canners is not none or holds.size > 0, "--holds is needed"

Options is cli.Cli {
  jars as "JARS",
  tables as "--table FILE",
  altitudes as "--altitude HEIGHT",
  holds as "--holds SIZE=COUNT",
  methods as "--method",
  canners as "--canners FILE"
}

fn Options.altitude(self) -> Altitude { @altitudes[@altitudes.size - 1] }

type BadInput { message: Text }

fn read_holds(holds: [(Text, Count)]) -> Capacity {
  // The canner holds just the sizes that were given, and each with its own count.
  claim if succeeds {
    result.holds.size == holds.size and every given in holds {
      read_name(given.0) is some(size) and result.holds.get(size) == given.1
    }
  }

  var capacity = Capacity()
  for (typed, count) in holds {
    size = read_name(typed)
      else fail BadInput { message: "--holds needs a size's name, as in pint=9" }
    capacity.add_size(size, count) catch e {
      fail BadInput {
        message: match e {
          :repeated_size(name) => "--holds gives {name} twice"
          :too_many_parts => "the counts in --holds are too large to combine exactly"
        },
      }
    }
  }

  capacity
}

fn read_file<T: Owned>(file: cli.File, parse: fn(Str) -> T fails sheet.Mistake) -> T {
  text = io.read_text(file.path()) catch e { fail BadInput { message: "{e.unquoted()}" } }
  parse(text) catch e {
    fail BadInput { message: "{file.text()}:{e.line}: {e.message}" }
  }
}

fn make_plan(options: Options) -> planner.Plan {
  // No mistake is passed over.
  claim if succeeds {
    read_holds never failed
      and io.read_text never failed
      and canners_file.read never failed
      and jars_file.read never failed
      and table_file.read never failed
  }

  // What's parsed is all of the text that was just read.
  claim before jars_file.read(text, _) { last io.read_text returned whole and whole == text }
  claim before canners_file.read(text) { last io.read_text returned whole and whole == text }
  claim before table_file.read(text, _) { last io.read_text returned whole and whole == text }

  // The jars and the canners come from the files named for them, and no table's file goes unread.
  claim before jars_file.read(_, _) {
    last io.read_text(path) returned _ and path == options.jars.path()
  }

  claim before canners_file.read(_) {
    options.canners is some(file) and (last io.read_text(path) returned _ and path == file.path())
  }

  claim if succeeds {
    every file in options.tables { io.read_text(file.path()) returned _ }
  }

  // The plan is the planner's, for the jars and the canners that were read.
  claim planner.plan.calls.size <= 1
  claim if succeeds { last planner.plan returned plan and plan == result }
  claim before planner.plan(harvest, _, altitude, kitchen) {
    altitude == options.altitude()
      and (last jars_file.read returned listed and listed == harvest)
      and match kitchen {
        :single(capacity, method) => options.canners is none
          and method == options.methods.last()
          and (last read_holds(holds) returned given
            and holds == options.holds
            and given == capacity)
        :named(canners) => last canners_file.read returned given and given == canners
      }
  }

  // The jars file's names are looked up among the canners that the plan is for, in the same order.
  claim before planner.plan(_, _, _, kitchen) {
    last jars_file.read(_, known) returned _ and match kitchen {
      :single(_, _) => known.size == 0
      :named(canners) => known == canners.map(canner => canner.name)
    }
  }

  // The harm: the plan is held in memory, so the planner never gets more than a day's jars.
  claim before planner.plan(harvest, _, _, _) { harvest.sum(jars => jars.count) <= 1_000_000 }

  // Every row of every table counts, and no other does.
  claim before planner.plan(_, rows, _, _) {
    table_file.read.calls.size == options.tables.size
      and (every table_file.read returned table {
        every row in table { rows.has(row) }
      })
      and (every row in rows {
        any table_file.read returned table { table.has(row) }
      })
  }

  kitchen = if options.canners is some(file) {
    Kitchen.named(read_file(file, text => canners_file.read(text)))
  } else {
    Kitchen.single(read_holds(options.holds), options.methods.last())
  }

  harvest = read_file(options.jars, text => jars_file.read(text, kitchen.names()))
  var rows = List<Row>()
  for file in options.tables {
    name = printf.replace_control_chars(file.text())
    rows.append(read_file(file, text => table_file.read(text, name)))
  }

  planner.plan(harvest, rows, options.altitude(), kitchen)
}

fn main() -> u8 {
  // All that's written is the plan that was made, so a mistake never turns into one.
  claim never uses Stdout except [io.write_stdout, cli.read, cli.report]
  claim io.write_stdout.calls.size <= 1
  claim before io.write_stdout(text) {
    any make_plan(options) returned plan { text == report.write(plan, options.altitude()) }
  }

  // The options are used as they were parsed.
  claim before make_plan(options) { last cli.read<Options> returned typed and typed == options }

  // A plan that was made is written, and the exit code says how it went.
  claim after make_plan(_) returned _ { io.write_stdout called }
  claim every make_plan returned plan {
    result == if io.write_stdout failed _ { 3 } else if plan.refusals.is_empty() { 0 } else { 1 }
  }

  claim if make_plan failed _ { result == 2 }

  options = cli.read<Options>("canplan", reject_repeats: true) catch e { return cli.report(e) }
  plan = make_plan(options) catch e {
    return io.report(2, "canplan: {system.unquoted_line(e.message)}")
  }

  io.write_stdout(report.write(plan, options.altitude())) catch e {
    return io.report(3, "canplan: the plan is incomplete: {e}")
  }

  if plan.refusals.is_empty() { 0 } else { 1 }
}
