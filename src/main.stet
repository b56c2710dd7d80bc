// The command: reads the options and the files, and prints the plan.
import cli
import io
import printf
import system
import ./altitude { Altitude }
import ./canner { Canner }
import ./jars { Count, Jars }
import ./jars_file
import ./planner
import ./report
import ./sheet
import ./table_file
import ./tables { Conditions, Method, Row }

// The altitudes and methods are lists because cli wouldn't check a value that a later one replaces.

// Groups jars of fruit into canner loads, and refuses any that your tested tables don't cover.
data Options {
  jars: cli.File,              // a CSV file with the columns fruit, pack, size and count
  tables: List<cli.File>,      // a CSV file of tested processes (one or more)
  altitudes: List<Altitude>,   // where you are, such as 1200ft or 365m (required; the last counts)
  holds: List<(Text, Count)>,  // how many jars of a size fill the canner (one for each size)
  methods: List<Method>,       // use only this method's rows (the last counts)
}
  where altitudes.size > 0, "--altitude is needed",
    tables.size > 0, "--table is needed",
    holds.size > 0, "--holds is needed"

Options is cli.Cli {
  jars as "JARS",
  tables as "--table FILE",
  altitudes as "--altitude HEIGHT",
  holds as "--holds SIZE=COUNT",
  methods as "--method"
}

fn Options.conditions(self) -> Conditions {
  Conditions { altitude: @altitudes[@altitudes.size - 1], method: @methods.last() }
}

type BadInput { message: Text }

fn read_canner(holds: [(Text, Count)]) -> Canner {
  var pot = Canner()
  for (typed, count) in holds {
    size = sheet.read_name(typed)
      else fail BadInput { message: "--holds needs a size's name, as in pint=9" }
    pot.add_size(size, count) catch e {
      fail BadInput {
        message: match e {
          :repeated_size(name) => "--holds gives {name} twice"
          :too_many_parts => "the counts in --holds are too large to combine exactly"
        },
      }
    }
  }

  pot
}

fn read_file<T: Owned>(file: cli.File, parse: fn(Str) -> T fails sheet.Mistake) -> T {
  text = io.read_text(file.path()) catch e { fail BadInput { message: "{e.unquoted()}" } }
  parse(text) catch e {
    fail BadInput { message: "{file.text()}:{e.line}: {e.message}" }
  }
}

fn make_plan(options: Options) -> planner.Plan {
  pot = read_canner(options.holds)
  harvest = read_file(options.jars, text => jars_file.read(text))
  var rows = List<Row>()
  for file in options.tables {
    name = printf.replace_control_chars(file.text())
    rows.append(read_file(file, text => table_file.read(text, name)))
  }

  planner.plan(harvest, rows, options.conditions(), pot)
}

fn main() -> u8 {
  options = cli.read<Options>("canplan") catch e { return cli.report(e) }
  plan = make_plan(options) catch e {
    return io.report(2, "canplan: {system.unquoted_line(e.message)}")
  }

  io.write_stdout(report.write(plan, options.conditions())) catch e {
    return io.report(3, "canplan: the plan is incomplete: {e}")
  }

  if plan.refusals.is_empty() { 0 } else { 1 }
}
