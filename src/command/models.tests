// Compares the whole command, from the files' text to the printed plan, with a plain reading of the
// rules. The model calls none of the program's code, and has so few values that rows and jars often
// match, overlap and disagree.
import server/scenarios { CommandResult, run_command, write_file }
import ../main { header, with_files }

type Fruit = figs | plums
type Pack = hot | raw
type Pot = red | green | blue
type Level = Int where 0 <= it <= 2
type Few = Int where 1 <= it <= 9

table JarSize | twelfths: Int {
  pint        | 3
  quart       | 4
  gallon      | 13  // The canner doesn't hold these.
}

table Way | method: Str  | pressure: Str {
  boil    | "water-bath" | ""
  low     | "dial-gauge" | "5 psi"
  high    | "dial-gauge" | "10 psi"
  metric  | "dial-gauge" | "34.47 kPa"  // This is 5 psi, but pressures aren't converted.
}

data Sort { fruit: Fruit, pack: Pack, size: JarSize }

data Process {
  sort: Sort,
  way: Way,
  is_longer: Bool,
  added: Level,
  bottom: Level,
  is_in_first: Bool,
}

type Processes = List<Process> where it.size <= 16
data JarLine { sort: Sort, count: Few, named: Pot? = none }
type Harvest = List<JarLine> where it.size <= 8
type Outcome = loaded(Text) | refused(Text)

const both_tables = "jars.csv --table tables.csv --table more.csv"

fn Process.minutes(self) -> Int {
  if @is_longer { 11 } else { 10 }
}

fn Process.csv_line(self) -> Text {
  "{@sort.fruit},{@sort.pack},{@sort.size},{@way.method},{@bottom}-{@bottom + 1} ft,"
    + "{@minutes()},{@added},{@way.pressure}\n"
}

fn Process.heading(self) -> Text {
  pressure = if @way == :boil { "" } else { " at {@way.pressure}" }
  "{@way.method}{pressure} for {@minutes() + @added} minutes"
}

// Each row comes with its file and line.
fn outcome_for(sort: Sort, rows: [(Process, Text)], feet: Int, method: Str?) -> Outcome {
  var left = rows.filter(((row, _)) => row.sort.fruit == sort.fruit)
  if left.is_empty() { return :refused("the tables don't cover this fruit") }

  left.retain(((row, _)) => row.sort.pack == sort.pack)
  if left.is_empty() {
    return :refused("the tables don't cover {sort.pack} pack for this fruit")
  }

  left.retain(((row, _)) => row.sort.size == sort.size)
  if left.is_empty() {
    return :refused("the tables don't cover {sort.size} jars for this fruit and pack")
  }

  no_process = "the tables have no {method else ""} process for these jars"
  if method is not none and left.all(((row, _)) => method != row.way.method) {
    return :refused(no_process)
  }

  left.retain(((row, _)) => feet == row.bottom or feet == row.bottom + 1)
  if left.is_empty() {
    return :refused("the tables don't cover these jars at {feet} ft")
  }

  left.retain(((row, _)) => method is none or method == row.way.method)
  (first, origin) = left.first() else return :refused("{no_process} at {feet} ft")
  for (row, other_origin) in left {
    if row.way.method != first.way.method {
      return :refused(
        "the tables give {first.way.method} and {row.way.method}, so choose with --method"
      )
    }

    if row.heading() != first.heading() {
      return :refused("the rows at {origin} and {other_origin} give different settings")
    }
  }

  if sort.size == :gallon {
    return :refused("--holds doesn't say how many gallon jars the canner holds")
  }

  :loaded(first.heading())
}

// What a cook would take from a printed plan: what happens to how many of which jars, and each
// load's settings and how full it is.
data Reading { jars: Map<(Text, Outcome), Int>, loads: List<(Text, Int)> }

fn read_plan(stdout: Str) -> Reading {
  var reading = Reading { jars: Map(), loads: [] }, is_refusing = false
  for line in stdout.lines() {
    if line.strip_prefix("Load {reading.loads.size + 1}: ") is some(heading) {
      reading.loads.push((heading, 0))
    }

    if line == "Refused, and not in any load:" { is_refusing = true }
    (digits, some(rest)) =
      (line.strip_prefix("  ") else continue).cut_text(" x ") else panic("jars have a count")
    count = digits.to_int() else panic("that's a count")
    (label, reason) = rest.cut_text(": ")
    if is_refusing {
      reading.jars.get_or_insert((label, :refused(reason else "")), 0) += count
    } else {
      edit load = reading.loads[reading.loads.size - 1]
      load.1 += count * (JarSize.from_name(label.cut(',').0) else panic("that's a size")).twelfths
      reading.jars.get_or_insert((rest, :loaded(load.0)), 0) += count
    }
  }

  reading
}

// Writes both tables. Returns each row with its file and line.
fn write_tables(processes: [Process]) -> List<(Process, Text)> {
  var rows = List<(Process, Text)>()
  for name in ["tables.csv", "more.csv"] {
    own = processes.filter(process => process.is_in_first == (name == "tables.csv"))
    write_file(name, header + own.map(process => process.csv_line()).join(""))
    for at, process in own { rows.push((process, "{name}:{at + 2}")) }
  }

  rows
}

// Without the column, the file doesn't say which canner a line names.
fn write_jars(harvest: [JarLine], has_canner_column: Bool = false) {
  var text = if has_canner_column { "canner," } else { "" }
  text.add("count,size,pack,fruit\n")
  for line in harvest {
    if has_canner_column { text.add("{line.named?.name else ""},") }
    text.add("{line.count},{line.sort.size},{line.sort.pack},{line.sort.fruit}\n")
  }

  write_file("jars.csv", text)
}

fn check_against_model(harvest: [JarLine], processes: [Process], feet: Int, method: Str?) {
  rows = write_tables(processes)
  var jars = Map<(Text, Outcome), Int>(), headings = List<Text>()
  var loaded = 0, refused = 0
  for line in harvest {
    JarLine { sort, count, .. } = line
    outcome = outcome_for(sort, rows, feet, method)
    jars.get_or_insert(("{sort.size}, {sort.fruit}, {sort.pack} pack", outcome), 0) += count
    match outcome {
      :loaded(heading) => {
        headings.push_unique(heading)
        loaded += count
      }
      :refused(_) => refused += count
    }
  }

  write_jars(harvest)
  choice = if method is some(name) { "--method {name}" } else { "" }
  run = run_command("{both_tables} --holds pint=4 --holds quart=3 --altitude {feet}ft {choice}")
  expect (run.exit_code, run.stderr) == (if refused == 0 { 0 } else { 1 }, "")

  reading = read_plan(run.stdout)
  expect reading.jars == jars
  expect reading.loads.all(((_, twelfths)) => 1 <= twelfths <= 12)
  expect reading.loads.chunks_by(load => load.0).map(same => same[0].0) == headings
  totals = "{loaded.with_noun("jar", "jars")} in {reading.loads.size.with_noun("load", "loads")}"
  expect run.stdout.starts_with("{totals}, {refused} refused.\n")
}

test "the printed plan is what a plain reading of the files gives" (
  harvest: Harvest,
  processes: Processes,
  feet: Level,
  chosen: Way?,
) with scenarios {
  with_files("", "", () => check_against_model(harvest, processes, feet, chosen?.method))
}

test "two kinds of jar share a load only if their settings match in every way" with scenarios {
  figs = Process {
    sort: Sort { fruit: :figs, pack: :hot, size: :pint },
    way: each(Way.all),
    is_longer: true,
    added: 0,
    bottom: 0,
    is_in_first: true,
  }

  plums = Process {
    sort: Sort { fruit: :plums, pack: :raw, size: :quart },
    way: each(Way.all),
    is_longer: false,
    added: Level(each(0..=2)),
    bottom: 0,
    is_in_first: false,
  }

  harvest = [
    JarLine { sort: plums.sort, count: 4 },
    JarLine { sort: figs.sort, count: 5 },
    JarLine { sort: plums.sort, count: 1 },
  ]
  with_files("", "", () => check_against_model(harvest, [figs, plums], 1, none))
}

// With --canners, the model does what the owner did by hand: it splits the jars among the canners,
// plans each share with --holds and --method, and adds up the times.
data PotLine { pot: Pot, size: JarSize, count: Few }
type PotLines = List<PotLine> where 1 <= it.size <= 8
data OwnPot { pot: Pot, method: Text, holds: Map<JarSize, Few> }
type Routing = to(Pot) | refused(Text)

fn write_canners(lines: [PotLine], ways: [Way; 3]) -> List<OwnPot> {
  var text = "size,count,method,canner\n", canners = Map<Pot, OwnPot>()
  for line in lines {
    method = ways[Int(line.pot)].method
    edit owned = canners.get_or_insert(line.pot, OwnPot { pot: line.pot, method, holds: Map() })
    if owned.holds.has(line.size) { continue }
    owned.holds[line.size] = line.count
    text.add("{line.size},{line.count},{method},{line.pot}\n")
  }

  write_file("canners.csv", text)
  canners.values()
}

fn route(line: JarLine, rows: [(Process, Text)], feet: Int, canners: [OwnPot]) -> Routing {
  sort = line.sort
  covering = rows.filter(((row, _)) => row.sort == sort and row.bottom <= feet <= row.bottom + 1)
  if covering.is_empty() {
    :refused(reason) = outcome_for(sort, rows, feet, none) else panic("no row covers it")
    return :refused(reason)
  }

  for owned in canners {
    if line.named is some(pot) and pot != owned.pot { continue }
    own = covering.filter(((row, _)) => row.way.method == owned.method)
    if own.is_empty() or not owned.holds.has(sort.size) { continue }
    (_, other) =
      own.first_where(((row, _)) => row.heading() != own[0].0.heading()) else return :to(owned.pot)
    return :refused("the rows at {own[0].1} and {other} give different settings")
  }

  methods =
    ["water-bath", "dial-gauge"].filter(name => covering.any(((row, _)) => row.way.method == name))
  need = "these jars need a {methods.join(" or ")} canner that holds {sort.size} jars"
  :refused(if line.named is some(pot) { "{need}, and {pot} isn't one" } else { need })
}

// Each load's text, from its settings on.
fn loads_alone(owned: OwnPot, share: [JarLine], feet: Int) -> List<Text> {
  write_jars(share)
  holds = owned.holds.map((size, count) => "--holds {size}={count}").join(" ")
  run = run_command("{both_tables} --altitude {feet}ft --method {owned.method} {holds}")
  expect run.exit_code == 0
  run.stdout.split_text("\nLoad ")
    .list()[1..]
    .map(load => "{load.cut_text(": ").1 else panic("a heading")}")
}

fn minutes_of(load: Str) -> Int {
  (load.cut_text(" for ").1 else panic("a time")).cut(' ').0.to_int() else panic("a number")
}

fn plan_by_hand(
  harvest: [JarLine],
  rows: [(Process, Text)],
  feet: Int,
  canners: [OwnPot],
) -> CommandResult {
  var totals = "", loads = "", load_count = 0, loaded = 0
  for owned in canners {
    share = harvest.filter(line => route(line, rows, feet, canners) == :to(owned.pot))
    if share.is_empty() { continue }
    own = loads_alone(owned, share, feet)
    count = share.sum(line => line.count)
    totals.add("{owned.pot}: {count.with_noun("jar")} in {own.size.with_noun("load")}, ")
    totals.add("{own.sum(load => minutes_of(load)).with_commas()} minutes of processing.\n")
    loaded += count
    for load in own {
      load_count += 1
      loads.add("\nLoad {load_count}, in {owned.pot}: {load}")
    }
  }

  var refusals = Map<Text, Int>()
  for line in harvest {
    if route(line, rows, feet, canners) is :refused(reason) {
      JarLine { sort, count, .. } = line
      refusals.get_or_insert("{sort.size}, {sort.fruit}, {sort.pack} pack: {reason}", 0) += count
    }
  }

  refused = refusals.values().sum()
  var stdout = "{loaded.with_noun("jar")} in {load_count.with_noun("load")}, {refused} refused.\n"
  if loaded > 0 {
    stdout.add("Times and pressures are already adjusted for {feet} ft.\n{totals}{loads}")
  } else if refused > 0 {
    stdout.add("The tables were searched for your canners at {feet} ft.\n")
  }

  if refused > 0 { stdout.add("\nRefused, and not in any load:\n") }
  for line, count in refusals { stdout.add("  {count} x {line}\n") }
  CommandResult { exit_code: if refused == 0 { 0 } else { 1 }, stdout }
}

fn covering_row(sort: Sort, way: Way, feet: Level) -> Process {
  Process { sort, way, is_longer: false, added: 0, bottom: feet, is_in_first: false }
}

test "a plan across canners is what splitting the jars by hand gives" (
  harvest: Harvest,
  processes: Processes,
  usual_ways: List<Way>,
  feet: Level,
  lines: PotLines,
  ways: [Way; 3],
) with scenarios {
  // These rows make it likely that several canners get a share.
  added = List.filled_by(
    min(harvest.size, usual_ways.size),
    at => covering_row(harvest[at].sort, usual_ways[at], feet),
  )

  with_files("", "", () => {
    rows = write_tables(processes + added)
    unnamed = harvest.map(line => JarLine { ..line, named: none })
    expected = plan_by_hand(unnamed, rows, feet, write_canners(lines, ways))
    write_jars(unnamed)
    expect run_command("{both_tables} --altitude {feet}ft --canners canners.csv") == expected
  })
}

type LongHarvest = List<JarLine> where it.size <= 10
type FewProcesses = List<Process> where it.size <= 4

// Leaves just four kinds of jar, so that one is often on several lines.
fn Sort.common(self) -> Sort {
  Sort { fruit: @fruit, pack: :hot, size: if @size == :quart { :quart } else { :pint } }
}

test "a plan with picked canners is what splitting the jars by hand gives" (
  drawn: LongHarvest,
  processes: FewProcesses,
  feet: Level,
  lines: PotLines,
  ways: [Way; 3],
) with scenarios {
  // Both methods cover the jars, apart from plums under pressure, so most have a choice of canner.
  added = drawn.flat_map(line => {
    covered: List<Way> = if line.sort.fruit == :figs { [:boil, :low] } else { [:boil] }
    covered.map(way => covering_row(line.sort.common(), way, feet))
  })

  with_files("", "", () => {
    rows = write_tables(processes + added)
    canners = write_canners(lines, ways)
    harvest = drawn.map(line => JarLine {
      sort: line.sort.common(),
      count: line.count,
      named: line.named.map(pot => canners[Int(pot) % canners.size].pot),
    })

    expected = plan_by_hand(harvest, rows, feet, canners)
    write_jars(harvest, has_canner_column: true)
    expect run_command("{both_tables} --altitude {feet}ft --canners canners.csv") == expected
  })
}
