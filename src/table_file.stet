// Reads a process table.
import ./altitude { Band }
import ./cells { is_about, read_kind, read_method }
import ./sheet { Layout, Line }
import ./tables { Method, Pressure, PressureAmount, PressureUnit, Row }

const layout = Layout {
  required: ["fruit", "pack", "size", "method", "altitude", "minutes"],
  optional: ["add_minutes", "pressure"],
  made_plain: ["method", "altitude", "pressure"],
}

const whole_minutes = "a whole number of minutes"

pub fn read(text: Str, file_name: Str) -> List<Row> {
  // A broken file never passes for one with no rows.
  claim if sheet.read(text, layout) fails _ { fails }

  // A row has a known pack style and a time, and it has a pressure exactly if its method needs one.
  claim if succeeds {
    every row in result { is_complete(row) }
  }

  // Every pressure is in its unit's range.
  claim if succeeds {
    every row in result { has_pressure_in_range(row) }
  }

  // Each line becomes one row, so none that disagrees with another can go unseen.
  claim if succeeds and sheet.read(text, layout) returns lines {
    result.size == lines.size and every at in 0..lines.size { is_copy_of(result[at], lines[at]) }
  }

  // The harm: no adjustment passes for the whole time or pressure, whichever jars the row is for.
  claim if succeeds and sheet.read(text, layout) returns lines {
    every line in lines { has_whole_settings(line) }
  }

  // The harm: no minutes are lost because they were typed under note.
  claim if succeeds and sheet.read(text, layout) returns lines {
    every line in lines { not has_minutes_in_note(line) }
  }

  sheet.read(text, layout).map(line => read_row(line, file_name))
}

// The cells are read in this order, so a row with several mistakes is blamed for the first.
fn read_row(line: Line, file_name: Str) -> Row {
  claim if succeeds { is_complete(result) and is_copy_of(result, line) }
  claim if succeeds { has_pressure_in_range(result) }
  claim if succeeds { has_whole_settings(line) and not has_minutes_in_note(line) }

  kind = read_kind(line)
  if kind.pack is not "raw" | "hot" {
    fail line.mistake("pack must be raw, hot or preheated, not \"{kind.pack}\"")
  }

  method = read_method(line)
  band = read_band(line)
  minutes = read_minutes(line)
  added_minutes = read_added_minutes(line)
  pressure = read_pressure(line, method)
  check_note(line)
  Row { kind, band, method, pressure, minutes, added_minutes, origin: "{file_name}:{line.number}" }
}

fn read_band(line: Line) -> Band {
  expected = "like \"1001-3000 ft\", \"up to 305 m\" or \"above 6000 ft\""
  line.get("altitude", expected, cell => Band.read(cell))
}

fn read_minutes(line: Line) -> u32 {
  cell = whole_setting(line, "minutes", "give the time, and put what's added under add_minutes")
  minutes = parse_minutes(cell) else fail line.misfit("minutes", whole_minutes, cell)
  if minutes == 0 { fail line.mistake("minutes must be 1 or more") }
  minutes
}

fn read_added_minutes(line: Line) -> u32 {
  if not line.has("add_minutes") { return 0 }
  line.get("add_minutes", whole_minutes, cell => parse_minutes(cell))
}

fn parse_minutes(text: Str) -> u32? { u32.of(try text.to_int()) }

fn read_pressure(line: Line, method: Method) -> Pressure? {
  if not method.uses_pressure {
    if line.has("pressure") {
      fail line.mistake("a {method.label} row can't have a pressure")
    }

    return none
  }

  cell = whole_setting(line, "pressure", "give the whole pressure at this altitude")
  pressure =
    parse_pressure(cell) else fail line.misfit("pressure", "like \"11 psi\" or \"76 kPa\"", cell)
  if pressure.amount <= 0 { fail line.mistake("pressure must be more than 0") }

  // Either the number or the unit could be the slip, so the unit is never changed to fit.
  (unit, amounts) = unit_for(pressure.amount)
  if pressure.unit != unit {
    rule = "a pressure {amounts} must be in {unit.symbol}"
    fail line.mistake("{rule}, not \"{cell}\": check its number and unit")
  }

  pressure
}

// Returns the only unit that the amount may be in, and that unit's range in words.
fn unit_for(amount: PressureAmount) -> (PressureUnit, Str) {
  if amount < 30 { (:psi, "under 30") } else { (:kpa, "of 30 or more") }
}

fn parse_pressure(text: Str) -> Pressure? {
  lowered = text.lower_ascii()
  for unit in PressureUnit.all {
    if lowered.strip_suffix(unit.symbol.lower_ascii()) is some(number) {
      return Pressure { amount: try PressureAmount.read(number.trim()), unit }
    }
  }

  none
}

// Returns a cell that has to give a whole setting. Sources write an adjustment for altitude as
// "+5", which would read as a setting of 5.
fn whole_setting(line: Line, column: Str, advice: Str) -> Str {
  cell = line.filled(column)
  if cell.has('+') {
    fail line.mistake("{column} can't have a plus sign, as in \"{cell}\": {advice}")
  }

  cell
}

// With one comma too many, the minutes to add land under note.
fn check_note(line: Line) {
  note = line.find("note") else return
  digits = note.trim_prefix("+")
  if not digits.is_empty() and digits.bytes.all(c => c.is_digit()) {
    advice = "put added minutes under add_minutes, or add a word to the note"
    fail line.mistake("note can't be just a number, as in \"{note}\": {advice}")
  }
}

// The rest defines the terms that the claims above use.

// Each of the row's values comes from its own cell. Only a blank adjustment has a default.
spec fn is_copy_of(row: Row, line: Line) -> Bool {
  is_about(line, row.kind)
    and (line.cell("method") is some(method) and Method.read(method) == row.method)
    and (line.cell("altitude") is some(band) and Band.read(band) == row.band)
    and line.number_in("minutes") == Int(row.minutes)
    and (if line.has("add_minutes") { line.number_in("add_minutes") } else { 0 })
      == Int(row.added_minutes)
    and if line.cell("pressure") is some(pressure) {
      row.pressure is not none and row.pressure == parse_pressure(pressure)
    } else {
      row.pressure is none
    }
}

spec fn is_complete(row: Row) -> Bool {
  row.kind.pack is "raw" | "hot"
    and row.minutes >= 1
    and (row.pressure is not none) == (row.method is :dial_gauge | :weighted_gauge)
}

// The ranges don't overlap, so no number is accepted with both units.
spec fn has_pressure_in_range(row: Row) -> Bool {
  pressure = row.pressure else return true
  match pressure.unit {
    :psi => 0.01 <= pressure.amount <= 29.99
    :kpa => pressure.amount >= 30
  }
}

// The time is digits alone, and the pressure has no plus sign anywhere.
spec fn has_whole_settings(line: Line) -> Bool {
  (line.cell("minutes") is some(minutes) and every c in minutes.bytes { c is '0'..='9' })
    and if line.cell("pressure") is some(pressure) { not pressure.has('+') }
}

// The note reads as a whole number, of any size, with no minus sign.
spec fn has_minutes_in_note(line: Line) -> Bool {
  line.cell("note") is some(note) and parsed_int(note) is not none and not note.starts_with("-")
}
