// Reads a process table.
import ./altitude { Band }
import ./cells { is_about, read_kind, read_method }
import ./sheet { Layout, Line }
import ./tables { Method, Pressure, PressureAmount, PressureUnit, Row }

const layout = Layout {
  required: ["fruit", "pack", "size", "method", "altitude", "minutes"],
  optional: ["add_minutes", "pressure"],
  made_plain: ["method", "altitude", "pressure"],
}

pub fn read(text: Str, file_name: Str) -> List<Row> {
  // A broken file never passes for one with no rows.
  claim if sheet.read(text, layout) fails _ { fails }

  // A row has a known pack style and a time, and it has a pressure exactly if its method needs one.
  // That pressure is in its unit's range.
  claim if succeeds {
    every row in result { is_complete(row) }
  }

  // Each line becomes one row, so none that disagrees with another can go unseen.
  claim if succeeds and sheet.read(text, layout) returns lines {
    result.size == lines.size and every at in 0..lines.size { is_copy_of(result[at], lines[at]) }
  }

  // The harm: no adjustment passes for the whole time or pressure, whichever jars the row is for.
  claim if succeeds and sheet.read(text, layout) returns lines {
    every line in lines { has_whole_settings(line) }
  }

  // The harm: no minutes are lost because they were typed under note.
  claim if succeeds and sheet.read(text, layout) returns lines {
    every line in lines { not has_minutes_in_note(line) }
  }

  sheet.read(text, layout).map(line => read_row(line, file_name))
}

// Each of the row's values comes from its own cell. Only a blank adjustment has a default.
spec fn is_copy_of(row: Row, line: Line) -> Bool {
  is_about(line, row.kind)
    and (line.cell("method") is some(method) and Method.read(method) == row.method)
    and (line.cell("altitude") is some(band) and Band.read(band) == row.band)
    and line.number_in("minutes") == Int(row.minutes)
    and (if line.has("add_minutes") { line.number_in("add_minutes") } else { 0 })
      == Int(row.added_minutes)
    and if line.cell("pressure") is some(pressure) {
      row.pressure is not none and row.pressure == parse_pressure(pressure)
    } else {
      row.pressure is none
    }
}

spec fn is_complete(row: Row) -> Bool {
  row.kind.pack is "raw" | "hot"
    and row.minutes >= 1
    and (row.pressure is not none) == (row.method is :dial_gauge | :weighted_gauge)
    and if row.pressure is some(pressure) { is_in_range(pressure) }
}

// The ranges don't overlap, so no number is accepted with both units.
spec fn is_in_range(pressure: Pressure) -> Bool {
  match pressure.unit {
    :psi => 0.01 <= pressure.amount <= 29.99
    :kpa => pressure.amount >= 30
  }
}

// The time is digits alone, and the pressure has no plus sign anywhere.
spec fn has_whole_settings(line: Line) -> Bool {
  (line.cell("minutes") is some(minutes) and every c in minutes.bytes { c is '0'..='9' })
    and if line.cell("pressure") is some(pressure) { not pressure.has('+') }
}

// The note reads as a whole number, of any size, with no minus sign.
spec fn has_minutes_in_note(line: Line) -> Bool {
  line.cell("note") is some(note) and parsed_int(note) is not none and not note.starts_with("-")
}

fn read_row(line: Line, file_name: Str) -> Row {
  claim if succeeds { is_complete(result) and is_copy_of(result, line) }
  claim if succeeds { has_whole_settings(line) and not has_minutes_in_note(line) }

  kind = read_kind(line)
  if kind.pack is not "raw" | "hot" {
    fail line.mistake("pack must be raw, hot or preheated, not \"{kind.pack}\"")
  }

  method = read_method(line)
  band = line.get(
    "altitude",
    "like \"1001-3000 ft\", \"up to 305 m\" or \"above 6000 ft\"",
    cell => Band.read(cell),
  )
  check_no_plus(line, "minutes", "give the time, and put what's added under add_minutes")
  minutes = read_minutes(line, "minutes")
  if minutes == 0 { fail line.mistake("minutes must be 1 or more") }
  added_minutes = if line.has("add_minutes") { read_minutes(line, "add_minutes") } else { 0 }
  pressure = read_pressure(line, method)
  check_note(line)
  Row { kind, band, method, pressure, minutes, added_minutes, origin: "{file_name}:{line.number}" }
}

// Sources write an adjustment for altitude as "+5", which would read as a whole setting of 5.
fn check_no_plus(line: Line, column: Str, advice: Str) {
  if line.find(column) is some(cell) and cell.has('+') {
    fail line.mistake("{column} can't have a plus sign, as in \"{cell}\": {advice}")
  }
}

// With one comma too many, the minutes to add land under note.
fn check_note(line: Line) {
  note = line.find("note") else return
  digits = note.trim_prefix("+")
  if not digits.is_empty() and digits.bytes.all(c => c.is_digit()) {
    advice = "put added minutes under add_minutes, or add a word to the note"
    fail line.mistake("note can't be just a number, as in \"{note}\": {advice}")
  }
}

fn read_minutes(line: Line, column: Str) -> u32 {
  line.get(column, "a whole number of minutes", cell => u32.of(try cell.to_int()))
}

fn read_pressure(line: Line, method: Method) -> Pressure? {
  if not method.uses_pressure {
    if line.has("pressure") {
      fail line.mistake("a {method.label} row can't have a pressure")
    }

    return none
  }

  check_no_plus(line, "pressure", "give the whole pressure at this altitude")
  pressure = line.get("pressure", "like \"11 psi\" or \"76 kPa\"", cell => parse_pressure(cell))
  if pressure.amount <= 0 { fail line.mistake("pressure must be more than 0") }
  check_unit(line, pressure)
  pressure
}

// Either the number or the unit could be the slip, so the unit is never changed to fit.
fn check_unit(line: Line, pressure: Pressure) {
  (amounts, unit) = if pressure.amount < 30 {
    ("under 30", PressureUnit.psi)
  } else {
    ("of 30 or more", PressureUnit.kpa)
  }

  if pressure.unit != unit {
    typed = line.find("pressure") else panic("the pressure was read from this cell")
    rule = "a pressure {amounts} must be in {unit.symbol}"
    fail line.mistake("{rule}, not \"{typed}\": check its number and unit")
  }
}

fn parse_pressure(text: Str) -> Pressure? {
  lowered = text.lower_ascii()
  for unit in PressureUnit.all {
    if lowered.strip_suffix(unit.symbol.lower_ascii()) is some(number) {
      return Pressure { amount: try PressureAmount.read(number.trim()), unit }
    }
  }

  none
}
