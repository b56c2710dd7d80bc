// Reads a process table.
import ./altitude { Band }
import ./jars_file
import ./sheet { Line }
import ./tables { Method, Pressure, PressureAmount, PressureUnit, Row }

pub fn read(text: Str, file_name: Str) -> List<Row> {
  // A row has a time, and it has a pressure exactly if its method needs one.
  claim if succeeds {
    every row in result { is_complete(row) }
  }

  required = ["fruit", "pack", "size", "method", "altitude", "minutes"]
  sheet.read(text, required, ["add_minutes", "pressure"]).map(line => read_row(line, file_name))
}

spec fn is_complete(row: Row) -> Bool {
  row.minutes >= 1
    and (row.pressure is not none) == (row.method is :dial_gauge | :weighted_gauge)
    and if row.pressure is some(pressure) { pressure.amount > 0 }
}

fn read_row(line: Line, file_name: Str) -> Row {
  claim if succeeds { is_complete(result) }

  kind = jars_file.read_kind(line)
  if kind.pack is not "raw" | "hot" {
    fail line.mistake("pack must be raw, hot or preheated, not \"{kind.pack}\"")
  }

  method = line.get("method", tables.method_names, cell => Method.read(cell))
  band = line.get(
    "altitude",
    "like \"1001-3000 ft\", \"up to 305 m\" or \"above 6000 ft\"",
    cell => Band.read(cell),
  )
  minutes = read_minutes(line, "minutes")
  if minutes == 0 { fail line.mistake("minutes must be 1 or more") }
  added_minutes = if line.has("add_minutes") { read_minutes(line, "add_minutes") } else { 0 }
  pressure = read_pressure(line, method)
  Row { kind, band, method, pressure, minutes, added_minutes, origin: "{file_name}:{line.number}" }
}

fn read_minutes(line: Line, column: Str) -> u32 {
  line.get(column, "a whole number of minutes", cell => u32.of(try cell.to_int()))
}

fn read_pressure(line: Line, method: Method) -> Pressure? {
  if not method.uses_pressure {
    if line.has("pressure") {
      fail line.mistake("a {method.label} row can't have a pressure")
    }

    return none
  }

  pressure = line.get("pressure", "like \"11 psi\" or \"76 kPa\"", cell => parse_pressure(cell))
  if pressure.amount <= 0 { fail line.mistake("pressure must be more than 0") }
  pressure
}

fn parse_pressure(text: Str) -> Pressure? {
  lowered = text.lower_ascii()
  for unit in PressureUnit.all {
    if lowered.strip_suffix(unit.symbol.lower_ascii()) is some(number) {
      return Pressure { amount: try PressureAmount.read(number.trim()), unit }
    }
  }

  none
}
