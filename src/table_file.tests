import unicode
import ./altitude { Altitude }
import ./jars { Kind }
import ./names { read_name }
import ./reader_helpers { mistake, outcome }

const header = "fruit,pack,size,method,altitude,minutes,add_minutes,pressure\n"
const noted_header = header.replace("\n", ",note\n")

fn read_rows(rows: Str) -> List<Row> { read(header + rows, "t.csv") }
fn read_noted(rows: Str) -> List<Row> { read(noted_header + rows, "t.csv") }

test "each cell goes to its own field" {
  row = Row {
    kind: Kind { fruit: "figs", pack: "hot", size: "pint" },
    band: :above(Altitude { amount: 300, unit: :meters }),
    method: :dial_gauge,
    pressure: Pressure { amount: 12.5, unit: :psi },
    minutes: 8,
    added_minutes: 2,
    origin: "t.csv:2",
  }

  expect read(header + "Figs,preheated,pint,Dial gauge,above 300 m,8,+2,12.5 PSI", "t.csv") == [row]
}

test "the adjustment columns can be left out" {
  rows = read("fruit,pack,size,method,altitude,minutes\nfigs,raw,pint,steam,0-9 ft,20", "t.csv")
  expect rows.map(row => (row.minutes, row.added_minutes, row.pressure)) == [(20, 0, none)]
}

test "a misspelled adjustment column isn't passed over" {
  expect read(header.replace("add_minutes", "add_minute"), "t.csv") fails sheet.Mistake {
    line: 1,
    message: "unknown column \"add_minute\"",
  }
}

test "a row needs a known pack style, a known method and a clear band" {
  expect mistake(() => read_rows("figs,dry,pint,steam,0-9 ft,20,,"))
    == "2: pack must be raw, hot or preheated, not \"dry\""
  expect mistake(() => read_rows("figs,raw,pint,oven,0-9 ft,20,,"))
    == "2: method must be one of water-bath, steam, dial-gauge, weighted-gauge, not \"oven\""
  expect mistake(() => read_rows("figs,raw,pint,steam,,20,,")) == "2: altitude is blank"
  expect mistake(() => read_rows("figs,raw,pint,steam,0-1000,20,,"))
    .starts_with("2: altitude must be like")
}

test "a row with one cell blank, or only one filled, isn't passed over" {
  cells = ["figs", "raw", "pint", "dial-gauge", "0-9 ft", "20", "5", "11 psi"]
  chosen = each(0..cells.size)
  alone = List.filled_by(cells.size, at => if at == chosen { cells[at] } else { "" })
  expect mistake(() => read_rows(alone.join(",")))
    == if chosen == 0 { "2: pack is blank" } else { "2: fruit is blank" }

  column = header.trim().split(',').list()[chosen]
  others = List.filled_by(cells.size, at => if at == chosen { "" } else { cells[at] })
  expect mistake(() => read_rows(others.join(",")))
    == if column == "add_minutes" { "no mistake" } else { "2: {column} is blank" }
}

test "a row needs a time, which an adjustment can't shorten" {
  expect mistake(() => read_rows("figs,raw,pint,steam,0-9 ft,,5,")) == "2: minutes is blank"
  expect mistake(() => read_rows("figs,raw,pint,steam,0-9 ft,0,5,"))
    == "2: minutes must be 1 or more"
  bad = each("-5", "7.5", "10-15", "4294967296")
  expect mistake(() => read_rows("figs,raw,pint,steam,0-9 ft,{bad},,"))
    == "2: minutes must be a whole number of minutes, not \"{bad}\""
  expect mistake(() => read_rows("figs,raw,pint,steam,0-9 ft,20,{bad},"))
    == "2: add_minutes must be a whole number of minutes, not \"{bad}\""
}

test "a pressure goes with a pressure method, and only with one" {
  expect mistake(() => read_rows("figs,raw,pint,weighted-gauge,0-9 ft,8,,"))
    == "2: pressure is blank"
  expect mistake(() => read_rows("figs,raw,pint,water-bath,0-9 ft,8,,5 psi"))
    == "2: a water-bath row can't have a pressure"
}

test "a pressure is positive, has a unit and is never rounded" {
  expect mistake(() => read_rows("figs,raw,pint,dial-gauge,0-9 ft,8,,{each("0", "-5")} kPa"))
    == "2: pressure must be more than 0"
  bad = each("11", "psi", "1 bar", "10.004 psi")
  expect mistake(() => read_rows("figs,raw,pint,dial-gauge,0-9 ft,8,,{bad}"))
    == "2: pressure must be like \"11 psi\" or \"76 kPa\", not \"{bad}\""
}

test "a pressure is read with its own digits and unit" (hundredths: u16, is_metric: Bool) {
  amount = "{hundredths / 100}.{Int(hundredths % 100).zero_pad(2)}"
  pressure = parse_pressure("{amount} {if is_metric { "kPa" } else { "psi" }}")
  expect pressure?.amount.text() == amount
  expect pressure?.unit == if is_metric { :kpa } else { :psi }
}

test "a plus sign is a mistake in a time or a pressure, however the number is written" {
  minutes = each("+20", " +020", "+0", "+ 5", "20+5")
  expect mistake(() => read_rows("figs,raw,pint,steam,0-9 ft,{minutes},{each("", "5")},"))
    .starts_with("2: minutes can't have a plus sign, as in \"{minutes.trim()}\": ")
  pressure = each("+.5psi", "+76 kPa", "1.1e+1 psi", "11 psi +2")
  expect mistake(() => read_rows("figs,raw,pint,weighted-gauge,0-9 ft,8,,{pressure}"))
    .starts_with("2: pressure can't have a plus sign, as in \"{pressure}\": ")
}

test "a note that's only a number is a mistake, whatever add_minutes holds" {
  note = each("", "+") + each("0", "5", "007", "9".repeat(40))
  row = "figs,raw,pint,steam,0-9 ft,20,{each("", "0", "5")},,"
  expect mistake(() => read_noted(row + each(note, " {note}\u{a0}", "\"{note}\"")))
    .starts_with("2: note can't be just a number, as in \"{note}\": ")

  // A row with nothing but a note isn't a process.
  expect read_noted(",,,,,,,,{note}") == []
}

test "any other note is ignored" {
  row = "figs,raw,pint,steam,0-9 ft,20,,"
  note = each("page 5", "add 5", "5 min", "-5", "5.5", "1e1", "+", "++5", "+ 5", "5+", "5 5", "٥")
  expect read_noted("{row},{note}") == read_rows(row)
}

test "each amount is a good pressure in just one unit, which is kept" {
  (amount, good, bad) = each(
    (each("0.01", "11", "29.99", "2999e-2"), PressureUnit.psi, PressureUnit.kpa),
    (each("30", "30.00", "3e1", "76", "1000"), PressureUnit.kpa, PressureUnit.psi),
  )
  row = "figs,raw,pint,{each("dial-gauge", "weighted-gauge")},0-9 ft,8,,{amount}"
  expect read_rows("{row} {good.symbol}")[0].pressure?.unit == good
  expect mistake(() => read_rows("{row} {bad.symbol}"))
    .contains(" must be in {good.symbol}, not \"{amount} {bad.symbol}\": ")
}

table Hidden  | typed: Str {
  soft_hyphen | "\u{ad}"
  zero_width  | "\u{200b}"
  word_joiner | "\u{2060}"
  order_mark  | "\u{feff}"
  selector    | "\u{e0100}"
}

// What pasting does at one place in a cell. `space` is used in place of a space.
data Paste { hidden: Hidden?, has_en_dash: Bool, space: Space }

table Space | typed: Str {
  plain     | " "
  no_break  | "\u{a0}"
  narrow    | "\u{202f}"
}

type Pastes = List<Paste> where 1 <= it.size <= 5

fn pasted(plain: Str, pastes: [Paste]) -> Text {
  var text = ""
  for at in 0..=plain.size {
    paste = pastes[at % pastes.size]
    text.add(paste.hidden?.typed else "")
    text.add(match plain[at..].first_bytes(1) {
      " " => paste.space.typed
      "-" if paste.has_en_dash => "\u{2013}"
      other => other
    })
  }

  text
}

test "a pasted cell means what the plain one does, whether that's good, blank or a mistake" (
  pastes: Pastes,
) {
  rows = [
    ("water-bath", "0-3000 ft", ""),
    (" Water Bath ", " -400 - -10 m ", " "),
    ("dial-gauge", "up to 305 m", "11 psi"),
    ("weighted gauge", "above 6000 ft", " 75.5 kPa "),
    ("", "0-9 ft", ""),
    ("waterbath", "0-9 ft", ""),
    ("steam", "", ""),
    ("steam", "1 001-3 000 ft", ""),
    ("steam", "0-9 ft", "11 psi"),
  ]
    + ["", "+2 psi", "-5 psi", "11 kPa", "76 psi", "1 000 kPa"].map(
      bad => ("dial-gauge", "0-9 ft", bad)
    )

  for (method, band, pressure) in rows {
    cells = "{pasted(method, pastes)},{pasted(band, pastes)},20,,{pasted(pressure, pastes)}"
    expect outcome(() => read_noted("figs,raw,pint,{cells},"))
      == outcome(() => read_noted("figs,raw,pint,{method},{band},20,,{pressure},"))
  }

  blank = pasted("", pastes)
  expect outcome(() => read_noted(",,,{blank},{blank},,,{blank},only a note")) == ([], none)
}

test "a band ignores just the characters that a name does" {
  row = "figs,raw,pint,steam,0-3000 ft,20,,,"
  plain = outcome(() => read_noted(row))
  for code in 0..=0x10_ffff {
    c = Char.of(u32(code)) else continue
    if code > 0x3000 and not unicode.is_default_ignorable(c) { continue }

    is_ignored = read_name("3{c}000") == "3000"
    expect (outcome(() => read_noted(row.replace("3000", "3{c}000"))) == plain) == is_ignored
  }
}

test "a thousands separator, or a dash that isn't an en dash, is still a mistake" {
  band = each(
    "0-3{each(" ", "\u{a0}", "\u{202f}", "\u{2009}", ".")}000 ft",
    "0{each("\u{ad}", "\u{2011}", "\u{2014}", "\u{2212}")}3000 ft",
  )
  expect mistake(() => read_rows("figs,raw,pint,steam,{band},20,,"))
    .starts_with("2: altitude must be like")
}
