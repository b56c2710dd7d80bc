// What the jars file and the table files share: CSV with a header row, and how names are compared.
import csv
import unicode

pub data Mistake { line: Int, message: Text }

// One row of a file. Its cells are trimmed, and the blank ones are left out.
pub type Line { pub readonly number: Int, cells: Map<Text, Text> }

// A column that isn't listed is a mistake, because a misspelled "add_minutes" that was passed over
// would shorten every time in the file. Any file may have a "note" column.
pub fn read(text: Str, required: [Str], optional: [Str] = []) -> List<Line> {
  read_lines(text, required, optional) catch csv.ParseError(e) {
    fail Mistake { line: e.line, message: "{e.kind.message()}" }
  }
}

fn read_lines(text: Str, required: [Str], optional: [Str]) -> List<Line> {
  var reader = csv.named_reader(text, ',')
  reader.rename_columns(name => normal_name(name))
  for name in reader.names {
    if not (name is "" | "note" or required.has(name) or optional.has(name)) {
      fail Mistake { line: reader.line, message: "unknown column \"{name}\"" }
    }
  }

  for name in required {
    if not reader.names.has(name) {
      fail Mistake { line: reader.line, message: "the header has no \"{name}\" column" }
    }
  }

  var lines = List<Line>()
  while reader.next() {
    var line = Line { number: reader.line, cells: Map() }
    for at, name in reader.names {
      cell = unicode.trim(reader.row[at])
      if cell.is_empty() { continue }
      if name.is_empty() {
        fail line.mistake("\"{cell}\" is in a column that has no name")
      }

      line.cells[name] = cell
    }

    if line.cells.any((name, _) => name != "note") { lines.push(line) }
  }

  lines
}

pub fn Line.mistake(self, message: Str) -> Mistake { Mistake { line: @number, message } }

pub fn Line.has(self, column: Str) -> Bool { @cells.has(column) }

// Reads a cell that mustn't be blank. `expected` tells the user what `parse` accepts.
pub fn Line.get<T: Owned>(self, column: Str, expected: Str, parse: fn(Str) -> T?) -> T {
  cell = @cells.get(column) else fail @mistake("{column} is blank")
  parse(cell) else fail @mistake("{column} must be {expected}, not \"{cell}\"")
}

pub fn Line.name(self, column: Str) -> Text {
  @get(column, "a name on one line", cell => read_name(cell))
}

// Names end up in the plan, where a line break or an escape code could fake a setting.
pub fn read_name(text: Str) -> Text? {
  name = normal_name(text)
  if name.is_empty() or name.chars.any(c => c.is_unsafe_to_print()) { return none }
  name
}

// Only case and spacing are ignored. Matching names that are merely alike would be guessing.
fn normal_name(text: Str) -> Text {
  unicode.name_key(text).split(' ').filter(word => not word.is_empty()).join(" ")
}
