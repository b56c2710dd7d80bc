// Reads CSV with a header row, which is the form of all of the user's files.
part proofs/sheet

import csv
import unicode
import ./blank_lines { empty_blank_lines }
import ./names { normal_name, read_name }
import ./pasted { plain_text }
import ./stray_quotes

pub data Mistake { line: Int, message: Text }

// The columns of one kind of file. Any file may have a "note" column too.
pub data Layout {
  required: [Str],
  optional: [Str] = [],
  made_plain: [Str] = [],  // The columns in which pasted text is read as if it were typed.
}

// One row of a file. Its cells are trimmed, or made plain where the layout says so, and the blank
// ones are left out.
pub type Line { pub readonly number: Int, cells: Map<Text, Text> }

pub fn Line.mistake(self, message: Str) -> Mistake { Mistake { line: @number, message } }

// The mistake for a cell that doesn't hold what its column should.
pub fn Line.misfit(self, column: Str, expected: Str, cell: Str) -> Mistake {
  @mistake("{column} must be {expected}, not \"{cell}\"")
}

pub fn Line.has(self, column: Str) -> Bool { @cells.has(column) }

// Returns none if the cell is blank.
pub fn Line.find(self, column: Str) -> Str? { @cells.get(column) }

// Returns a cell that mustn't be blank.
pub fn Line.filled(self, column: Str) -> Str {
  @find(column) else fail @mistake("{column} is blank")
}

// Reads a cell that mustn't be blank. `expected` tells the user what `parse` accepts.
pub fn Line.get<T: Owned>(self, column: Str, expected: Str, parse: fn(Str) -> T?) -> T {
  cell = @filled(column)
  parse(cell) else fail @misfit(column, expected, cell)
}

pub fn Line.name(self, column: Str) -> Text {
  @get(column, "a name on one line", cell => read_name(cell))
}

pub spec fn Line.cell(self, column: Str) -> Text? { @cells.get(column) }

pub spec fn Line.name_in(self, column: Str) -> Text? { read_name(try @cell(column)) }

pub spec fn Line.number_in(self, column: Str) -> Int? { parsed_int(try @cell(column)) }

// A column that isn't listed is a mistake, because a misspelled "add_minutes" that was passed over
// would shorten every time in the file.
pub fn read(text: Str, layout: Layout) -> List<Line> {
  // `is_whole_sheet` says nothing of text that isn't CSV, so no error may be passed over.
  claim if succeeds {
    read_lines never failed and csv.named_reader never failed and csv.Reader.next never failed
  }

  claim if succeeds {
    is_whole_sheet(result, empty_blank_lines(text), layout) and has_known_columns(result, layout)
  }

  // The harm: no line is read as part of another line's cell.
  claim if succeeds { has_rows_of_one_line(empty_blank_lines(text)) }

  emptied = empty_blank_lines(text)
  read_lines(emptied, layout) catch csv.ParseError(e) { fail explain(e, emptied) }
}

fn read_lines(text: Str, layout: Layout) -> List<Line> {
  claim if succeeds {
    is_whole_sheet(result, text, layout) and has_known_columns(result, layout)
  }

  claim if succeeds { has_rows_of_one_line(text) }

  var reader = csv.named_reader(text, ',')
  proof csv.table_splits_at_first_record(reader.names, csv.without_bom(text, true), ',')
  spec header = reader.names
  spec body = csv.table_of(reader.remaining(), ',')
  check_one_line(reader.line, reader.names)
  reader.rename_columns(name => normal_name(name))
  prove csv.are_nonempty_names_unique(reader.names)
  for name in reader.names {
    if not (name is "" | "note" or layout.required.has(name) or layout.optional.has(name)) {
      fail Mistake { line: reader.line, message: "unknown column \"{name}\"" }
    }
  }

  for name in layout.required {
    if not reader.names.has(name) {
      fail Mistake { line: reader.line, message: "the header has no \"{name}\" column" }
    }
  }

  var lines = List<Line>()
  spec columns = reader.names
  prove every name in columns {
    name == "" or name == "note" or layout.required.has(name) or layout.optional.has(name)
  }

  spec var seen = List<List<Text>>()
  while reader.next() {
    invariant seen.size <= body.size and csv.table_of(reader.remaining(), ',') == body[seen.size..]

    // The rows seen so far are the text's first rows. Each is among the lines, if it has data.
    invariant csv.has_same_cells(seen, body[..seen.size])
    invariant are_lines_of(lines, columns, seen, layout)
    invariant has_known_columns(lines, layout)
    invariant every row in seen { is_one_line(row) }

    check_one_line(reader.line, reader.row)
    line = read_line(reader.line, reader.names, reader.row, layout)
    proof one_more_row(lines, columns, seen, line, reader.row, layout)
    spec seen = seen + [reader.row]
    if line.cells.any((name, _) => name != "note") { lines.push(line) }
  }

  // Reading a row at a time has given the same rows as reading the whole text does.
  prove csv.has_same_cells(seen, body)
  prove if csv.rows(text, ',') returns rows and rows.size > 0 {
    rows[0] == header and rows[1..] == seen
  }

  lines
}

fn read_line(number: Int, columns: [Text], row: [Text], layout: Layout) -> Line {
  proved require row.size == columns.size and csv.are_nonempty_names_unique(columns)
  claim if succeeds {
    has_cells_of(result, columns, row, layout) and not result.has("")
  }

  var line = Line { number, cells: Map() }
  for at, name in columns {
    invariant has_cells_of(line, columns[..at], row[..at], layout)

    cell: Text = if layout.made_plain.has(name) {
      plain_text(row[at])
    } else {
      unicode.trim(row[at])
    }

    if cell.is_empty() { continue }
    if name.is_empty() {
      fail line.mistake("\"{cell}\" is in a column that has no name")
    }

    line.cells[name] = cell
  }

  line
}

// Stray quotes on two lines, such as ditto marks, make one quoted cell, which is valid CSV. The
// text can't show whether that was meant, so no cell may have a line break.
fn check_one_line(number: Int, row: [Text]) {
  if row.any(cell => cell.has('\n') or cell.has('\r')) { fail broken_cell(number) }
}

fn broken_cell(line: Int) -> Mistake { Mistake { line, message: "a cell must stay on one line" } }

fn explain(error: csv.ParseError, text: Str) -> Mistake {
  if stray_quotes.find_line(error, text) is some(line) { return broken_cell(line) }
  Mistake { line: error.line, message: "{error.kind.message()}" }
}

// The rest defines the terms that the claims above use.

spec fn tidied(column: Text, cell: Text, layout: Layout) -> Text {
  // No real text is too large for `trim`, but a proof's can be.
  if cell.size > Size.max_items() { return cell }
  if layout.made_plain.has(column) { plain_text(cell) } else { unicode.trim(cell) }
}

// A row may be passed over only if it has nothing but a note.
spec fn has_data(columns: [Text], row: [Text], layout: Layout) -> Bool {
  any at in 0..min(columns.size, row.size) {
    columns[at] != "note" and tidied(columns[at], row[at], layout) != ""
  }
}

// The line has each of the row's cells that isn't blank, under its own column, and nothing else.
spec fn has_cells_of(line: Line, columns: [Text], row: [Text], layout: Layout) -> Bool {
  row.size == columns.size
    and (every at in 0..row.size {
      tidied(columns[at], row[at], layout) == ""
        or line.cells.get(columns[at]) == tidied(columns[at], row[at], layout)
    })
    and every column, cell in line.cells {
      cell != "" and any at in 0..row.size {
        columns[at] == column and tidied(columns[at], row[at], layout) == cell
      }
    }
}

spec fn are_lines_of(lines: [Line], columns: [Text], rows: [List<Text>], layout: Layout) -> Bool {
  kept = rows.filter(row => has_data(columns, row, layout))
  lines.size == kept.size
    and every at in 0..lines.size { has_cells_of(lines[at], columns, kept[at], layout) }
}

// The lines are the rows under the header, in order. None is dropped, added or changed.
spec fn is_whole_sheet(lines: [Line], text: Str, layout: Layout) -> Bool {
  if csv.rows(text, ',') returns rows {
    if rows.size == 0 {
      lines.size == 0
    } else if column_names(rows[0]) returns columns {
      are_lines_of(lines, columns, rows[1..], layout)
    }
  }
}

fn column_names(header: [Text]) -> List<Text> { header.map(name => normal_name(name)) }

spec fn has_known_columns(lines: [Line], layout: Layout) -> Bool {
  every line in lines {
    every column, _ in line.cells {
      column == "note" or layout.required.has(column) or layout.optional.has(column)
    }
  }
}

// CSV joins lines only inside a cell, so if no cell has a line break, each row is one line.
spec fn has_rows_of_one_line(text: Str) -> Bool {
  if csv.rows(text, ',') returns rows {
    every row in rows { is_one_line(row) }
  }
}

spec fn is_one_line(row: [Text]) -> Bool {
  every cell in row { not cell.has('\n') and not cell.has('\r') }
}
