// What all of the user's files share: CSV with a header row, and how names are compared.
part proofs/sheet

import csv
import unicode

const en_dash = '\u{2013}'

pub data Mistake { line: Int, message: Text }

// One row of a file. A pasted band, method or pressure is made plain, then the cells are trimmed,
// and the blank ones are left out.
pub type Line { pub readonly number: Int, cells: Map<Text, Text> }

spec fn tidied(column: Text, cell: Text) -> Text {
  // No real text is too large for `trim`, but a proof's can be.
  if cell.size > Size.max_items() { return cell }
  if column is "altitude" | "method" | "pressure" { plain_text(cell) } else { unicode.trim(cell) }
}

// A row may be passed over only if it has nothing but a note.
spec fn has_data(columns: [Text], row: [Text]) -> Bool {
  any at in 0..min(columns.size, row.size) {
    columns[at] != "note" and tidied(columns[at], row[at]) != ""
  }
}

// The line has each of the row's cells that isn't blank, under its own column, and nothing else.
spec fn has_cells_of(line: Line, columns: [Text], row: [Text]) -> Bool {
  row.size == columns.size
    and (every at in 0..row.size {
      tidied(columns[at], row[at]) == ""
        or line.cells.get(columns[at]) == tidied(columns[at], row[at])
    })
    and every column, cell in line.cells {
      cell != "" and any at in 0..row.size {
        columns[at] == column and tidied(columns[at], row[at]) == cell
      }
    }
}

spec fn are_lines_of(lines: [Line], columns: [Text], rows: [List<Text>]) -> Bool {
  kept = rows.filter(row => has_data(columns, row))
  lines.size == kept.size
    and every at in 0..lines.size { has_cells_of(lines[at], columns, kept[at]) }
}

// The lines are the rows under the header, in order. None is dropped, added or changed.
spec fn is_whole_sheet(lines: [Line], text: Str) -> Bool {
  if csv.rows(text, ',') returns rows {
    if rows.size == 0 {
      lines.size == 0
    } else if column_names(rows[0]) returns columns {
      are_lines_of(lines, columns, rows[1..])
    }
  }
}

spec fn has_known_columns(lines: [Line], required: [Str], optional: [Str]) -> Bool {
  every line in lines {
    every column, _ in line.cells {
      column == "note" or required.has(column) or optional.has(column)
    }
  }
}

// CSV joins lines only inside a cell, so if no cell has a line break, each row is one line.
spec fn has_rows_of_one_line(text: Str) -> Bool {
  if csv.rows(text, ',') returns rows {
    every row in rows { is_one_line(row) }
  }
}

spec fn is_one_line(row: [Text]) -> Bool {
  every cell in row { not cell.has('\n') and not cell.has('\r') }
}

// A line may be emptied only if it has nothing but spacing, a byte-order mark and its ending.
spec fn keeps_data(kept: [u8], line: [u8]) -> Bool {
  kept == line
    or ((kept == "" or kept == "\r")
      and every c in utf8_chars(line) { c is 0x20 | 0x09 | 0xa0 | 0x202f | 0xfeff | 0x0d })
}

spec fn has_same_data(kept: [List<u8>], lines: [List<u8>]) -> Bool {
  kept.size == lines.size and every at in 0..lines.size { keeps_data(kept[at], lines[at]) }
}

// A column that isn't listed is a mistake, because a misspelled "add_minutes" that was passed over
// would shorten every time in the file. Any file may have a "note" column.
pub fn read(text: Str, required: [Str], optional: [Str] = []) -> List<Line> {
  // `is_whole_sheet` says nothing of text that isn't CSV, so no error may be passed over.
  claim if succeeds {
    read_lines never failed and csv.named_reader never failed and csv.Reader.next never failed
  }

  claim if succeeds {
    is_whole_sheet(result, empty_blank_lines(text))
      and has_known_columns(result, required, optional)
  }

  // The harm: no line is read as part of another line's cell.
  claim if succeeds { has_rows_of_one_line(empty_blank_lines(text)) }

  emptied = empty_blank_lines(text)
  read_lines(emptied, required, optional) catch csv.ParseError(e) { fail explain(e, emptied) }
}

// The CSV reader only passes over a line that's empty. Every line break stays, for line numbers.
fn empty_blank_lines(text: Str) -> Text {
  // The harm: no line is added or lost, and none with data is changed.
  claim has_same_data(result.bytes.parts('\n'), text.bytes.parts('\n'))

  var emptied = ""
  spec lines = text.bytes.parts('\n')
  for at, line in text.split('\n') {
    invariant at <= lines.size and _rest.remaining() == lines[at..]
    invariant if at == 0 {
      emptied == ""
    } else {
      has_same_data(emptied.bytes.parts('\n'), lines[..at])
    }

    kept = empty_if_blank(line, at == 0)
    if at > 0 { emptied.push('\n') }
    emptied.add(kept)
  }

  emptied
}

// The line may end with the CR of a CRLF, and the first may start with a byte-order mark.
fn empty_if_blank(line: Str, is_first: Bool) -> Str {
  claim keeps_data(result, line)

  content = line.trim_suffix("\r")
  typed = if is_first { content.trim_prefix("\u{feff}") } else { content }
  if not typed.chars.all(c => c is ' ' | '\t' or is_no_break_space(c)) { return line }

  prove every c in utf8_chars(typed) { c is 0x20 | 0x09 | 0xa0 | 0x202f } by {
    prove typed.char_list().map(char => Int(u32(char))) == utf8_chars(typed)
  }

  line[content.size..]
}

fn is_no_break_space(c: Char) -> Bool { c is '\u{a0}' | '\u{202f}' }

// A quote that runs past its line often spoils the CSV further on, so that its cell is never read.
// The quote is the mistake to report.
fn explain(error: csv.ParseError, text: Str) -> Mistake {
  lines = text.lines()
  for at, line in lines.first_items(error.line) {
    has_break = line.has('\r') or at + 1 < lines.size or text.ends_with("\n")
    is_never_closed = error.kind == :unclosed_quote and error.line == at + 1
    if has_break and ends_in_quotes(line.cut('\r').0) and not is_never_closed {
      return broken_cell(at + 1)
    }
  }

  Mistake { line: error.line, message: "{error.kind.message()}" }
}

fn ends_in_quotes(line: Str) -> Bool {
  var reader = csv.reader_with_blank_lines(line, ',')
  _ = reader.next() catch e { return e.kind == :unclosed_quote }
  false
}

fn broken_cell(line: Int) -> Mistake { Mistake { line, message: "a cell must stay on one line" } }

// Stray quotes on two lines, such as ditto marks, make one quoted cell, which is valid CSV. The
// text can't show whether that was meant, so no cell may have a line break.
fn check_one_line(number: Int, row: [Text]) {
  if row.any(cell => cell.has('\n') or cell.has('\r')) { fail broken_cell(number) }
}

fn read_lines(text: Str, required: [Str], optional: [Str]) -> List<Line> {
  claim if succeeds {
    is_whole_sheet(result, text) and has_known_columns(result, required, optional)
  }

  claim if succeeds { has_rows_of_one_line(text) }

  var reader = csv.named_reader(text, ',')
  proof csv.table_splits_at_first_record(reader.names, csv.without_bom(text, true), ',')
  spec header = reader.names
  spec body = csv.table_of(reader.remaining(), ',')
  check_one_line(reader.line, reader.names)
  reader.rename_columns(name => normal_name(name))
  prove csv.are_nonempty_names_unique(reader.names)
  for name in reader.names {
    if not (name is "" | "note" or required.has(name) or optional.has(name)) {
      fail Mistake { line: reader.line, message: "unknown column \"{name}\"" }
    }
  }

  for name in required {
    if not reader.names.has(name) {
      fail Mistake { line: reader.line, message: "the header has no \"{name}\" column" }
    }
  }

  var lines = List<Line>()
  spec columns = reader.names
  prove every name in columns {
    name == "" or name == "note" or required.has(name) or optional.has(name)
  }

  spec var seen = List<List<Text>>()
  while reader.next() {
    invariant seen.size <= body.size and csv.table_of(reader.remaining(), ',') == body[seen.size..]

    // The rows seen so far are the text's first rows. Each is among the lines, if it has data.
    invariant csv.has_same_cells(seen, body[..seen.size])
    invariant are_lines_of(lines, columns, seen)
    invariant has_known_columns(lines, required, optional)
    invariant every row in seen { is_one_line(row) }

    check_one_line(reader.line, reader.row)
    line = read_line(reader.line, reader.names, reader.row)
    proof one_more_row(lines, columns, seen, line, reader.row)
    spec seen = seen + [reader.row]
    if line.cells.any((name, _) => name != "note") { lines.push(line) }
  }

  // Reading a row at a time has given the same rows as reading the whole text does.
  prove csv.has_same_cells(seen, body)
  prove if csv.rows(text, ',') returns rows and rows.size > 0 {
    rows[0] == header and rows[1..] == seen
  }

  lines
}

fn column_names(header: [Text]) -> List<Text> { header.map(name => normal_name(name)) }

fn read_line(number: Int, columns: [Text], row: [Text]) -> Line {
  proved require row.size == columns.size and csv.are_nonempty_names_unique(columns)
  claim if succeeds { has_cells_of(result, columns, row) and not result.has("") }

  var line = Line { number, cells: Map() }
  for at, name in columns {
    invariant has_cells_of(line, columns[..at], row[..at])

    cell: Text = if name is "altitude" | "method" | "pressure" {
      plain_text(row[at])
    } else {
      unicode.trim(row[at])
    }

    if cell.is_empty() { continue }
    if name.is_empty() {
      fail line.mistake("\"{cell}\" is in a column that has no name")
    }

    line.cells[name] = cell
  }

  line
}

// Returns a pasted cell as it would have been typed. It's trimmed last, since an invisible
// character can come before a space, and a cell with nothing else has to be blank.
fn plain_text(pasted: Str) -> Text {
  // The claims of `read` apply this to any cell, so it has to return.
  claim never panics
  claim terminates

  var text = ""
  for c in pasted.chars {
    invariant text.size + _rest.size <= pasted.size

    if is_invisible(c) { continue }
    text.push_char(if is_no_break_space(c) { ' ' } else if c == en_dash { '-' } else { c })
  }

  unicode.trim(text)
}

pub fn Line.mistake(self, message: Str) -> Mistake { Mistake { line: @number, message } }

pub spec fn Line.cell(self, column: Str) -> Text? { @cells.get(column) }

pub spec fn Line.name_in(self, column: Str) -> Text? { read_name(try @cell(column)) }

pub spec fn Line.number_in(self, column: Str) -> Int? { parsed_int(try @cell(column)) }

pub fn Line.has(self, column: Str) -> Bool { @cells.has(column) }

// Returns none if the cell is blank.
pub fn Line.find(self, column: Str) -> Str? { @cells.get(column) }

// Reads a cell that mustn't be blank. `expected` tells the user what `parse` accepts.
pub fn Line.get<T: Owned>(self, column: Str, expected: Str, parse: fn(Str) -> T?) -> T {
  cell = @cells.get(column) else fail @mistake("{column} is blank")
  parse(cell) else fail @mistake("{column} must be {expected}, not \"{cell}\"")
}

pub fn Line.name(self, column: Str) -> Text {
  @get(column, "a name on one line", cell => read_name(cell))
}

pub spec fn is_printable(name: Str) -> Bool {
  every c in name.chars.remaining() { not c.is_unsafe_to_print() }
}

// Names end up in the plan, where a line break or an escape code could fake a setting.
pub fn read_name(text: Str) -> Text? {
  claim if result is some(name) { name == normal_name(text) }
  claim (result is not none) == (normal_name(text) != "" and is_printable(normal_name(text)))

  // The harm: no control character gets through, and every escape code begins with one.
  claim if result is some(name) {
    every c in name.chars.remaining() { not (Int(c) < 0x20 or 0x7f <= Int(c) <= 0x9f) }
  }

  name = normal_name(text)
  if name.is_empty() or name.chars.any(c => c.is_unsafe_to_print()) { return none }
  name
}

// Only case, spacing and invisible characters are ignored. Matching names that are merely alike
// would be guessing.
fn normal_name(text: Str) -> Text {
  visible = unicode.split_where(text, is_invisible).join("")
  key = unicode.name_key(visible)

  // A tab or a line break isn't spacing. It stays in, so that the name is turned away.
  if key.chars.any(c => c.is_unsafe_to_print()) { return key }
  unicode.words(key).join(" ")
}

// A mark that reorders text does show, by what it does to its neighbors.
fn is_invisible(c: Char) -> Bool {
  unicode.is_default_ignorable(c) and not c.is_unsafe_to_print()
}
