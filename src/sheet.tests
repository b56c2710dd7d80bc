import ./reader_helpers { outcome, with_cell }

const jar_columns: [Str] = ["fruit", "pack", "size", "count"]
const jar_layout = Layout { required: jar_columns }
const fruit_layout = Layout { required: ["fruit"] }

// Returns how many rows were read, or none if the file has a mistake.
fn count_read(note_at: Int, rows: [List<Text>]) -> Int? {
  header = with_cell(jar_columns, note_at, "note")
  text = header.join(",") + "\n" + rows.map(row => row.join(",")).join("\n")
  lines = read(text, jar_layout) catch _ { return none }
  lines.size
}

test "wherever two stray quotes join two rows, the run stops" {
  note_at = each(0..=4)
  note = each("", "ripe", "ripe, soft", "a, b, c, d, e")
  plain = with_cell(["figs", "raw", "pint", "1"], note_at, note)
  for opens in 0..=4 {
    for closes in 0..=4 {
      for count in 2..=3 {
        var rows = List.filled(count, plain)
        rows[0][opens] = "\"{plain[opens]}"
        rows[count - 1][closes] = "{plain[closes]}\""
        expect count_read(note_at, rows) is none

        // The quotes don't hide a row that has lost a cell, either.
        for lost in 0..=4 {
          var short = copy rows
          _ = short[1].remove(lost)
          expect count_read(note_at, short) is none
        }
      }
    }
  }
}

test "a real note has to be on one line too, in any column" {
  note_at = each(0..=4)
  note = each("for Ann\nand Bo", "for Ann,\nBo,\nCy,\nDi,\nand Ed", "ripe, soft\r\nred, small\n")
  row = with_cell(["figs", "raw", "pint", "1"], note_at, "\"{note}\"")
  expect count_read(note_at, [row]) is none
  expect count_read(note_at, [row.map(cell => cell.lines().join(" "))]) == 1
}

table Cell | typed: Str {
  blank    | ""
  plain    | "figs"
  quoted   | `"ripe, 1/2"" across"`
  opening  | `"Old Book`
  closing  | `1/2"`
  ditto    | `"`
  two      | "figs,ripe"
}

table Ending | typed: Str {
  lf         | "\n"
  crlf       | "\r\n"
}

// A line with no second cell is a blank line, or one that's too short.
type Typed = List<(Cell, Cell?, Ending)> where it.size <= 5

// Returns each row's line and cells, or else the mistake.
fn reading(text: Str) -> (List<(Int, Map<Text, Text>)>, Mistake?) {
  outcome(() => read(text, fruit_layout).map(line => (line.number, line.cells)))
}

fn typed_lines(typed: [(Cell, Cell?, Ending)]) -> List<Text> {
  typed.map(((first, second, ending)) => {
    rest = if second is some(cell) { ",{cell.typed}" } else { "" }
    "{first.typed}{rest}{ending.typed}"
  })
}

fn check_line_by_line(typed: [(Cell, Cell?, Ending)]) {
  lines = typed_lines(typed)
  (rows, mistake) = reading("fruit,note\n" + lines.join(""))

  // Each line is read with blank lines in place of the others. A quote that's left open then has a
  // different message, so only the mistakes' lines are compared.
  alone = List.filled_by(lines.size, at => reading("fruit,note\n" + "\n".repeat(at) + lines[at]))
  expect mistake?.line == alone.filter_map(one => one.1?.line).first()
  if mistake is none { expect rows == alone.flat_map(one => one.0) }
}

test "a file reads as its lines do, each by itself" (typed: Typed) { check_line_by_line(typed) }

test "no line changes how the next is read" {
  seconds = [none] + Cell.all.map(cell => some(cell))
  for a in Cell.all {
    for b in seconds {
      for c in Cell.all {
        for d in seconds { check_line_by_line([(a, b, :lf), (c, d, :lf)]) }
      }
    }
  }
}

table Space | typed: Str {
  plain     | " "
  tab       | "\t"
  no_break  | "\u{a0}"
  narrow    | "\u{202f}"
}

type Spaces = List<Space> where it.size <= 4

// A blank line, and how many of the file's other lines come before it.
data Blank { after: u8, spaces: Spaces, ending: Ending }
type Blanks = List<Blank> where it.size <= 6

test "blank lines change nothing but line numbers" (
  typed: Typed,
  blanks: Blanks,
  unfinished: Spaces,
  has_bom: Bool,
) {
  lines = ["fruit,note\n"] + typed_lines(typed)
  var text = "", numbers = List<Int>()
  for at in 0..=lines.size {
    for blank in blanks.filter(blank => Int(blank.after) % (lines.size + 1) == at) {
      text.add(blank.spaces.map(space => space.typed).join("") + blank.ending.typed)
    }

    numbers.push(text.count("\n") + 1)
    text.add(lines.get(at) else unfinished.map(space => space.typed).join(""))
  }

  (rows, mistake) = reading(lines.join(""))
  expect reading(if has_bom { "\u{feff}{text}" } else { text })
    == (
      rows.map(((number, cells)) => (numbers[number - 1], cells)),
      mistake.map(found => Mistake { ..found, line: numbers[found.line - 1] }),
    )
}

test "a line with anything else among its spaces isn't passed over" {
  for code in 0..=0xffff {
    c = Char.of(u32(code)) else continue
    if c == '\n' or Space.all.any(space => space.typed == "{c}") { continue }

    for line in ["{c} ", " {c} ", "\u{a0}{c}\r"] {
      expect reading("fruit,note,\n{line}\nfigs,,\n").1?.line == 2
    }
  }

  // Quotes make a cell, even of nothing but spaces.
  expect reading("fruit,note\n{each(`""`, `"  "`)}\n").1?.line == 2
}

test "a line break in any cell is reported at the line on which its quote opens" {
  (before, after) = each(("", ""), ("a", ""), ("", "b"), (" ", " "), ("a,\"\",a", "b,b,b,b,b"))
  broken = "\"{before}{each("\n", "\r", "\r\n", "\n\n")}{after}\""
  header = ["fruit", "pack", "size", "count", "note", ""]
  rows = [header, ["figs", "raw", "pint", "1", "\"a, b\"", ""], ["", "", "", "", "", ""]]
  for row in 0..rows.size {
    for column in 0..header.size {
      // A swallowed line often leaves the row with other faults, which mustn't be blamed.
      for cell in ["{broken}", "{broken}x", "{broken},x", "{broken},{broken}", "{broken},x\""] {
        var cells = rows.map(given => given.map(text => "{text}"))
        cells[row][column] = cell
        text = "\u{feff}\n" + cells.map(line => line.join(",")).join("\r\n\n")
        expect read(text, jar_layout) fails Mistake {
          line: 2 + 2 * row,
          message: "a cell must stay on one line",
        }
      }
    }
  }
}

test "a mistake that no line break caused keeps its own message" {
  (line, message) = each(
    ("figs,1/2\"", "an unquoted cell contains a quote"),
    ("\u{feff}\"figs,", "an unquoted cell contains a quote"),
    ("figs,\"a\"b", "there's text after a cell's closing quote"),
    ("figs,a\rb", "a CR isn't followed by an LF"),
    ("\"figs\"", "a row has a different number of cells than the header"),
  )
  text = "fruit,note\n{line}\n{each("", "figs,\"a\nb\"\n")}"
  expect read(text, fruit_layout) fails Mistake { line: 2, message }
}

test "a quote that's left open where the file ends holds no line break" {
  (line, message) = each(
    ("figs,\"a", "a quote isn't closed"),
    ("figs,,\"a", "a row has a different number of cells than the header"),
  )
  expect read("fruit,note\n{line}", fruit_layout) fails Mistake { line: 2, message }
}
