// Traces an error in CSV back to the stray quote that caused it.
import csv

// A quote that runs past its line often spoils the CSV further on, so that its cell is never read.
// Returns the line on which such a quote opens, or none if the error has another cause.
pub fn find_line(error: csv.ParseError, text: Str) -> Int? {
  lines = text.lines()
  for at, line in lines.first_items(error.line) {
    has_break = line.has('\r') or at + 1 < lines.size or text.ends_with("\n")
    is_never_closed = error.kind == :unclosed_quote and error.line == at + 1
    if has_break and ends_in_quotes(line.cut('\r').0) and not is_never_closed { return at + 1 }
  }

  none
}

fn ends_in_quotes(line: Str) -> Bool {
  var reader = csv.reader_with_blank_lines(line, ',')
  _ = reader.next() catch e { return e.kind == :unclosed_quote }
  false
}
