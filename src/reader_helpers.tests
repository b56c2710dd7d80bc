// What the tests of the files' readers share.
import ./sheet { Mistake }

// Returns what was read, or else the mistake.
pub fn outcome<T: Owned>(read: fn() -> List<T> fails Mistake) -> (List<T>, Mistake?) {
  items = read() catch e { return ([], e) }
  (items, none)
}

// Returns the mistake's line and message, or "no mistake".
pub fn mistake<T: Owned>(read: fn() -> List<T> fails Mistake) -> Text {
  found = outcome(read).1 else return "no mistake"
  "{found.line}: {found.message}"
}

pub fn with_cell(cells: [Str], at: Int, cell: Str) -> List<Text> {
  (cells[..at] + [cell] + cells[at..]).map(text => "{text}")
}
