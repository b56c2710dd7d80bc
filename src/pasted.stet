// Text that was pasted from a book or a web page, with characters that nobody would type.
import unicode

const en_dash = '\u{2013}'

// Returns a pasted cell as it would have been typed. It's trimmed last, since an invisible
// character can come before a space, and a cell with nothing else has to be blank.
pub fn plain_text(pasted: Str) -> Text {
  // The claims of `sheet.read` apply this to any cell, so it has to return.
  claim never panics
  claim terminates

  var text = ""
  for c in pasted.chars {
    invariant text.size + _rest.size <= pasted.size

    if is_invisible(c) { continue }
    text.push_char(if is_no_break_space(c) { ' ' } else if c == en_dash { '-' } else { c })
  }

  unicode.trim(text)
}

pub fn is_no_break_space(c: Char) -> Bool { c is '\u{a0}' | '\u{202f}' }

// A mark that reorders text does show, by what it does to its neighbors.
pub fn is_invisible(c: Char) -> Bool {
  unicode.is_default_ignorable(c) and not c.is_unsafe_to_print()
}
