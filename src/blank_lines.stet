// Lines of a file that look blank.
import ./pasted { is_no_break_space }

// A line may be emptied only if it has nothing but spacing, a byte-order mark and its ending.
spec fn keeps_data(kept: [u8], line: [u8]) -> Bool {
  kept == line
    or ((kept == "" or kept == "\r")
      and every c in utf8_chars(line) { c is 0x20 | 0x09 | 0xa0 | 0x202f | 0xfeff | 0x0d })
}

spec fn has_same_data(kept: [List<u8>], lines: [List<u8>]) -> Bool {
  kept.size == lines.size and every at in 0..lines.size { keeps_data(kept[at], lines[at]) }
}

// The CSV reader only passes over a line that's empty. Every line break stays, for line numbers.
pub fn empty_blank_lines(text: Str) -> Text {
  // The harm: no line is added or lost, and none with data is changed.
  claim has_same_data(result.bytes.parts('\n'), text.bytes.parts('\n'))

  var emptied = ""
  spec lines = text.bytes.parts('\n')
  for at, line in text.split('\n') {
    invariant at <= lines.size and _rest.remaining() == lines[at..]
    invariant if at == 0 {
      emptied == ""
    } else {
      has_same_data(emptied.bytes.parts('\n'), lines[..at])
    }

    kept = empty_if_blank(line, at == 0)
    if at > 0 { emptied.push('\n') }
    emptied.add(kept)
  }

  emptied
}

// The line may end with the CR of a CRLF, and the first may start with a byte-order mark.
fn empty_if_blank(line: Str, is_first: Bool) -> Str {
  claim keeps_data(result, line)

  content = line.trim_suffix("\r")
  typed = if is_first { content.trim_prefix("\u{feff}") } else { content }
  if not typed.chars.all(c => c is ' ' | '\t' or is_no_break_space(c)) { return line }

  prove every c in utf8_chars(typed) { c is 0x20 | 0x09 | 0xa0 | 0x202f } by {
    prove typed.char_list().map(char => Int(u32(char))) == utf8_chars(typed)
  }

  line[content.size..]
}
