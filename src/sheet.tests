test "a name can't hold anything that a terminal would act on" {
  (first, last) = each(
    (0x00, 0x1f),      // ASCII controls, such as backspace, line breaks and escape.
    (0x7f, 0x9f),      // Delete, and the controls that start an escape code by themselves.
    (0x200e, 0x200f),  // The rest are line separators, and marks that reorder text.
    (0x2028, 0x202e),
    (0x2066, 0x2069),
  )
  for code in first..=last {
    control = Char.of(u32(code)) else panic("that's a character")
    expect read_name("fi{control}gs") is none
    expect read_name("{control}figs{control}") == if control.is_space() { "figs" } else { none }
  }
}

test "a name ignores case and spacing, and nothing else" {
  expect read_name(each("star plums", "  STAR   Plums ")) == "star plums"
  expect read_name("star{each("\u{a0}", " \u{202f}", "\u{3000}")}plums") == "star plums"
  expect read_name(each("PÊCHES", "pe\u{302}ches")) == "pêches"
  kept = each("starplums", "star-plums", "star plum", "peches", "1/2 pint", "梨")
  expect read_name(kept) == kept
  expect read_name(each("", "  ")) is none
}

type Word = star | plums | halved | whole

test "a name keeps all its words, in order" (first: Word, rest: List<Word>) {
  words = [first.name] + rest.map(word => word.name)
  expect read_name(words.join("  ").upper_ascii()) == words.join(" ")
}
