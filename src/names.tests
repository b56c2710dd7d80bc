test "a name can't hold anything that a terminal would act on" {
  (first, last) = each(
    (0x00, 0x1f),      // ASCII controls, such as backspace, line breaks and escape.
    (0x7f, 0x9f),      // Delete, and the controls that start an escape code by themselves.
    (0x200e, 0x200f),  // The rest are line separators, and marks that reorder text.
    (0x2028, 0x202e),
    (0x2066, 0x2069),
  )
  for code in first..=last {
    control = Char.of(u32(code)) else panic("that's a character")
    expect read_name("fi{control}gs") is none
    expect read_name("{control}figs{control}") == if control.is_space() { "figs" } else { none }
  }
}

test "a name ignores case and spacing, and nothing else that shows" {
  expect read_name(each("star plums", "  STAR   Plums ")) == "star plums"
  expect read_name("star{each("\u{a0}", " \u{202f}", "\u{3000}")}plums") == "star plums"
  expect read_name(each("PÊCHES", "pe\u{302}ches")) == "pêches"
  kept = each("starplums", "star-plums", "star plum", "peches", "1/2 pint", "梨")
  expect read_name(kept) == kept
  expect read_name(each("", "  ")) is none
}

test "no invisible character and no kind of space makes a different name" {
  for code in 0..=0x10_ffff {
    c = Char.of(u32(code)) else continue
    if not (c.is_space() or unicode.is_default_ignorable(c)) { continue }

    name = read_name("{c}star {c} plu{c}ms{c}")
    if c.is_unsafe_to_print() {
      expect name is none
    } else if c.is_space() {
      expect name == "star plu ms"
    } else {
      expect name == "star plums"
      expect read_name("pe{c}\u{302}ches") == "pêches"
    }

    expect read_name("{c}") is none
  }
}

type Word = star | plums | halved | whole

test "a name keeps all its words, in order" (first: Word, rest: List<Word>) {
  words = [first.name] + rest.map(word => word.name)
  expect read_name(words.join("  ").upper_ascii()) == words.join(" ")
}
