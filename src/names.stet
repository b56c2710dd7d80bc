// The names that the user gives to fruits, packs, sizes and canners, and which count as the same.
import unicode
import ./pasted { is_invisible }

pub spec fn is_printable(name: Str) -> Bool {
  every c in name.chars.remaining() { not c.is_unsafe_to_print() }
}

// Names end up in the plan, where a line break or an escape code could fake a setting.
pub fn read_name(text: Str) -> Text? {
  claim if result is some(name) { name == normal_name(text) }
  claim (result is not none) == (normal_name(text) != "" and is_printable(normal_name(text)))

  // The harm: no control character gets through, and every escape code begins with one.
  claim if result is some(name) {
    every c in name.chars.remaining() { not (Int(c) < 0x20 or 0x7f <= Int(c) <= 0x9f) }
  }

  name = normal_name(text)
  if name.is_empty() or name.chars.any(c => c.is_unsafe_to_print()) { return none }
  name
}

// Only case, spacing and invisible characters are ignored. Matching names that are merely alike
// would be guessing.
pub fn normal_name(text: Str) -> Text {
  visible = unicode.split_where(text, is_invisible).join("")
  key = unicode.name_key(visible)

  // A tab or a line break isn't spacing. It stays in, so that the name is turned away.
  if key.chars.any(c => c.is_unsafe_to_print()) { return key }
  unicode.words(key).join(" ")
}
