// Samples of each kind of character, which were sorted by hand from the Unicode charts.
table Kind | samples: Str {
  control  | "\u{0}\t\n\r\u{1B}\u{7F}\u{85}\u{9F}"
  space    | " \u{A0}\u{1680}\u{2003}\u{2028}\u{202F}\u{3000}"
  format   | "\u{AD}\u{200B}\u{200D}\u{200E}\u{202E}\u{2060}\u{FEFF}\u{E0041}"
  blank    | "\u{34F}\u{115F}\u{180B}\u{2800}\u{3164}\u{FE0E}\u{FE0F}\u{FFA0}\u{E0100}"
  other    | "a7.é✈ラ\u{2801}\u{1F6EB}"
}

fn Kind.sample(self, pick: u8) -> Char {
  var chars = List<Char>()
  for c in @samples.chars { chars.push(c) }
  chars[Int(pick) % chars.size]
}

test "a label needs something to see, and no control character" (picks: List<(Kind, u8)>) {
  var label = ""
  for (kind, pick) in picks { label.push_char(kind.sample(pick)) }
  kinds = picks.map(it => it.0)
  expect is_legible(label) == (kinds.has(:other) and not kinds.has(:control))
}

test "a name's key ignores case, and whatever can't be seen" (picks: List<(Kind, u8)>) {
  var name = "", visible = ""
  for (kind, pick) in picks {
    if kind is :control { continue }
    name.push_char(kind.sample(pick))
    if kind is :other { visible.push_char(kind.sample(pick)) }
  }

  expect name_key(unicode.upper(name)) == name_key(visible)
}

test "a name's key keeps its letters, however its accents were typed" {
  expect name_key("Zoë") == name_key("Zoe\u{200E}\u{308}")
  expect name_key("Zoë") != name_key(each("Zoe", "Zoë.", "Zoë 2"))
}

// Default_Ignorable_Code_Point, as Unicode's DerivedCoreProperties.txt gives it, and U+2800.
const unseen_ranges: List<(Int, Int)> = [
  (0xAD, 0xAD), (0x34F, 0x34F), (0x61C, 0x61C), (0x115F, 0x1160), (0x17B4, 0x17B5),
  (0x180B, 0x180F), (0x200B, 0x200F), (0x202A, 0x202E), (0x2060, 0x206F), (0x2800, 0x2800),
  (0x3164, 0x3164), (0xFE00, 0xFE0F), (0xFEFF, 0xFEFF), (0xFFA0, 0xFFA0), (0xFFF0, 0xFFF8),
  (0x1BCA0, 0x1BCA3), (0x1D173, 0x1D17A), (0xE0000, 0xE0FFF),
]

test "each character of Unicode is read, and tells names apart, just if it can be seen" {
  for code in 0..=0x10FFFF {
    c = Char.of(code) else continue
    if unicode.category(c) is :control { continue }
    is_seen = not c.is_space()
      and unicode.category(c) is not :format
      and not unseen_ranges.any(((first, last)) => first <= code <= last)
    expect is_legible("{c}") == is_seen and is_legible("a{c}")
    expect (name_key("A{c}nn") != name_key("Ann")) == is_seen
  }
}
