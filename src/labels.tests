// Samples of each kind of character, which were sorted by hand from the Unicode charts.
table Kind | samples: Str {
  control  | "\u{0}\t\n\r\u{1B}\u{7F}\u{85}\u{9F}"
  space    | " \u{A0}\u{1680}\u{2003}\u{2028}\u{202F}\u{3000}"
  format   | "\u{AD}\u{200B}\u{200D}\u{200E}\u{202E}\u{2060}\u{FEFF}\u{E0041}"
  other    | "a7.é✈ラ\u{FE0F}\u{1F6EB}"
}

fn Kind.sample(self, pick: u8) -> Char {
  var chars = List<Char>()
  for c in @samples.chars { chars.push(c) }
  chars[Int(pick) % chars.size]
}

test "a label needs something to see, and no control character" (picks: List<(Kind, u8)>) {
  var label = ""
  for (kind, pick) in picks { label.push_char(kind.sample(pick)) }
  kinds = picks.map(it => it.0)
  expect is_legible(label) == (kinds.has(:other) and not kinds.has(:control))
}

test "a name's key ignores case, white space and format characters" (picks: List<(Kind, u8)>) {
  var name = "", visible = ""
  for (kind, pick) in picks {
    if kind is :control { continue }
    name.push_char(kind.sample(pick))
    if kind is :other { visible.push_char(kind.sample(pick)) }
  }

  expect name_key(unicode.upper(name)) == name_key(visible)
}

test "a name's key keeps its letters, however its accents were typed" {
  expect name_key("Zoë") == name_key("Zoe\u{200E}\u{308}")
  expect name_key("Zoë") != name_key(each("Zoe", "Zoë.", "Zoë 2"))
}
