// Titles, airlines and members' names, which are the short texts that things are known by.
import error
import unicode

// This isn't a `where` on their types, since rows that were saved without it still have to open.
pub fn is_legible(label: Str) -> Bool {
  var shows_something = false
  for c in label.chars {
    if unicode.category(c) is :control { return false }
    if not is_invisible(c) { shows_something = true }
  }

  shows_something
}

pub fn check_legible(label: Str, field: Str) {
  if not is_legible(label) {
    fail refusal(field, "Type something that can be seen, on one line, with no control characters.")
  }
}

// A page shows this as it does `calls.invalid`, which a sign-up's change can't fail with.
pub fn refusal(field: Str, message: Literal) -> error.Error {
  error.with_field(error.with_sentence(error.bad_request(), message), field)
}

// This is kept for the admins whom the server's settings add.
pub const admin_name = "Admin"

// Two members' names are the same if they have the same key.
pub fn name_key(name: Str) -> Text {
  var visible = ""
  for c in name.chars {
    if not is_invisible(c) { visible.push_char(c) }
  }

  unicode.name_key(visible)
}

// Unicode calls this a symbol, but it has no dots.
const braille_blank = '\u{2800}'

fn is_invisible(c: Char) -> Bool {
  c.is_space()
    or unicode.category(c) is :format
    or unicode.is_default_ignorable(c)
    or c == braille_blank
}
