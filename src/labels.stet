// Titles, airlines and members' names, which are the short texts that things are known by.
import unicode

// This isn't a `where` on their types, since rows that were saved without it still have to open.
pub fn is_legible(label: Str) -> Bool {
  var shows_something = false
  for c in label.chars {
    if unicode.category(c) is :control { return false }
    if not is_invisible(c) { shows_something = true }
  }

  shows_something
}

fn is_invisible(c: Char) -> Bool { c.is_space() or unicode.category(c) is :format }
