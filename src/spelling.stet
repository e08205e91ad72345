// Judges the names that people type by how they look on a screen, since that's all that the crew
// have to go by.
import calls
import unicode
import ../share/name { is_control, sets_direction }

// Two names have the same key if they differ only in case, typeface, spaces or invisible
// characters. No space counts, since some are too thin to see.
pub fn key(name: Str) -> Text {
  var visible = ""
  for c in unicode.nfkc(name).chars {
    if not is_unseen(c) { visible.push_char(c) }
  }

  unicode.name_key(visible)
}

// Refuses text that shows nothing, or that would garble the sentence around it.
pub fn check_legible(text: Str, field: Str) {
  var is_legible = not key(text).is_empty()
  for c in text.chars {
    if is_control(c) or sets_direction(c) { is_legible = false }
  }

  if not is_legible {
    fail calls.invalid("That has hidden characters in it. Type it afresh.", field: field)
  }
}

const blank_braille = '\u{2800}'

fn is_unseen(c: Char) -> Bool {
  c.is_space() or unicode.is_default_ignorable(c) or c == blank_braille
}
