// Words that someone typed and that go into sentences: a person's name, a good's name or a unit.

// It's sent as it was saved. In a string or on a screen, it's written so that it can't reorder the
// words and amounts around it.
pub type Name = distinct Text

pub Name is Shown {
  fn text(self) -> Text {
    // An earlier release may have saved controls, which could break out of the isolate below.
    var plain = "", needs_isolate = false
    for c in Str(self).chars {
      if not sets_direction(c) {
        plain.push_char(if is_control(c) { ' ' } else { c })
      }

      if is_right_to_left(c) { needs_isolate = true }
    }

    // A browser would keep a space at the isolate's end, and drop the one before the next word.
    if needs_isolate { "\u{2068}{plain.trim()}\u{2069}" } else { plain.trim() }
  }
}

// This counts the separators of lines and of paragraphs too.
pub fn is_control(c: Char) -> Bool {
  c is '\u{0}'..='\u{1f}' | '\u{7f}'..='\u{9f}' | '\u{2028}' | '\u{2029}'
}

pub fn sets_direction(c: Char) -> Bool {
  c is '\u{61c}' | '\u{200e}' | '\u{200f}' | '\u{202a}'..='\u{202e}' | '\u{2066}'..='\u{2069}'
}

// These are the blocks that Unicode keeps for such scripts, including those that it may add.
fn is_right_to_left(c: Char) -> Bool {
  c is '\u{590}'..='\u{8ff}' | '\u{fb1d}'..='\u{fdff}' | '\u{fe70}'..='\u{feff}'
    or c is '\u{10800}'..='\u{10fff}' | '\u{1e800}'..='\u{1efff}'
}
