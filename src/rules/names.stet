// What people and goods may be called.
part of rules

pub fn check_names(before: State, after: State, author: Author, edit tx: Tx) {
  tx.guard_rule(
    "only a steward can set someone else's name",
    author.is_steward or sets_only_own_name(before, after, author),
  )
  tx.guard_rule("nobody is given a name that someone else has", gives_free_names(before, after))
  tx.guard_rule("no good is given a name that another has", gives_goods_free_names(before, after))
  tx.guard_rule(
    "no name or unit is given a control character, a line break or a direction mark",
    gives_plain_words(before, after),
  )
}

fn sets_only_own_name(before: State, after: State, author: Author) -> Bool {
  after.names.all_changes(before.names, (member_id, _, _) => member_id == author.id)
}

fn gives_free_names(before: State, after: State) -> Bool {
  after.names.all_changes(before.names, (id, _, new_name) => {
    key = spelling.key(new_name else return true)
    after.names.all().to_list().all(row => row.0 == id or spelling.key(row.1) != key)
  })
}

fn gives_goods_free_names(before: State, after: State) -> Bool {
  after.goods.all_changes(before.goods, (id, old_good, new_good) => {
    name = new_good?.details.name else return true
    if old_good?.details.name == name { return true }
    key = spelling.key(name)
    after.goods.all().to_list().all(row => row.0 == id or spelling.key(row.1.details.name) != key)
  })
}

// This goes by what's newly given, so that what an earlier release saved still works.
fn gives_plain_words(before: State, after: State) -> Bool {
  after.names.all_new_values(before.names, name => name, name => is_plain(name))
    and after.goods.all_new_values(
      before.goods,
      good => [good.details.name[..], good.details.unit, good.details.units].join(" "),
      words => is_plain(words),
    )
}

// No character in it is a control, breaks a line or sets a direction.
fn is_plain(word: Str) -> Bool {
  for c in word.chars {
    if unicode.category(c) is :control | :line_separator | :paragraph_separator { return false }
    if direction_controls.contains("{c}") { return false }
  }

  true
}

const direction_controls =
  "\u{61c}\u{200e}\u{200f}\u{202a}\u{202b}\u{202c}\u{202d}\u{202e}\u{2066}\u{2067}\u{2068}\u{2069}"
