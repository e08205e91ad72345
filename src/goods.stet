// The list of goods, which everyone reads and the stewards keep.
import calls { Edit }
import unicode
import server/backend { Staff, Tx, User }
import ../share/good { Details, Good, GoodName, Pair, Unit }
import ./rows
import ./spelling
import ./state { State }

// Goods are never removed, so this can't fail for an id that's in a saved row.
pub fn find(db: State, id: Str) -> Good {
  shown(id, db.goods.get(id) else fail calls.not_found("That isn't on the list of goods."))
}

pub fn pair(db: State, offered_id: Str, wanted_id: Str) -> Pair {
  Pair { offered: find(db, offered_id), wanted: find(db, wanted_id) }
}

fn shown(id: Str, saved: rows.Good) -> Good {
  Good { id, details: saved.details, is_retired: saved.is_retired }
}

pub fn all(db: State) -> List<Good> {
  claim every id: Text {
    if db.goods.row(id) is some(saved) {
      result.any(good => good.id == id and good.is_retired == saved.is_retired)
    }
  }

  db.goods.all_by(it => it.name).map(row => shown(row.key(), row.value()))
}

// Every good in alphabetical order, including those that are retired.
export query list(_user: User, db: State) -> List<Good> { all(db) }

// The ids of the goods that have been in an offer, whose names and units are now fixed.
export query in_use(_steward: Staff, db: State) -> List<Text> {
  db.goods.all().keys().filter(id => is_in_use(db, id))
}

fn is_in_use(db: State, id: Str) -> Bool { db.offers.count_by(it => it.good, id) > 0 }

export mutation add(_steward: Staff, edit db: State, edit tx: Tx, details: Details) -> Text {
  id = tx.new_id()
  tidy = trimmed(details)
  check_words(db, id, tidy)
  db.goods.insert(id, rows.Good { details: tidy })
  id
}

export mutation update(
  _steward: Staff,
  edit db: State,
  id: Text,
  change: Edit<Details>,
) -> Details {
  saved = find(db, id)
  details = trimmed(change.over(saved.details))
  if Details { ..details, picture: saved.details.picture } != saved.details {
    if is_in_use(db, id) {
      fail calls.invalid("This has been in an offer, so only its picture can change now.")
    }

    check_words(db, id, details)
  }

  db.goods.put(id, rows.Good { details, is_retired: saved.is_retired })
  details
}

export mutation set_retired(_steward: Staff, edit db: State, id: Text, is_retired: Bool) {
  db.goods.put(id, rows.Good { details: find(db, id).details, is_retired })
}

const usual_treats: List<Details> = [
  Details { name: "chocolate", unit: "bar", units: "bars", picture: :chocolate },
  Details { name: "coffee", unit: "bag", units: "bags", picture: :coffee },
  Details { name: "tea", unit: "box", units: "boxes", picture: :tea },
  Details { name: "cookies", unit: "pack", units: "packs", picture: :cookie },
  Details { name: "hot sauce", unit: "bottle", units: "bottles", picture: :chili },
  Details { name: "noodles", unit: "cup", units: "cups", picture: :noodles },
  Details { name: "honey", unit: "jar", units: "jars", picture: :honey },
  Details { name: "wool socks", unit: "pair", units: "pairs", picture: :socks },
]

// Gives a new board a list to start from. It skips any name that's there already.
export mutation add_usual_treats(_steward: Staff, edit db: State, edit tx: Tx) {
  for details in usual_treats {
    // The rules in rules/goods.stet need to know that no good that was there has changed.
    invariant every id: Text {
      if (old db).goods.row(id) is some(was) { db.goods.row(id) == was }
    }

    if ids_named(db, details.name).is_empty() {
      db.goods.insert(tx.new_id(), rows.Good { details })
    }
  }
}

fn ids_named(db: State, name: Str) -> List<Text> {
  key = spelling.key(name)
  all(db).filter(good => spelling.key(good.details.name) == key).map(good => good.id)
}

fn check_words(db: State, id: Str, details: Details) {
  spelling.check_legible(details.name, "name")
  spelling.check_legible(details.unit, "unit")
  spelling.check_legible(details.units, "units")
  check_name_is_free(db, id, details.name)
}

pub fn check_name_is_free(db: State, id: Str, name: Str) {
  if ids_named(db, name).any(other_id => other_id != id) {
    fail calls.invalid("There's already a good with that name.", field: "name")
  }
}

fn trimmed(details: Details) -> Details {
  Details {
    name: GoodName.of(Text(unicode.trim(details.name))) else fail blank("name"),
    unit: Unit.of(Text(unicode.trim(details.unit))) else fail blank("unit"),
    units: Unit.of(Text(unicode.trim(details.units))) else fail blank("units"),
    picture: details.picture,
  }
}

fn blank(field: Str) -> calls.CallError { calls.invalid("This can't be blank.", field: field) }
