// The list of goods, which everyone reads and the stewards keep.
import server/backend { User }
import ../share/good { Good }
import ./rows
import ./state { State }

fn shown(id: Str, saved: rows.Good) -> Good {
  Good { id, details: saved.details, is_retired: saved.is_retired }
}

// Every good in alphabetical order, including those that are retired.
export query list(_user: User, db: State) -> List<Good> {
  db.goods.all_by(it => it.name).map(row => shown(row.key(), row.value()))
}
