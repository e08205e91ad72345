// Keeping the list of goods. What they may be called is in names.stet.
part of rules

pub fn check_goods(before: State, after: State, author: Author, edit tx: Tx) {
  var kept = tx.keeps_rule(
    "only a steward changes a good, and none is removed",
    is_steward_keeping_goods(before, after, author),
  )
  proved require kept

  kept = tx.keeps_rule(
    "a good that's been offered keeps its name and unit",
    goods_keep_their_meaning(before, after),
  )
  proved require kept
}

fn is_steward_keeping_goods(before: State, after: State, author: Author) -> Bool {
  after.goods.all_changes(before.goods, (_, _, good) => author.is_steward and good is not none)
}

// A good that has been in an offer may change its picture or be retired, and that's all.
fn goods_keep_their_meaning(before: State, after: State) -> Bool {
  after.goods.all_changes(before.goods, (id, old_good, new_good) => {
    was = old_good?.details else return true
    now = new_good?.details else return false
    is_same = (was.name, was.unit, was.units) == (now.name, now.unit, now.units)
    is_same or after.offers.count_by(it => it.good, id) == 0
  })
}
