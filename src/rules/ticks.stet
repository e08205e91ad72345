// Ticking off a handover.
part of rules

pub fn check_ticks(before: State, after: State, author: Author, edit tx: Tx) {
  kept = tx.keeps_rule(
    "nobody ticks off someone else's handover",
    changes_only_own_ticks(before, after, author),
  )
  proved require kept
}

fn changes_only_own_ticks(before: State, after: State, author: Author) -> Bool {
  after.handovers.all_changes(before.handovers, (key, _, _) => {
    key.0 == author.id and is_in_trade(after, author, key.1)
  })
}
