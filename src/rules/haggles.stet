// Making a move in a haggle.
part of rules

pub fn check_haggles(before: State, after: State, author: Author, edit tx: Tx) {
  var kept = tx.keeps_rule(
    "nobody counters in someone else's name",
    moves_in_own_name(before, after, author),
  )
  proved require kept

  kept = tx.keeps_rule("a haggle ends with its offer", moves_on_open_offers(before, after, author))
  proved require kept

  kept = tx.keeps_rule(
    "a taker begins a haggle, and moves are only added",
    only_adds_moves(before, after, author),
  )
  proved require kept

  kept =
    tx.keeps_rule("a haggle has no more counters after 100 moves", has_room_to_move(before, after))
  proved require kept
}

// A haggle's latest move is in its author's own name, and they're one of its two people.
fn moves_in_own_name(before: State, after: State, author: Author) -> Bool {
  after.haggles.all_changes(before.haggles, ((offer_id, taker_id), _, new_haggle) => {
    offer = before.offers.get(offer_id) else return false
    haggle = contents(new_haggle, taker_id) else return false
    haggle.latest.by_id == author.id
      and taker_id != offer.poster_id
      and (author.id == taker_id or author.id == offer.poster_id)
  })
}

fn moves_on_open_offers(before: State, after: State, author: Author) -> Bool {
  after.haggles.all_changes(before.haggles, ((offer_id, _), _, _) => {
    after.offers.get(offer_id) is some(offer) and is_open(after, offer_id, offer, author.now)
  })
}

// The change adds one move, made now, and keeps all those before it. A haggle begins with its
// taker's counter.
fn only_adds_moves(before: State, after: State, author: Author) -> Bool {
  after.haggles.all_changes(before.haggles, ((_, taker_id), old_haggle, new_haggle) => {
    haggle = contents(new_haggle, taker_id) else return false
    if haggle.latest.at != author.now { return false }
    if contents(old_haggle, taker_id) is some(was) {
      haggle.earlier == was.earlier + [was.latest]
    } else {
      author.id == taker_id and haggle.earlier.is_empty() and haggle.latest.step is :propose(_)
    }
  })
}

// After 100 moves, all that may be added is one that takes the last counter off the table.
fn has_room_to_move(before: State, after: State) -> Bool {
  after.haggles.all_changes(before.haggles, ((_, taker_id), old_haggle, new_haggle) => {
    was = contents(old_haggle, taker_id) else return true
    haggle = contents(new_haggle, taker_id) else return false
    haggle.earlier.size < 100
      or (was.latest.step is :propose(_) and haggle.latest.step is :walk_away)
  })
}
