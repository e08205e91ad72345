// Asking to correct a trade or call it off, and answering.
part of rules

pub fn check_requests(before: State, after: State, author: Author, edit tx: Tx) {
  var kept = tx.keeps_rule(
    "only a trade's people ask or answer, each in their own name",
    only_asks_or_ends_requests(before, after, tx.members, author),
  )
  proved require kept

  kept = tx.keeps_rule(
    "agreed changes are only added, until a call-off",
    only_adds_amendments(before, after, author),
  )
  proved require kept

  kept = tx.keeps_rule(
    "both people agree to a change, and neither has left",
    both_agree_to_amend(before, after, tx.members, author),
  )
  proved require kept
}

fn only_asks_or_ends_requests(before: State, after: State, crew: Members, author: Author) -> Bool {
  after.requests.all_changes(before.requests, (id, old_request, new_request) => {
    is_asking(before, crew, author, id, old_request, new_request)
      or is_ending_request(before, after, author, id, old_request, new_request)
  })
}

// One of a trade's people makes its next request, now and in their own name, and neither has left.
fn is_asking(
  before: State,
  crew: Members,
  author: Author,
  trade_id: Str,
  old_stored: Private<Request>?,
  new_stored: Private<Request>?,
) -> Bool {
  trade = before.trades.get(trade_id) else return false
  request = contents(new_stored, trade.taker_id) else return false
  is_in_trade(before, author, trade_id)
    and neither_has_left(crew, trade)
    and request.number == (contents(old_stored, trade.taker_id)?.number else 0) + 1
    and (request.by_id, request.at) == (author.id, author.now)
    and request.fate is :standing
}

// Only the request's fate changes. Its asker takes it back, or the other person declines it, or
// agrees and so changes the trade.
fn is_ending_request(
  before: State,
  after: State,
  author: Author,
  trade_id: Str,
  old_stored: Private<Request>?,
  new_stored: Private<Request>?,
) -> Bool {
  trade = before.trades.get(trade_id) else return false
  was = contents(old_stored, trade.taker_id) else return false
  request = contents(new_stored, trade.taker_id) else return false
  is_in_trade(before, author, trade_id)
    and request == Request { ..was, fate: request.fate }
    and match (was.fate, request.fate) {
      (:standing | :declined, :taken_back) => author.id == was.by_id
      (:standing, :declined) => author.id != was.by_id
      (:standing, :agreed) => after.amendments.get(trade_id) != before.amendments.get(trade_id)
      else => false
    }
}

// The change adds one amendment, made now, and keeps all those before it. None follows a call-off.
fn only_adds_amendments(before: State, after: State, author: Author) -> Bool {
  after.amendments.all_changes(before.amendments, (_, old_list, new_list) => {
    (was, all) = (old_list else [], new_list else [])
    added = all.last() else return false
    all == was + [added] and added.at == author.now and was.last()?.change is not some(:call_off)
  })
}

// The author agrees by making the change. The trade's other person has to have asked for that very
// one, in a request that stood until now and that this uses up.
fn both_agree_to_amend(before: State, after: State, crew: Members, author: Author) -> Bool {
  after.amendments.all_changes(before.amendments, (trade_id, _, new_list) => {
    some([.., added]) = new_list else return false
    trade = before.trades.get(trade_id) else return false
    asked = contents(before.requests.get(trade_id), trade.taker_id) else return false
    is_both = (author.id == trade.poster_id and asked.by_id == trade.taker_id)
      or (author.id == trade.taker_id and asked.by_id == trade.poster_id)
    is_both
      and asked.change == added.change
      and asked.fate is :standing
      and contents(after.requests.get(trade_id), trade.taker_id)?.fate is some(:agreed)
      and neither_has_left(crew, trade)
  })
}
