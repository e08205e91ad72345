// Making a trade. Changing one afterward is in requests.stet.
part of rules

pub fn check_trades(before: State, after: State, author: Author, edit tx: Tx) {
  var kept = tx.keeps_rule(
    "each offer trades once, and its first terms are kept",
    only_adds_trades(before, after),
  )
  proved require kept

  kept =
    tx.keeps_rule("only an open offer can be traded", trades_open_offers(before, after, author))
  proved require kept

  kept = tx.keeps_rule(
    "both people agree to a trade's amounts",
    both_agree_to_trade(before, after, author),
  )
  proved require kept

  kept = tx.keeps_rule(
    "nobody trades with someone who has left",
    trades_with_no_leaver(before, after, tx.members),
  )
  proved require kept

  kept = tx.keeps_rule(
    "trades are numbered in the order that they're agreed",
    numbers_trades_in_order(before, after),
  )
  proved require kept
}

fn only_adds_trades(before: State, after: State) -> Bool {
  after.trades.all_old_rows(before.trades, _ => false)
}

// A trade is made now, with the poster and the goods of an offer that's still open.
fn trades_open_offers(before: State, after: State, author: Author) -> Bool {
  after.trades.all_changes(before.trades, (offer_id, _, new_trade) => {
    trade = new_trade else return false
    offer = before.offers.get(offer_id) else return false
    is_open(before, offer_id, offer, author.now)
      and trade.at == author.now
      and trade.poster_id == offer.poster_id
      and trade.offered_id == offer.offered_id
      and trade.wanted_id == offer.wanted_id
  })
}

// The author agrees by making the trade. The other person has to have agreed already, either by
// posting these amounts or by proposing them in the latest move of their haggle.
fn both_agree_to_trade(before: State, after: State, author: Author) -> Bool {
  after.trades.all_changes(before.trades, (offer_id, _, new_trade) => {
    trade = new_trade else return false
    if author.id == trade.taker_id {
      before.offers.get(offer_id)?.amounts == trade.amounts
        or standing_amounts(before, offer_id, trade.taker_id, trade.poster_id) == trade.amounts
    } else {
      author.id == trade.poster_id
        and standing_amounts(before, offer_id, trade.taker_id, trade.taker_id) == trade.amounts
    }
  })
}

// The amounts that `by_id` stands by in a haggle, if any.
fn standing_amounts(before: State, offer_id: Str, taker_id: Str, by_id: Str) -> Amounts? {
  stored = try before.haggles.get((offer_id, taker_id))
  haggle = try stored.read(private_rows.read_as(taker_id))
  if haggle.latest.by_id == by_id and haggle.latest.step is :propose(amounts) {
    amounts
  } else {
    none
  }
}

fn trades_with_no_leaver(before: State, after: State, crew: Members) -> Bool {
  after.trades.all_changes(before.trades, (_, _, new_trade) => {
    new_trade is some(trade) and neither_has_left(crew, trade)
  })
}

fn numbers_trades_in_order(before: State, after: State) -> Bool {
  after.trades.all_new_values(
    before.trades,
    trade => trade.number,
    number => number == before.trades.size() + 1,
  )
}
