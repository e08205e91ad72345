// The words that the claims about posting, haggling and trading use, as NOTES.md defines them. They
// read the saved rows, and share no code with the mutations or with access.stet. None of this runs.
import server/members { Members }
import server/private_rows
import ../share/amounts { Amounts }
import ../share/good { Good }
import ./haggles { Position }
import ./requests
import ./rows { Haggle, Move, Offer, Request, Trade }
import ./state { State }

// What a person sees of a good is what's saved under this id.
pub spec fn is_saved_as(db: State, shown: Good, id: Str) -> Bool {
  shown.id == id
    and db.goods.row(id) is some(saved)
    and (shown.details, shown.is_retired) == (saved.details, saved.is_retired)
}

// It's still as the person saw it, and hasn't been retired.
pub spec fn is_listed(db: State, shown: Good) -> Bool {
  is_saved_as(db, shown, shown.id) and not shown.is_retired
}

pub spec fn is_open(db: State, offer_id: Str, now: Moment) -> Bool {
  db.offers.row(offer_id) is some(offer)
    and offer.withdrawn_by is none
    and not offer.is_past_closing
    and now < offer.closes_at
    and db.trades.row(offer_id) is none
}

// It isn't open, whatever the clock says.
pub spec fn is_over_for_good(db: State, offer_id: Str) -> Bool {
  every clock: Moment { not is_open(db, offer_id, clock) }
}

// What's saved of an offer once the clock has reached `now`.
pub spec fn as_of(saved: Offer?, now: Moment) -> Offer? {
  offer = try saved
  is_overdue = offer.withdrawn_by is none and offer.closes_at <= now
  Offer { ..offer, is_past_closing: offer.is_past_closing or is_overdue }
}

// Each offer whose closing time has come is over for good.
pub spec fn none_can_come_back(db: State, now: Moment) -> Bool {
  every id: Text {
    if db.offers.row(id) is some(offer) and offer.closes_at <= now { is_over_for_good(db, id) }
  }
}

pub spec fn has_no_open_offer(db: State, poster_id: Str) -> Bool {
  every id: Text {
    if db.offers.row(id)?.poster_id == poster_id { is_over_for_good(db, id) }
  }
}

pub spec fn keeps_others_offers(before: State, after: State, poster_id: Str) -> Bool {
  every id: Text {
    if before.offers.row(id)?.poster_id != poster_id {
      after.offers.row(id) == before.offers.row(id)
    }
  }
}

// ## Editing an offer

// An offer's versions all have the same first id.
pub spec fn first_id(db: State, id: Str) -> Str { db.offers.row(id)?.first_id else id }

// An offer that hasn't been withdrawn is its own latest version, and only offers have versions.
pub spec fn has_tidy_versions(db: State) -> Bool {
  every id: Text {
    if db.offers.row(id) is some(offer) {
      offer.withdrawn_by is not none
        or (db.latest_ids.row(offer.first_id else id) else (offer.first_id else id)) == id
    } else {
      db.latest_ids.row(id) is none
    }
  }
}

pub proof fn begins_tidy() { claim has_tidy_versions(State {}) }

// So an offer is never on the board twice, whatever the clock says.
pub proof fn one_version_is_open(db: State, a: Text, b: Text, now: Moment) {
  require has_tidy_versions(db) and first_id(db, a) == first_id(db, b)
  claim if is_open(db, a, now) and is_open(db, b, now) { a == b }
}

// ## Trading

pub spec fn is_here(crew: Members, id: Str) -> Bool { crew.get(id)?.disabled != true }

// The offer has become a trade with this taker, for these amounts of its own goods.
pub spec fn is_traded(db: State, offer_id: Str, taker_id: Str, amounts: Amounts?) -> Bool {
  db.trades.row(offer_id) is some(trade)
    and db.offers.row(offer_id) is some(offer)
    and (trade.poster_id, trade.taker_id) == (offer.poster_id, taker_id)
    and (trade.offered_id, trade.wanted_id) == (offer.offered_id, offer.wanted_id)
    and trade.amounts == amounts
}

spec fn haggle_at(db: State, at: Position) -> Haggle? {
  stored = try db.haggles.row((at.offer_id, at.taker_id))
  try stored.read(private_rows.read_as(at.taker_id))
}

pub spec fn latest_move(db: State, at: Position) -> Move? { haggle_at(db, at)?.latest }

// No move has been made since the person saw this position.
pub spec fn is_current(db: State, at: Position) -> Bool {
  haggle = haggle_at(db, at) else return at.move_count == 0 and at.standing is none
  at.move_count == haggle.earlier.size + 1 and match haggle.latest.step {
    :propose(amounts) => at.standing == amounts
    :walk_away => at.standing is none
  }
}

// The offer is open, and the user is this haggle's taker, or is the poster and has been countered.
// They've also seen its latest move.
pub spec fn may_move(db: State, user_id: Str, at: Position, now: Moment) -> Bool {
  is_open(db, at.offer_id, now)
    and db.offers.row(at.offer_id) is some(offer)
    and at.taker_id != offer.poster_id
    and (user_id == at.taker_id or (user_id == offer.poster_id and at.move_count > 0))
    and is_current(db, at)
}

// The offer is open, and the haggle ends in a counter from someone else, who hasn't left.
pub spec fn awaits_answer(db: State, user_id: Str, at: Position, now: Moment) -> Bool {
  is_open(db, at.offer_id, now)
    and latest_move(db, at) is some(latest)
    and latest.step is :propose(_)
    and latest.by_id != user_id
    and db.leavers.row(latest.by_id) is none
}

// ## Putting a trade right

// A trade as if it had been agreed at its latest amounts, or none if it's been called off.
pub spec fn as_it_stands(db: State, id: Str, first: Trade) -> Trade? {
  latest = db.amendments.row(id)?.last() else return first
  if latest.change is :correct(amounts) { Trade { ..first, amounts } } else { none }
}

pub spec fn is_in_trade(db: State, user_id: Str, id: Str) -> Bool {
  db.trades.row(id) is some(trade) and (user_id == trade.poster_id or user_id == trade.taker_id)
}

// The trade hasn't been called off, and neither of its people has left.
pub spec fn may_change(db: State, crew: Members, id: Str) -> Bool {
  db.trades.row(id) is some(trade)
    and as_it_stands(db, id, trade) is not none
    and is_here(crew, trade.poster_id)
    and is_here(crew, trade.taker_id)
}

pub spec fn latest_request(db: State, id: Str) -> Request? {
  (trade, stored) = (try db.trades.row(id), try db.requests.row(id))
  try stored.read(private_rows.read_as(trade.taker_id))
}

// The trade's latest request, if the user is in that trade and it's the one that they saw.
pub spec fn seen_request(db: State, user_id: Str, at: requests.Position) -> Request? {
  asked = try latest_request(db, at.trade_id)
  is_same = (asked.number, asked.change) == (at.number, at.change)
  if is_same and is_in_trade(db, user_id, at.trade_id) { asked } else { none }
}

// That request still stands, and it's the other person's.
pub spec fn may_answer(db: State, user_id: Str, at: requests.Position) -> Bool {
  seen_request(db, user_id, at) is some(asked)
    and asked.fate is :standing
    and asked.by_id != user_id
    and is_in_trade(db, asked.by_id, at.trade_id)
}

pub spec fn only_requests_differ(before: State, after: State) -> Bool {
  identical(after, State { ..before, requests: after.requests })
}
