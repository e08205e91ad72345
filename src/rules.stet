// The tests that `State.rules` makes of each change. They share no code with the mutations or with
// access.stet, so that one slip can't both make a bad change and let it through. The exception is
// `spelling.key`, which defines when two names are the same.
part rules/names, rules/accounts, rules/goods, rules/offers, rules/haggles, rules/ticks

import unicode
import server/members { Members }
import server/private_rows { Private }
import server/saved_state { Tx }
import ../share/amounts { Amounts, Change }
import ./dealing
import ./rows { Amendment, Haggle, Offer, Request, Trade }
import ./spelling
import ./state { State }

// Who is making a change, and when.
pub data Author { id: Text, is_steward: Bool, now: Moment }

fn contents<T: Copy + Owned>(stored: Private<T>?, taker_id: Str) -> T? {
  copy try (try stored).read(private_rows.read_as(taker_id))
}

// The trade is made now, with the poster and the goods of an offer that's still open.
pub fn fits_open_offer(before: State, author: Author, offer_id: Str, trade: Trade) -> Bool {
  offer = before.offers.get(offer_id) else return false
  is_open(before, offer_id, offer, author.now)
    and trade.at == author.now
    and trade.poster_id == offer.poster_id
    and trade.offered_id == offer.offered_id
    and trade.wanted_id == offer.wanted_id
}

// The author agrees by making the trade. The other person has to have agreed already, either by
// posting these amounts or by proposing them in the latest move of their haggle.
pub fn both_agree(before: State, author: Author, offer_id: Str, trade: Trade) -> Bool {
  if author.id == trade.taker_id {
    before.offers.get(offer_id)?.amounts == trade.amounts
      or standing_amounts(before, offer_id, trade.taker_id, trade.poster_id) == trade.amounts
  } else {
    author.id == trade.poster_id
      and standing_amounts(before, offer_id, trade.taker_id, trade.taker_id) == trade.amounts
  }
}

pub fn is_in_trade(state: State, author: Author, offer_id: Str) -> Bool {
  state.trades.get(offer_id) is some(trade)
    and (author.id == trade.poster_id or author.id == trade.taker_id)
}

pub fn neither_has_left(crew: Members, trade: Trade) -> Bool {
  crew.get(trade.poster_id)?.disabled != true and crew.get(trade.taker_id)?.disabled != true
}

// The amounts that `by_id` stands by in a haggle, if any.
fn standing_amounts(before: State, offer_id: Str, taker_id: Str, by_id: Str) -> Amounts? {
  stored = try before.haggles.get((offer_id, taker_id))
  haggle = try stored.read(private_rows.read_as(taker_id))
  if haggle.latest.by_id == by_id and haggle.latest.step is :propose(amounts) {
    amounts
  } else {
    none
  }
}

// One of a trade's people makes its next request, now and in their own name, and neither has left.
pub fn is_asking(
  before: State,
  crew: Members,
  author: Author,
  trade_id: Str,
  old_stored: Private<Request>?,
  new_stored: Private<Request>?,
) -> Bool {
  trade = before.trades.get(trade_id) else return false
  request = contents(new_stored, trade.taker_id) else return false
  is_in_trade(before, author, trade_id)
    and neither_has_left(crew, trade)
    and request.number == (contents(old_stored, trade.taker_id)?.number else 0) + 1
    and (request.by_id, request.at) == (author.id, author.now)
    and request.fate is :standing
}

// Only the request's fate changes. Its asker takes it back, or the other person declines it, or
// agrees and so changes the trade.
pub fn is_ending_request(
  before: State,
  after: State,
  author: Author,
  trade_id: Str,
  old_stored: Private<Request>?,
  new_stored: Private<Request>?,
) -> Bool {
  trade = before.trades.get(trade_id) else return false
  was = contents(old_stored, trade.taker_id) else return false
  request = contents(new_stored, trade.taker_id) else return false
  is_in_trade(before, author, trade_id)
    and request == Request { ..was, fate: request.fate }
    and match (was.fate, request.fate) {
      (:standing | :declined, :taken_back) => author.id == was.by_id
      (:standing, :declined) => author.id != was.by_id
      (:standing, :agreed) => after.amendments.get(trade_id) != before.amendments.get(trade_id)
      else => false
    }
}

// The change adds one amendment, made now, and keeps all those before it. None follows a call-off.
pub fn adds_one_amendment(
  author: Author,
  old_list: List<Amendment>?,
  new_list: List<Amendment>?,
) -> Bool {
  (was, all) = (old_list else [], new_list else [])
  added = all.last() else return false
  all == was + [added] and added.at == author.now and was.last()?.change is not some(:call_off)
}

// The author agrees by making the change. The trade's other person has to have asked for that very
// one, in a request that stood until now and that this uses up.
pub fn both_agree_to_change(
  before: State,
  after: State,
  crew: Members,
  author: Author,
  trade_id: Str,
  change: Change,
) -> Bool {
  trade = before.trades.get(trade_id) else return false
  asked = contents(before.requests.get(trade_id), trade.taker_id) else return false
  is_both = (author.id == trade.poster_id and asked.by_id == trade.taker_id)
    or (author.id == trade.taker_id and asked.by_id == trade.poster_id)
  is_both
    and asked.change == change
    and asked.fate is :standing
    and contents(after.requests.get(trade_id), trade.taker_id)?.fate is some(:agreed)
    and neither_has_left(crew, trade)
}
