// The rules that `State.rules` applies to each change, with a part for each subject. A part begins
// with the list of its rules, and the check behind each follows, in the same order.
//
// A change that breaks any rule is refused. Where a rule has a `proved require`, `stet prove` also
// shows that no mutation can break it.
//
// The checks share no code with the mutations or with access.stet, so that one slip can't both make
// a bad change and let it through. The exception is `spelling.key`, which defines when two names
// are the same.
part rules/names, rules/accounts, rules/goods, rules/offers, rules/haggles, rules/trades
part rules/requests, rules/ticks

import unicode
import server/members { Members }
import server/private_rows { Private }
import server/saved_state { Tx }
import ../share/amounts { Amounts }
import ./dealing
import ./rows { Offer, Request, Trade }
import ./spelling
import ./state { State }

// Who is making a change, and when.
pub data Author { id: Text, is_steward: Bool, now: Moment }

// ## What several parts use

// It hasn't been traded or withdrawn, and hasn't run out.
fn is_open(state: State, id: Str, offer: Offer, now: Moment) -> Bool {
  not state.trades.has(id)
    and offer.withdrawn_by is none
    and not offer.is_past_closing
    and now < offer.closes_at
}

fn is_in_trade(state: State, author: Author, offer_id: Str) -> Bool {
  state.trades.get(offer_id) is some(trade)
    and (author.id == trade.poster_id or author.id == trade.taker_id)
}

fn neither_has_left(crew: Members, trade: Trade) -> Bool {
  crew.get(trade.poster_id)?.disabled != true and crew.get(trade.taker_id)?.disabled != true
}

// What's in a saved haggle or request, which its taker owns.
fn contents<T: Copy + Owned>(stored: Private<T>?, taker_id: Str) -> T? {
  copy try (try stored).read(private_rows.read_as(taker_id))
}
