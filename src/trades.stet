// Making trades, and the ledger of them, which the whole crew may read.
import calls
import server/backend { Tx, User }
import ../share/amounts { Amounts, Change }
import ../share/good { Pair }
import ../share/name { Name }
import ./access
import ./account
import ./dealing
import ./goods
import ./offers
import ./rows
import ./state { State }

pub data Amendment { change: Change, at: Moment }

// `id` is the offer's. `amounts` are the latest that were agreed, even if it was then called off.
pub data Trade {
  key id: Text,
  number: Int,
  at: Moment,
  poster: Name,
  taker: Name,
  goods: Pair,
  amounts: Amounts,
  first_amounts: Amounts,
  amendments: List<Amendment>,  // oldest first
  is_called_off: Bool,
}

// It has the people, goods and amounts that were first agreed, each change since, and what it now
// counts at.
pub spec fn Trade.is_faithful(self, db: State) -> Bool {
  db.trades.row(@id) is some(saved)
    and Str(@poster) == (db.names.row(saved.poster_id) else "")
    and Str(@taker) == (db.names.row(saved.taker_id) else "")
    and dealing.is_saved_as(db, @goods.offered, saved.offered_id)
    and dealing.is_saved_as(db, @goods.wanted, saved.wanted_id)
    and (@first_amounts, @at) == (saved.amounts, saved.at)
    and @amendments.map(it => (it.change, it.at))
      == (db.amendments.row(@id) else []).map(it => (it.change, it.at))
    and dealing.as_it_stands(db, @id, saved)?.amounts
      == (if @is_called_off { none } else { some(@amounts) })
}

pub fn shown(db: State, id: Str, saved: rows.Trade) -> Trade {
  amendments = db.amendments.get(id) else []
  corrections = amendments.filter_map(it => if it.change is :correct(to) { some(to) } else { none })
  Trade {
    id,
    number: saved.number,
    at: saved.at,
    poster: account.name_of(db, saved.poster_id),
    taker: account.name_of(db, saved.taker_id),
    goods: goods.pair(db, saved.offered_id, saved.wanted_id),
    amounts: corrections.last() else saved.amounts,
    first_amounts: saved.amounts,
    amendments: amendments.map(it => Amendment { change: it.change, at: it.at }),
    is_called_off: standing_amounts(db, id, saved) is none,
  }
}

// The amounts that a trade counts at, or none if it's been called off.
pub fn standing_amounts(db: State, id: Str, saved: rows.Trade) -> Amounts? {
  match db.amendments.get(id)?.last()?.change {
    none => saved.amounts
    some(:correct(amounts)) => amounts
    some(:call_off) => none
  }
}

// Every trade, newest first.
export query ledger(_user: User, db: State) -> List<Trade> {
  claim if succeeds {
    every trade in result { trade.is_faithful(db) }
  }

  newest_first = db.trades.all_by(it => it.number).reversed().to_list()
  newest_first.map(((id, saved)) => shown(db, id, saved))
}

// The trade that an offer became, if it did.
export query of_offer(_user: User, db: State, id: Text) -> Trade? {
  claim if succeeds { (result is not none) == db.trades.has(id) }
  claim if succeeds and result is some(trade) { trade.id == id and trade.is_faithful(db) }

  shown(db, id, try db.trades.get(id))
}

// Accepts an offer as it was posted. An edit has a new id, and an offer's goods can't change, so
// the id is enough to say what the taker agreed to.
export mutation accept_offer(user: User, edit db: State, edit tx: Tx, id: Text) {
  // The rules would all hold if every trade were refused, so this claims exactly when one is made.
  claim succeeds
    == (dealing.is_open(old db, id, tx.now)
      and (old db).offers.row(id) is some(posted)
      and posted.poster_id != user.id
      and dealing.is_here(tx.members, posted.poster_id)
      and dealing.is_here(tx.members, user.id))
  claim if succeeds {
    dealing.is_traded(db, id, user.id, (old db).offers.row(id)?.amounts)
  }

  claim if succeeds { dealing.none_can_come_back(db, tx.now) }

  offer = access.offer_to_take(db, user, id, tx.now)
  record(edit db, tx, id, offer, user.id, offer.amounts)
}

pub fn record(
  edit db: State,
  tx: Tx,
  offer_id: Str,
  offer: rows.Offer,
  taker_id: Str,
  amounts: Amounts,
) {
  // A poster's offers end as they leave, but an earlier release didn't save that of one that had
  // run out, so it can be open again if the clock has been set back.
  if has_left(tx, offer.poster_id) or has_left(tx, taker_id) {
    fail calls.invalid("They've left the crew, so they can't trade.")
  }

  trade = rows.Trade {
    number: db.trades.size() + 1,
    poster_id: offer.poster_id,
    taker_id,
    offered_id: offer.offered_id,
    wanted_id: offer.wanted_id,
    amounts,
    at: tx.now,
  }

  offers.end_overdue(edit db, tx.now)
  db.trades.insert(offer_id, trade)
}

pub fn has_left(tx: Tx, id: Str) -> Bool { tx.members.get(id)?.disabled == true }
