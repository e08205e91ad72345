// One person's own dealings, and which of them are waiting on that person.
import server/backend { Now, Tx, User }
import ./access
import ./account
import ./goods
import ./haggles
import ./offers { Offer }
import ./rates
import ./rows
import ./state { State }

// A trade from one person's side. `give` and `get` are in words, as in "3 bars of chocolate".
pub data Handover { key id: Text, partner: Text, give: Text, get: Text, at: Moment, is_done: Bool }

// `open` has the offers that they've posted or are haggling over, and `missed` the last few that
// ended with no trade for them.
pub data Swaps { open: List<Offer> = [], missed: List<Offer> = [] }

const last_few = 6

export query mine(user: User, db: State, now: Now) -> Swaps {
  claim if succeeds {
    every offer in result.open + result.missed { offer.is_faithful(db, user, now) }
  }

  current = rates.current_market(db)
  traded_ids = Set.of(access.own_trades(db, user).map(row => row.0))
  var swaps = Swaps {}
  for id in access.own_offer_ids(db, user) {
    invariant every listed in swaps.open + swaps.missed { listed.is_faithful(db, user, now) }

    if traded_ids.has(id) { continue }
    if swaps.missed.size == last_few and not access.is_open(db, id, now) { continue }
    offer = offers.shown(db, current, user, id, now)
    if offer.status is not :open {
      swaps.missed.push(offer)
    } else if offer.is_mine or not offer.turns.has(:idle) {
      swaps.open.push(offer)
    }
  }

  swaps
}

// Their last few trades, and any earlier ones that they haven't ticked off.
export query handovers(user: User, db: State) -> List<Handover> {
  list_handovers(db, user, access.own_ticks(db, user))
}

// This is given the user's own ticks and reads no others, which is what privacy.stet goes by.
fn list_handovers(db: State, user: User, ticks: [Bool]) -> List<Handover> {
  var listed = List<Handover>()
  for i, (id, trade) in access.own_trades(db, user) {
    if i < last_few or not ticks[i] { listed.push(handover(db, user, id, trade, ticks[i])) }
  }

  listed
}

fn handover(db: State, user: User, id: Str, trade: rows.Trade, is_ticked: Bool) -> Handover {
  offered = goods.find(db, trade.offered_id).amount(trade.amounts.offered)
  wanted = goods.find(db, trade.wanted_id).amount(trade.amounts.wanted)
  (partner_id, give, get) = if access.is_poster(user, access.offer(db, id)) {
    (trade.taker_id, offered, wanted)
  } else {
    (trade.poster_id, wanted, offered)
  }

  Handover {
    id,
    partner: account.name_of(db, partner_id),
    give,
    get,
    at: trade.at,
    is_done: is_ticked,
  }
}

// How many counters they have to answer, and how many trades they have to hand over.
export query to_do_count(user: User, db: State, now: Now) -> Int {
  counters_to_answer(db, user, now) + access.own_ticks(db, user).count(is_ticked => not is_ticked)
}

fn counters_to_answer(db: State, user: User, now: Moment) -> Int {
  open_ids = access.own_offer_ids(db, user).filter(id => access.is_open(db, id, now))
  open_ids.flat_map(id => haggles.turns(db, user, id)).count(turn => turn is :mine)
}

export mutation set_handed_over(
  user: User,
  edit db: State,
  edit tx: Tx,
  id: Text,
  is_ticked: Bool,
) {
  key = access.handover_key(db, user, id)
  if is_ticked { db.handovers.put(key, tx.now) } else { db.handovers.remove(key) }
}
