// One person's own dealings, and which of them are waiting on that person.
import calls { Seen }
import server/backend { Now, Tx, User }
import ../share/amounts { Amounts }
import ../share/good { Good, Pair }
import ../share/name { Name }
import ./access
import ./haggles { Parting }
import ./offers { Offer }
import ./rates
import ./requests
import ./rows { Tick }
import ./state { State }
import ./trades { Trade }

// A trade from one person's side. `errand` and `get` are in words, as in "Give Bo 1 more bar of
// chocolate" and "2 bags of coffee". `owed` is their whole half, whatever they've given.
pub data Handover { key id: Text, trade: Trade, errand: Text, owed: Int, get: Text, is_done: Bool }

// An open offer whose poster has walked away from this person's haggle.
pub data Stalled { offer: Offer, parting: Parting }

// `open` has the offers that they've posted or are haggling over, and `edited` the open ones of
// which they've only countered earlier versions. `missed` has the few that ended last with no
// trade for them, latest first.
pub data Swaps {
  open: List<Offer> = [],
  stalled: List<Stalled> = [],
  edited: List<Offer> = [],
  missed: List<Offer> = [],
}

const last_few = 6

export query mine(user: User, db: State, now: Now) -> Swaps {
  claim if succeeds {
    every offer in result.open + result.edited + result.missed { offer.is_faithful(db, user, now) }
  }

  claim if succeeds {
    every it in result.stalled { it.offer.is_faithful(db, user, now) }
  }

  current = rates.current_market(db)
  traded_ids = Set.of(access.own_trades(db, user).map(row => row.0))
  var swaps = Swaps {}, latest_ids = Set<Text>(), ended = List<Ended>()
  for id in access.own_offer_ids(db, user) {
    invariant every listed in swaps.open + swaps.edited { listed.is_faithful(db, user, now) }

    invariant every it in swaps.stalled { it.offer.is_faithful(db, user, now) }

    // An offer is listed once, by the newest version that they've posted or countered.
    latest_id = access.latest_id(db, id, access.offer(db, id))
    if traded_ids.has(latest_id) or latest_ids.has(latest_id) { continue }
    latest_ids.add(latest_id)
    if not access.is_open(db, latest_id, now) {
      at = access.ended_at(db, latest_id, access.offer(db, latest_id))
      ended.push(Ended { at, latest_id, listed_id: id })
      continue
    }

    offer = offers.shown(db, current, user, latest_id, now)
    if id != latest_id {
      swaps.edited.push(offer)
    } else if offer.is_mine or not offer.turns.has(:idle) {
      swaps.open.push(offer)
    } else if haggles.posters_parting(db, user, id) is some(parting) {
      swaps.stalled.push(Stalled { offer, parting })
    }
  }

  // An id sorts after those that were posted before it, which settles a tie.
  ended.sort_by(it => (it.at, it.latest_id[..]))
  last_ended = ended[max(0, ended.size - last_few)..].reversed()
  Swaps {
    ..swaps,
    missed: last_ended.map(it => offers.shown(db, current, user, it.listed_id, now)),
  }
}

data Ended { at: Moment, latest_id: Text, listed_id: Text }

// Their last few reminders, and any earlier ones that aren't done.
export query handovers(user: User, db: State) -> List<Handover> {
  list_handovers(db, user, access.own_ticks(db, user))
}

// This is given the user's own ticks and reads no others, which is what privacy.stet goes by.
fn list_handovers(db: State, user: User, ticks: [List<Tick>]) -> List<Handover> {
  var listed = List<Handover>()
  for i, (id, trade) in access.own_trades(db, user) {
    owed = amount_owed(db, user, id, trade)
    if owed == 0 and ticks[i].is_empty() { continue }
    if listed.size < last_few or amount_given(user, trade, ticks[i]) != owed {
      listed.push(handover(db, user, id, trade, ticks[i]))
    }
  }

  listed
}

fn own_half(user: User, trade: rows.Trade, amounts: Amounts) -> Int {
  if access.has_posted(user, trade) { amounts.offered } else { amounts.wanted }
}

fn amount_owed(db: State, user: User, id: Str, trade: rows.Trade) -> Int {
  own_half(user, trade, trades.standing_amounts(db, id, trade) else return 0)
}

fn amount_given(user: User, trade: rows.Trade, ticks: [Tick]) -> Int {
  latest = ticks.last() else return 0
  latest.given else own_half(user, trade, trade.amounts)
}

fn handover(db: State, user: User, id: Str, saved: rows.Trade, ticks: [Tick]) -> Handover {
  trade = trades.shown(db, id, saved)
  Pair { offered, wanted } = trade.goods
  (partner, good, get) = if access.has_posted(user, saved) {
    (trade.taker, offered, wanted.amount(trade.amounts.wanted))
  } else {
    (trade.poster, wanted, offered.amount(trade.amounts.offered))
  }

  owed = amount_owed(db, user, id, saved)
  is_done = amount_given(user, saved, ticks) == owed

  // One that's done keeps the words that were ticked, which are what unticking brings back.
  given = amount_given(user, saved, if is_done { ticks[..ticks.size - 1] } else { ticks })
  Handover { id, errand: errand(partner, good, given, owed), owed, get, trade, is_done }
}

fn errand(partner: Name, good: Good, given: Int, owed: Int) -> Text {
  if given > owed { return "Get {good.amount(given - owed)} back from {partner}" }
  if given == 0 { return "Give {partner} {good.amount(owed)}" }
  "Give {partner} {owed - given} more {good.unit_for(owed - given)} of {good.name()}"
}

// How many counters and requests they have to answer, and how many reminders aren't done.
export query to_do_count(user: User, db: State, now: Now) -> Int {
  counters_to_answer(db, user, now)
    + requests.own_requests(db, user).count(request => request?.turn is some(:mine))
    + reminders_to_do(db, user, access.own_ticks(db, user))
}

fn reminders_to_do(db: State, user: User, ticks: [List<Tick>]) -> Int {
  var count = 0
  for i, (id, trade) in access.own_trades(db, user) {
    if amount_given(user, trade, ticks[i]) != amount_owed(db, user, id, trade) { count += 1 }
  }

  count
}

fn counters_to_answer(db: State, user: User, now: Moment) -> Int {
  open_ids = access.own_offer_ids(db, user).filter(id => access.is_open(db, id, now))
  open_ids.flat_map(id => haggles.turns(db, user, id)).count(turn => turn is :mine)
}

// `seen` is what their screen said that they owe, so a late tick can't stand for goods that they
// were never asked for. Saying what's already so changes nothing, as when two tabs untick a
// reminder.
export mutation set_handed_over(
  user: User,
  edit db: State,
  edit tx: Tx,
  id: Text,
  seen: Seen<Int>,
  is_ticked: Bool,
) {
  trade = access.own_trade(db, user, id)
  owed = amount_owed(db, user, id, trade)
  seen.check_unchanged(owed, "That trade has just changed. Read its reminder again.")
  key = access.handover_key(user, id)
  var ticks = db.handovers.get(key)?.ticks else []
  if is_ticked == (amount_given(user, trade, ticks) == owed) { return }
  if is_ticked { ticks.push(Tick { given: owed, at: tx.now }) } else { _ = ticks.pop() }
  db.handovers.put(key, rows.Handover { ticks })
}
