// What My swaps and its badge call. This file lists a person's offers, and reminders.stet works out
// what they have to hand over.
import calls { Seen }
import server/backend { Now, Tx, User }
import ./access
import ./haggles { Parting }
import ./offers { Offer }
import ./rates
import ./reminders { Reminder }
import ./requests
import ./state { State }

// An open offer whose poster has walked away from this person's haggle.
pub data Stalled { offer: Offer, parting: Parting }

// `open` has the offers that they've posted or are haggling over, and `edited` the open ones of
// which they've only countered earlier versions. `missed` has the few that ended last with no
// trade for them, latest first.
pub data Swaps {
  open: List<Offer> = [],
  stalled: List<Stalled> = [],
  edited: List<Offer> = [],
  missed: List<Offer> = [],
}

const last_few = 6

export query mine(user: User, db: State, now: Now) -> Swaps {
  claim if succeeds {
    every offer in result.open + result.edited + result.missed { offer.is_faithful(db, user, now) }
  }

  claim if succeeds {
    every it in result.stalled { it.offer.is_faithful(db, user, now) }
  }

  current = rates.current_market(db)
  traded_ids = Set.of(access.own_trades(db, user).map(row => row.0))
  var swaps = Swaps {}, latest_ids = Set<Text>(), ended = List<Ended>()
  for id in access.own_offer_ids(db, user) {
    invariant every listed in swaps.open + swaps.edited { listed.is_faithful(db, user, now) }

    invariant every it in swaps.stalled { it.offer.is_faithful(db, user, now) }

    // An offer is listed once, by the newest version that they've posted or countered.
    latest_id = access.latest_id(db, id, access.offer(db, id))
    if traded_ids.has(latest_id) or latest_ids.has(latest_id) { continue }
    latest_ids.add(latest_id)
    if not access.is_open(db, latest_id, now) {
      at = access.ended_at(db, latest_id, access.offer(db, latest_id))
      ended.push(Ended { at, latest_id, listed_id: id })
      continue
    }

    offer = offers.shown(db, current, user, latest_id, now)
    if id != latest_id {
      swaps.edited.push(offer)
    } else if offer.is_mine or not offer.turns.has(:idle) {
      swaps.open.push(offer)
    } else if haggles.posters_parting(db, user, id) is some(parting) {
      swaps.stalled.push(Stalled { offer, parting })
    }
  }

  // An id sorts after those that were posted before it, which settles a tie.
  ended.sort_by(it => (it.at, it.latest_id[..]))
  last_ended = ended[max(0, ended.size - last_few)..].reversed()
  Swaps {
    ..swaps,
    missed: last_ended.map(it => offers.shown(db, current, user, it.listed_id, now)),
  }
}

data Ended { at: Moment, latest_id: Text, listed_id: Text }

// How many counters and requests they have to answer, and how many reminders aren't done.
export query to_do_count(user: User, db: State, now: Now) -> Int {
  counters_to_answer(db, user, now)
    + requests.own_requests(db, user).count(request => request?.turn is some(:mine))
    + reminders.count_to_do(db, user, access.own_ticks(db, user))
}

fn counters_to_answer(db: State, user: User, now: Moment) -> Int {
  open_ids = access.own_offer_ids(db, user).filter(id => access.is_open(db, id, now))
  open_ids.flat_map(id => haggles.turns(db, user, id)).count(turn => turn is :mine)
}

// Their latest reminders, and any earlier ones that aren't done.
export query handovers(user: User, db: State) -> List<Reminder> {
  reminders.list(db, user, access.own_ticks(db, user))
}

// Ticks a reminder, or unticks it. `seen` is what their screen said that they owe.
export mutation set_handed_over(
  user: User,
  edit db: State,
  edit tx: Tx,
  id: Text,
  seen: Seen<Int>,
  is_ticked: Bool,
) {
  reminders.set_ticked(edit db, user, id, seen, is_ticked, tx.now)
}
