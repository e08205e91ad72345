// What My swaps and its badge call. This file lists a person's offers, and reminders.stet works out
// what they have to hand over.
import calls { Seen }
import server/backend { Now, Tx, User }
import ./access
import ./haggles { Parting }
import ./offers { Offer }
import ./rates
import ./reminders { Reminder }
import ./requests
import ./state { State }

// ## Offers

// An open offer whose poster has walked away from this person's haggle.
pub data Stalled { offer: Offer, parting: Parting }

// An offer is in one of these lists at most, however many versions it has had.
pub data Swaps {
  open: List<Offer> = [],       // They've posted it, or are haggling over it.
  stalled: List<Stalled> = [],  // It's open, and its poster has walked away from their haggle.
  edited: List<Offer> = [],     // It's open, and they've only countered its earlier versions.
  missed: List<Offer> = [],     // It's among the last to end with no trade for them, latest first.
}

export query mine(user: User, db: State, now: Now) -> Swaps {
  claim if succeeds {
    every offer in result.open + result.edited + result.missed { offer.is_faithful(db, user, now) }
  }

  claim if succeeds {
    every it in result.stalled { it.offer.is_faithful(db, user, now) }
  }

  current = rates.current_market(db)
  var swaps = Swaps {}, ended = List<Versions>()
  for versions in untraded_offers(db, user) {
    invariant every listed in swaps.open + swaps.edited { listed.is_faithful(db, user, now) }

    invariant every it in swaps.stalled { it.offer.is_faithful(db, user, now) }

    if not access.is_open(db, versions.latest_id, now) {
      ended.push(versions)
      continue
    }

    offer = offers.shown(db, current, user, versions.latest_id, now)
    if versions.own_id != versions.latest_id {
      swaps.edited.push(offer)
    } else if offer.is_mine or is_still_haggling(offer) {
      swaps.open.push(offer)
    } else if haggles.posters_parting(db, user, offer.id) is some(parting) {
      swaps.stalled.push(Stalled { offer, parting })
    }
  }

  missed = last_to_end(db, ended).map(id => offers.shown(db, current, user, id, now))
  Swaps { ..swaps, missed }
}

// Of one offer: the newest version that a person has posted or countered, and the latest of all.
data Versions { own_id: Text, latest_id: Text }

// Each offer that they've posted or countered, newest first, unless it became a trade of theirs.
fn untraded_offers(db: State, user: User) -> List<Versions> {
  traded_ids = Set.of(access.own_trades(db, user).map(row => row.0))
  var found = List<Versions>(), latest_ids = Set<Text>()
  for own_id in access.own_offer_ids(db, user) {
    latest_id = access.latest_id(db, own_id, access.offer(db, own_id))
    if traded_ids.has(latest_id) or latest_ids.has(latest_id) { continue }
    latest_ids.add(latest_id)
    found.push(Versions { own_id, latest_id })
  }

  found
}

// This is for a taker, who is only sent the turn of their own haggle. They've countered, so that
// turn is only `:idle` if one of the two has since walked away.
fn is_still_haggling(offer: Offer) -> Bool { not offer.turns.has(:idle) }

const most_missed = 6

// The `own_id` of each of the offers that ended last, latest first.
fn last_to_end(db: State, ended: [Versions]) -> List<Text> {
  var dated = ended.map(it => {
    at = access.ended_at(db, it.latest_id, access.offer(db, it.latest_id))
    (at, it.latest_id[..], it.own_id[..])
  })

  dated.sort()  // An id sorts after those that were posted before it, which settles a tie.
  dated[max(0, dated.size - most_missed)..].reversed().map(it => Text(it.2))
}

// ## Reminders

// Their latest reminders, and any earlier ones that aren't done.
export query handovers(user: User, db: State) -> List<Reminder> {
  reminders.list(db, user, access.own_ticks(db, user))
}

// Ticks a reminder, or unticks it. `seen` is what their screen said that they owe.
export mutation set_handed_over(
  user: User,
  edit db: State,
  edit tx: Tx,
  id: Text,
  seen: Seen<Int>,
  is_ticked: Bool,
) {
  reminders.set_ticked(edit db, user, id, seen, is_ticked, tx.now)
}

// ## The badge

// How many counters and requests they have to answer, and how many reminders aren't done.
export query to_do_count(user: User, db: State, now: Now) -> Int {
  counters_to_answer(db, user, now)
    + requests.own_requests(db, user).count(request => request?.turn is some(:mine))
    + reminders.count_to_do(db, user, access.own_ticks(db, user))
}

fn counters_to_answer(db: State, user: User, now: Moment) -> Int {
  open_ids = access.own_offer_ids(db, user).filter(id => access.is_open(db, id, now))
  open_ids.flat_map(id => haggles.turns(db, user, id)).count(turn => turn is :mine)
}
