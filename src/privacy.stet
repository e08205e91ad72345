// Proves that a query's reply doesn't depend on what's private to other people. Each proof asks it,
// changes a secret and asks it again. Nothing calls this code. Add a proof for each new query.
import server/backend { Now, User }
import server/private_rows { Private }
import ./access
import ./haggles
import ./offers
import ./rates
import ./requests
import ./rows { Haggle, Handover, Request }
import ./state { State }
import ./swaps
import ./trades

// Someone's handover is given any ticks at all, or none.
pub data Tick { by_id: Text, offer_id: Text, saved: Handover? }

// A `:haggle` begins one, or gives it any moves at all. A `:request` does the like for a trade.
pub type Secret =
  | tick(Tick)
  | haggle(offer_id: Text, taker_id: Text, moves: Haggle)
  | request(trade_id: Text, saved: Private<Request>)

type Verdict = ProofOnly<Bool>

// ## Queries that give away no tick, request or haggle

pub fn ledger(edit db: State, user: User, secret: Secret) -> Verdict fails nothing {
  claim result

  hides(edit db, user, secret, state => trades.ledger(user, state))
}

pub fn trade(edit db: State, user: User, id: Text, secret: Secret) -> Verdict fails nothing {
  claim result

  hides(edit db, user, secret, state => trades.of_offer(user, state, id))
}

pub fn rate(edit db: State, user: User, from_id: Text, to_id: Text, secret: Secret) -> Verdict
    fails nothing {
  claim result

  hides(edit db, user, secret, state => rates.between(user, state, from_id, to_id))
}

pub fn sheet(edit db: State, user: User, id: Text?, secret: Secret) -> Verdict fails nothing {
  claim result

  hides(edit db, user, secret, state => rates.sheet(user, state, id))
}

pub fn story(edit db: State, user: User, from_id: Text, to_id: Text, secret: Secret) -> Verdict
    fails nothing {
  claim result

  hides(edit db, user, secret, state => rates.story(user, state, from_id, to_id))
}

pub fn handovers(edit db: State, user: User, secret: Secret) -> Verdict fails nothing {
  claim result

  ticks = access.own_ticks(db, user)
  verdict = hides(edit db, user, secret, state => swaps.handovers(user, state))
  prove identical(ticks, access.own_ticks(db, user))
  verdict
}

pub fn request(edit db: State, user: User, id: Text, secret: Secret) -> Verdict fails nothing {
  claim result

  hides(edit db, user, secret, state => requests.on_trade(user, state, id))
}

pub fn my_requests(edit db: State, user: User, secret: Secret) -> Verdict fails nothing {
  claim result

  own = requests.own_requests(db, user)
  verdict = hides(edit db, user, secret, state => requests.mine(user, state))
  prove identical(own, requests.own_requests(db, user))
  verdict
}

// ## Queries that give away no tick or request, and no haggle over the offer they're asked about
// For an offer's poster they walk the table of haggles, and a proof can't follow that once a haggle
// over some other offer has changed. access.tests compares those replies.

pub fn offer(edit db: State, user: User, now: Now, id: Text, secret: Secret) -> Verdict
    fails nothing {
  claim result

  if secret is :haggle(offer_id, _, _) and offer_id != id { return proof_only(true) }
  turns = outcome(db, state => haggles.turns(state, user, id))
  verdict = hides(edit db, user, secret, state => offers.one(user, state, now, id))
  turns_after = outcome(db, state => haggles.turns(state, user, id))
  prove identical(turns, turns_after)
  verdict
}

pub fn haggles_on(edit db: State, user: User, now: Now, id: Text, secret: Secret) -> Verdict
    fails nothing {
  claim result

  if secret is :haggle(offer_id, _, _) and offer_id != id { return proof_only(true) }
  own = outcome(db, state => haggles.shown(state, user, id, user.id, now))
  verdict = hides(edit db, user, secret, state => haggles.on_offer(user, state, now, id))
  own_after = outcome(db, state => haggles.shown(state, user, id, user.id, now))
  prove identical(own, own_after)
  verdict
}

// ## Queries that give away no tick or request
// These walk the table of haggles too.

pub fn board(edit db: State, user: User, now: Now, secret: Secret) -> Verdict fails nothing {
  claim result

  if secret is :haggle(_, _, _) { return proof_only(true) }
  hides(edit db, user, secret, state => offers.board(user, state, now))
}

pub fn my_swaps(edit db: State, user: User, now: Now, secret: Secret) -> Verdict fails nothing {
  claim result

  if secret is :haggle(_, _, _) { return proof_only(true) }
  hides(edit db, user, secret, state => swaps.mine(user, state, now))
}

pub fn to_do_count(edit db: State, user: User, now: Now, secret: Secret) -> Verdict fails nothing {
  claim result

  if secret is :haggle(_, _, _) { return proof_only(true) }
  ticks = access.own_ticks(db, user)
  own = requests.own_requests(db, user)
  verdict = hides(edit db, user, secret, state => swaps.to_do_count(user, state, now))
  prove identical(own, requests.own_requests(db, user))
  prove identical(ticks, access.own_ticks(db, user))
  verdict
}

// ## Asking twice

// Whether the user gets the same reply, or the same refusal, before and after a secret that they
// aren't in on. This doesn't ask access.stet who is, or a slip there would change the rule too.
inline fn hides<T: Owned, E: Owned>(
  edit db: State,
  user: User,
  secret: Secret,
  ask: fn(State) -> T fails E,
) -> Verdict {
  before = outcome(db, ask)
  match secret {
    :tick(tick) => {
      if tick.by_id == user.id { return proof_only(true) }
      key = (tick.by_id, tick.offer_id)
      if tick.saved is some(saved) {
        db.handovers.put(key, saved)
      } else {
        db.handovers.remove(key)
      }
    }
    :haggle(offer_id, taker_id, moves) => {
      if taker_id == user.id or db.offers.get(offer_id)?.poster_id == user.id {
        return proof_only(true)
      }

      db.haggles.put((offer_id, taker_id), Private(taker_id, moves))
    }
    :request(trade_id, saved) => {
      made = db.trades.get(trade_id)
      if made?.poster_id == user.id or made?.taker_id == user.id { return proof_only(true) }
      db.requests.put(trade_id, saved)
    }
  }

  after = outcome(db, ask)
  proof_only(identical(before, after))
}

type Outcome<T, E> = replied(T) | refused(E)

inline fn outcome<T: Owned, E: Owned>(db: State, ask: fn(State) -> T fails E) -> Outcome<T, E> {
  :replied(ask(db) catch refusal { return :refused(refusal) })
}
