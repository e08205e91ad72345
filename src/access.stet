// Who may see and do what. Queries and mutations get their rows from these functions, and don't
// test the user themselves.
import calls
import server/backend { User }
import ./roles { Role }
import ./rows { Offer }
import ./state { State }

// ## Offers
// The whole crew may read every offer.

pub type Status = open | traded | withdrawn | expired

pub fn status(db: State, id: Str, saved: Offer, now: Moment) -> Status {
  if db.trades.has(id) { return :traded }
  if saved.withdrawn_by is not none { return :withdrawn }
  if now < saved.closes_at { :open } else { :expired }
}

table why_closed(status: Status) -> Str? {
  :open      => none
  :traded    => "That offer has already been traded."
  :withdrawn => "That offer has been withdrawn."
  :expired   => "That offer has run out."
}

pub fn offer(db: State, id: Str) -> Offer {
  db.offers.get(id) else fail calls.not_found("There's no such offer.")
}

fn open_offer(db: State, id: Str, now: Moment) -> Offer {
  saved = offer(db, id)
  if why_closed(status(db, id, saved, now)) is some(reason) { fail calls.invalid(reason) }
  saved
}

pub fn is_poster(user: User, saved: Offer) -> Bool { saved.poster_id == user.id }

pub fn may_withdraw(user: User, saved: Offer) -> Bool {
  is_poster(user, saved) or user.role >= Role.steward.rank()
}

pub fn offer_to_withdraw(db: State, user: User, id: Str, now: Moment) -> Offer {
  saved = open_offer(db, id, now)
  if not may_withdraw(user, saved) { fail calls.forbidden("That isn't your offer.") }
  saved
}

// An offer that the user may accept as it was posted.
pub fn offer_to_take(db: State, user: User, id: Str, now: Moment) -> Offer {
  // The rules would all hold if every trade were refused, so this claims exactly when one may go
  // on.
  claim succeeds
    == (db.offers.row(id) is some(found)
      and found.poster_id != user.id
      and found.withdrawn_by is none
      and now < found.closes_at
      and db.trades.row(id) is none)

  saved = open_offer(db, id, now)
  if is_poster(user, saved) { fail calls.forbidden("You can't trade with yourself.") }
  saved
}
