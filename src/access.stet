// Who may see and do what. Queries and mutations get their rows from these functions, and don't
// test the user themselves.
import calls
import server/backend { User }
import server/private_rows
import ./dealing
import ./roles { Role }
import ./rows { Haggle, Move, Offer, Request, Tick, Trade }
import ./state { State }
import ./trades

// ## Offers
// The whole crew may read every offer.

pub type Status = open | traded | called_off | withdrawn | taken_down | edited | expired

pub fn status(db: State, id: Str, saved: Offer, now: Moment) -> Status {
  if db.trades.get(id) is some(trade) {
    return if trades.standing_amounts(db, id, trade) is none { :called_off } else { :traded }
  }

  if saved.withdrawn_by is some(by_id) {
    if latest_id(db, id, saved) != id { return :edited }
    return if by_id == saved.poster_id { :withdrawn } else { :taken_down }
  }

  if saved.is_past_closing or now >= saved.closes_at { :expired } else { :open }
}

// The id of an offer's latest version, which is its own unless it's been edited.
pub fn latest_id(db: State, id: Str, saved: Offer) -> Text {
  db.latest_ids.get(saved.first_id else id) else id
}

// When an offer that's over ended, by the station's clock. One that an earlier release withdrew
// goes by when it was posted.
pub fn ended_at(db: State, id: Str, saved: Offer) -> Moment {
  if db.trades.get(id) is some(trade) { return trade.at }
  if saved.withdrawn_by is none { saved.closes_at } else { saved.withdrawn_at else saved.posted_at }
}

table why_closed(status: Status) -> Str? {
  :open                  => none
  :traded or :called_off => "That offer has already been traded."
  :withdrawn             => "That offer has been withdrawn."
  :taken_down            => "A steward has taken that offer down."
  :edited                => "That offer has been edited since you looked."
  :expired               => "That offer has run out."
}

pub fn offer(db: State, id: Str) -> Offer {
  db.offers.get(id) else fail calls.not_found("There's no such offer.")
}

pub fn is_open(db: State, id: Str, now: Moment) -> Bool {
  claim result == dealing.is_open(db, id, now)

  db.offers.get(id) is some(saved) and status(db, id, saved, now) is :open
}

fn open_offer(db: State, id: Str, now: Moment) -> Offer {
  saved = offer(db, id)
  if why_closed(status(db, id, saved, now)) is some(reason) { fail calls.invalid(reason) }
  saved
}

pub fn is_poster(user: User, saved: Offer) -> Bool { saved.poster_id == user.id }

pub fn may_withdraw(user: User, saved: Offer) -> Bool {
  is_poster(user, saved) or user.role >= Role.steward.rank()
}

pub fn offer_to_withdraw(db: State, user: User, id: Str, now: Moment) -> Offer {
  saved = open_offer(db, id, now)
  if not may_withdraw(user, saved) { fail calls.forbidden("That isn't your offer.") }
  saved
}

// Not even a steward may edit someone else's.
pub fn offer_to_edit(db: State, user: User, id: Str, now: Moment) -> Offer {
  saved = open_offer(db, id, now)
  if not is_poster(user, saved) { fail calls.forbidden("That isn't your offer.") }
  saved
}

// An offer that the user may accept as it was posted.
pub fn offer_to_take(db: State, user: User, id: Str, now: Moment) -> Offer {
  saved = open_offer(db, id, now)
  if is_poster(user, saved) { fail calls.forbidden("You can't trade with yourself.") }
  saved
}

// ## Haggles
// A haggle is between an offer's poster and one taker. Nobody else may learn that it exists.

// Returns none if there's no such haggle, or if the user isn't in it.
pub fn haggle(db: State, user: User, offer_id: Str, taker_id: Str) -> Haggle? {
  claim if result is not none {
    user.id == taker_id or db.offers.row(offer_id)?.poster_id == user.id
  }

  if user.id != taker_id and db.offers.get(offer_id)?.poster_id != user.id { return none }
  stored = try db.haggles.get((offer_id, taker_id))
  copy try stored.read(private_rows.read_as(taker_id))
}

// The takers whose haggles on this offer the user may see. For anyone but its poster that's just
// themselves, whether or not they've begun one.
pub fn takers(db: State, user: User, offer_id: Str) -> List<Text> {
  claim if succeeds and db.offers.row(offer_id)?.poster_id != user.id { result == [user.id] }

  if not is_poster(user, offer(db, offer_id)) { return [user.id] }
  db.haggles.all().under(offer_id).keys().map(key => key.1)
}

// Returns the offer if it's open, and the user may make a move in this haggle.
pub fn offer_to_haggle(db: State, user: User, offer_id: Str, taker_id: Str, now: Moment) -> Offer {
  saved = open_offer(db, offer_id, now)
  is_party = if is_poster(user, saved) {
    taker_id != user.id and haggle(db, user, offer_id, taker_id) is not none
  } else {
    taker_id == user.id
  }

  if not is_party { fail calls.not_found("There's no such counter.") }
  saved
}

// The other person in a haggle that the user is in.
pub fn partner_id(user: User, saved: Offer, taker_id: Str) -> Text {
  if is_poster(user, saved) { taker_id } else { saved.poster_id }
}

pub fn is_own(user: User, move: Move) -> Bool { move.by_id == user.id }

// The ids of the offers that the user has posted or countered, newest first.
pub fn own_offer_ids(db: State, user: User) -> List<Text> {
  posted = db.offers.all_with_key(it => it.poster, user.id).keys()
  countered = db.haggles.all_with_key(it => it.taker, user.id).keys().map(key => key.0)
  (posted + countered).sorted().reversed()
}

// ## Trades
// The whole crew may read every trade. Whether someone has ticked off their half is only for them.

// The trades that the user is in, each with its offer's id, newest first.
pub fn own_trades(db: State, user: User) -> List<(Text, Trade)> {
  db.trades.all_with_key(it => it.person, user.id).to_list().sorted_by(row => -row.1.number)
}

pub fn is_in_trade(user: User, trade: Trade) -> Bool {
  trade.poster_id == user.id or trade.taker_id == user.id
}

pub fn own_trade(db: State, user: User, id: Str) -> Trade {
  if db.trades.get(id) is some(trade) and is_in_trade(user, trade) { return trade }
  fail calls.not_found("That isn't one of your trades.")
}

pub fn has_posted(user: User, trade: Trade) -> Bool { trade.poster_id == user.id }

// The other person in a trade that the user is in.
pub fn traded_with(user: User, trade: Trade) -> Text {
  if has_posted(user, trade) { trade.taker_id } else { trade.poster_id }
}

// The user's ticks for each of `own_trades`.
pub fn own_ticks(db: State, user: User) -> List<List<Tick>> {
  own_trades(db, user).map(row => db.handovers.get((user.id, row.0))?.ticks else [])
}

// The key under which the user ticks off their half of a trade.
pub fn handover_key(user: User, offer_id: Str) -> (Text, Text) { (user.id, offer_id) }

// ## Requests
// A request to change a trade is between its two people. Nobody else may learn that it exists.

// A trade's latest request, whatever became of it. Returns none if there's never been one, or if
// the user isn't in the trade.
pub fn request(db: State, user: User, trade_id: Str) -> Request? {
  claim if result is not none {
    db.trades.row(trade_id) is some(made)
      and (user.id == made.poster_id or user.id == made.taker_id)
  }

  trade = try db.trades.get(trade_id)
  if not is_in_trade(user, trade) { return none }
  stored = try db.requests.get(trade_id)
  copy try stored.read(private_rows.read_as(trade.taker_id))
}

pub fn is_asker(user: User, asked: Request) -> Bool { asked.by_id == user.id }
