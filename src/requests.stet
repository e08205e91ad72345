// Putting a trade right. Either of its people asks to correct it or call it off, and it only
// changes if the other agrees. These take a `trade_id` and not an `id`, which the server's log
// would show.
import calls { Seen }
import server/backend { Tx, User }
import server/private_rows { Private }
import ../share/amounts { Amounts, Change, Note }
import ../share/name { Name }
import ./access
import ./account
import ./dealing
import ./rows
import ./state { State }
import ./trades { Trade }

// Which request someone is answering, and what it's for.
pub data Position { trade_id: Text, number: Int, change: Change }

// It's `:on_hold` if the request is from someone who has left.
pub type Turn = mine | theirs | on_hold | declined

pub data Request { position: Position, is_mine: Bool, note: Text, at: Moment, turn: Turn }

// A trade as one of its two people sees it.
pub data OwnTrade {
  trade: Trade,
  is_poster: Bool,
  partner: Name,
  has_partner_left: Bool,
  request: Request?,
}

fn position(trade_id: Str, saved: rows.Request) -> Position {
  Position { trade_id, number: saved.number, change: saved.change }
}

// The trade's request, if the user may see it and it hasn't been taken back or agreed.
fn current(db: State, user: User, trade_id: Str) -> Request? {
  saved = try access.request(db, user, trade_id)
  is_mine = access.is_asker(user, saved)
  turn: Turn = match saved.fate {
    :standing if is_mine => :theirs
    :standing => if db.leavers.has(saved.by_id) { :on_hold } else { :mine }
    :declined => :declined
    :taken_back | :agreed => return none
  }

  Request { position: position(trade_id, saved), is_mine, note: saved.note, at: saved.at, turn }
}

fn shown(db: State, user: User, trade_id: Str, saved: rows.Trade, request: Request?) -> OwnTrade {
  partner_id = access.traded_with(user, saved)
  OwnTrade {
    trade: trades.shown(db, trade_id, saved),
    is_poster: access.has_posted(user, saved),
    partner: account.name_of(db, partner_id),
    has_partner_left: db.leavers.has(partner_id),
    request,
  }
}

// Returns none to anyone but the trade's two people.
export query on_trade(user: User, db: State, trade_id: Text) -> OwnTrade? {
  claim if succeeds {
    (result is not none) == dealing.is_in_trade(db, user.id, trade_id)
  }

  claim if succeeds and result is some(own) {
    own.trade.id == trade_id
      and own.trade.is_faithful(db)
      and own.is_poster == (db.trades.row(trade_id)?.poster_id == user.id)
  }

  // They're sent the position that an answer needs, and told if it's their turn.
  claim if succeeds and result?.request is some(request) {
    request.position.trade_id == trade_id
      and dealing.seen_request(db, user.id, request.position) is not none
  }

  claim if succeeds and result is some(own) {
    (own.request?.turn is some(:mine))
      == (dealing.latest_request(db, trade_id) is some(asked)
        and asked.fate is :standing
        and asked.by_id != user.id
        and db.leavers.row(asked.by_id) is none)
  }

  saved = db.trades.get(trade_id) else fail calls.not_found("There's no such trade.")
  if not access.is_in_trade(user, saved) { return none }
  shown(db, user, trade_id, saved, current(db, user, trade_id))
}

// The user's trades that have a request standing, or one of theirs that was declined, newest first.
export query mine(user: User, db: State) -> List<OwnTrade> {
  list_trades(db, user, own_requests(db, user))
}

// The request on each of `access.own_trades`.
pub fn own_requests(db: State, user: User) -> List<Request?> {
  access.own_trades(db, user).map(row => current(db, user, row.0))
}

// This is given the user's own requests and reads no others, which is what privacy.stet goes by.
fn list_trades(db: State, user: User, own: [Request?]) -> List<OwnTrade> {
  var listed = List<OwnTrade>()
  for i, (id, saved) in access.own_trades(db, user) {
    if own[i] is some(request) and (request.is_mine or request.turn is not :declined) {
      listed.push(shown(db, user, id, saved, request))
    }
  }

  listed
}

// Makes a request, in place of any that either person had made.
export mutation ask(
  user: User,
  edit db: State,
  edit tx: Tx,
  trade_id: Text,
  change: Change,
  note: Note,
) {
  claim succeeds
    == (dealing.is_in_trade(old db, user.id, trade_id)
      and dealing.may_change(old db, tx.members, trade_id)
      and (old db).trades.row(trade_id) is some(first)
      and dealing.as_it_stands(old db, trade_id, first) is some(latest)
      and change != :correct(latest.amounts))

  // What the asker is held to is what they asked for.
  claim if succeeds {
    dealing.latest_request(db, trade_id) is some(saved)
      and (saved.by_id, saved.change, saved.note) == (user.id, change, note)
      and saved.fate is :standing
  }

  claim dealing.only_requests_differ(old db, db)

  trade = access.own_trade(db, user, trade_id)
  standing = amounts_to_change(db, tx, trade_id, trade)
  if change == :correct(standing) {
    fail calls.invalid("Those are the amounts that stand already.")
  }

  number = (access.request(db, user, trade_id)?.number else 0) + 1
  asked = rows.Request { number, by_id: user.id, change, note, at: tx.now, fate: :standing }
  db.requests.put(trade_id, Private(trade.taker_id, asked))
}

// Returns the amounts that stand, if the trade can be changed just now.
fn amounts_to_change(db: State, tx: Tx, trade_id: Str, trade: rows.Trade) -> Amounts {
  if trades.has_left(tx, trade.poster_id) or trades.has_left(tx, trade.taker_id) {
    fail calls.invalid("They've left the crew, so this trade can't be changed.")
  }

  trades.standing_amounts(db, trade_id, trade)
    else fail calls.invalid("That trade has been called off, which is final.")
}

// Returns the trade and its request, if the user is in it and that's the request that they saw.
fn up_to_date(db: State, user: User, seen: Seen<Position>) -> (rows.Trade, rows.Request) {
  trade_id = seen.value.trade_id
  trade = access.own_trade(db, user, trade_id)
  asked = access.request(db, user, trade_id) else fail calls.not_found("There's no such request.")
  seen.check_unchanged(
    position(trade_id, asked),
    "That request has been replaced since you looked. Read the new one first.",
  )
  if asked.fate is :taken_back { fail calls.invalid("That request has been taken back.") }
  if asked.fate is :agreed { fail calls.invalid("That change has already been agreed.") }
  (trade, asked)
}

// The same, for a request that's waiting for this user.
fn to_answer(db: State, user: User, seen: Seen<Position>) -> (rows.Trade, rows.Request) {
  (trade, asked) = up_to_date(db, user, seen)
  if asked.by_id != access.traded_with(user, trade) {
    fail calls.forbidden("You can't answer your own request.")
  }

  if asked.fate is :declined { fail calls.invalid("You've already declined that request.") }
  (trade, asked)
}

// This also dismisses a request that has been declined.
export mutation take_back(user: User, edit db: State, seen: Seen<Position>) {
  claim succeeds
    == (dealing.seen_request(old db, user.id, seen.value) is some(own)
      and own.by_id == user.id
      and own.fate is :standing | :declined)
  claim if succeeds {
    dealing.latest_request(db, seen.value.trade_id)?.fate is some(:taken_back)
  }

  claim dealing.only_requests_differ(old db, db)

  (trade, asked) = up_to_date(db, user, seen)
  if not access.is_asker(user, asked) { fail calls.forbidden("That isn't your request.") }
  end(edit db, seen.value.trade_id, trade, asked, :taken_back)
}

export mutation decline(user: User, edit db: State, seen: Seen<Position>) {
  claim succeeds == dealing.may_answer(old db, user.id, seen.value)
  claim if succeeds {
    dealing.latest_request(db, seen.value.trade_id)?.fate is some(:declined)
  }

  claim dealing.only_requests_differ(old db, db)

  (trade, asked) = to_answer(db, user, seen)
  end(edit db, seen.value.trade_id, trade, asked, :declined)
}

export mutation agree(user: User, edit db: State, edit tx: Tx, seen: Seen<Position>) {
  spec at = seen.value
  claim succeeds
    == (dealing.may_answer(old db, user.id, at)
      and dealing.may_change(old db, tx.members, at.trade_id))

  // Nobody is held to a change that they weren't shown, and no other trade changes.
  claim if succeeds { db.amendments.row(at.trade_id)?.last()?.change == at.change }
  claim db.amendments.differs_only_at(old db.amendments, at.trade_id)

  trade_id = seen.value.trade_id
  (trade, asked) = to_answer(db, user, seen)
  _ = amounts_to_change(db, tx, trade_id, trade)
  earlier = db.amendments.get(trade_id) else []
  db.amendments.put(trade_id, earlier + [rows.Amendment { change: asked.change, at: tx.now }])
  end(edit db, trade_id, trade, asked, :agreed)
}

fn end(edit db: State, trade_id: Str, trade: rows.Trade, asked: rows.Request, fate: rows.Fate) {
  db.requests.put(trade_id, Private(trade.taker_id, rows.Request { ..asked, fate }))
}
