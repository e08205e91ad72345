// Countering an offer. The two people take turns to propose amounts, until one accepts the other's
// or walks away.
import calls { Seen }
import server/backend { Now, Tx, User }
import server/private_rows { Private }
import ../share/amounts { Amounts, Note, Step }
import ../share/name { Name }
import ./access
import ./account
import ./dealing
import ./offers
import ./rows
import ./state { State }
import ./trades

// Where a haggle stood when someone decided on their move. `standing` is what the latest move
// proposed, if anything. `move_count` tells that from the same amounts proposed at another time.
pub data Position { offer_id: Text, taker_id: Text, move_count: Int, standing: Amounts? }

pub data Move { is_mine: Bool, step: Step, note: Text, at: Moment }

// It's `:idle` if no amounts are on the table, `:on_hold` if they're from someone who has left, and
// `:over` once the offer is.
pub type Turn = idle | mine | theirs | on_hold | over

// `has_partner_left` is only set while the offer is open.
pub data Haggle {
  position: Position,
  partner: Name,
  has_partner_left: Bool,
  moves: List<Move>,
  turn: Turn,
}

fn all_moves(saved: rows.Haggle?) -> List<rows.Move> {
  haggle = saved else return []
  haggle.earlier + [haggle.latest]
}

fn standing(saved: rows.Haggle?) -> Amounts? {
  if saved?.latest.step is some(:propose(amounts)) { amounts } else { none }
}

fn position(offer_id: Str, taker_id: Str, saved: rows.Haggle?) -> Position {
  Position { offer_id, taker_id, move_count: all_moves(saved).size, standing: standing(saved) }
}

fn turn(db: State, user: User, saved: rows.Haggle?) -> Turn {
  latest = saved?.latest else return :idle
  if latest.step is :walk_away { return :idle }
  if access.is_own(user, latest) { return :theirs }
  if db.leavers.has(latest.by_id) { :on_hold } else { :mine }
}

pub fn shown(db: State, user: User, offer_id: Str, taker_id: Str, now: Moment) -> Haggle {
  // Its two people are sent the position that their next move needs, and told if it's their turn.
  claim if succeeds and (user.id == taker_id or db.offers.row(offer_id)?.poster_id == user.id) {
    (result.position.offer_id, result.position.taker_id) == (offer_id, taker_id)
      and dealing.is_current(db, result.position)
      and (result.turn is :mine) == dealing.awaits_answer(db, user.id, result.position, now)
  }

  offer = access.offer(db, offer_id)
  saved = access.haggle(db, user, offer_id, taker_id)
  partner_id = access.partner_id(user, offer, taker_id)
  is_open = access.status(db, offer_id, offer, now) is :open
  Haggle {
    position: position(offer_id, taker_id, saved),
    partner: account.name_of(db, partner_id),
    has_partner_left: is_open and db.leavers.has(partner_id),
    moves: all_moves(saved).map(move => {
      Move { is_mine: access.is_own(user, move), step: move.step, note: move.note, at: move.at }
    }),
    turn: if is_open { turn(db, user, saved) } else { :over },
  }
}

// An offer's poster gets all of its haggles. Anyone else gets their own, which may have no moves
// yet.
export query on_offer(user: User, db: State, now: Now, id: Text) -> List<Haggle> {
  access.takers(db, user, id).map(taker_id => shown(db, user, id, taker_id, now))
}

// Whose turn it is in each haggle on an offer that the user is in.
pub fn turns(db: State, user: User, offer_id: Str) -> List<Turn> {
  access.takers(db, user, offer_id)
    .map(taker_id => turn(db, user, access.haggle(db, user, offer_id, taker_id)))
}

// How a poster walked away: from the taker's counter, or from one of their own.
pub type Parting = declined | taken_back

// Returns none unless that's the latest move in the user's own haggle, as a taker.
pub fn posters_parting(db: State, user: User, offer_id: Str) -> Parting? {
  [.., counter, latest] = all_moves(access.haggle(db, user, offer_id, user.id)) else return none
  if latest.step is not :walk_away or access.is_own(user, latest) { return none }
  if access.is_own(user, counter) { :declined } else { :taken_back }
}

// Returns the offer and the haggle, if the user may move and has seen the latest move.
fn up_to_date(
  db: State,
  user: User,
  seen: Seen<Position>,
  now: Moment,
) -> (rows.Offer, rows.Haggle?) {
  Position { offer_id, taker_id, .. } = seen.value
  offer = access.offer_to_haggle(db, user, offer_id, taker_id, now)
  saved = access.haggle(db, user, offer_id, taker_id)
  seen.check_unchanged(
    position(offer_id, taker_id, saved),
    "There's been a new move since you looked. Read it first.",
  )
  (offer, saved)
}

fn add_move(edit db: State, at: Position, saved: rows.Haggle?, latest: rows.Move) {
  haggle = rows.Haggle { latest, earlier: all_moves(saved) }
  db.haggles.put((at.offer_id, at.taker_id), Private(at.taker_id, haggle))
}

// Each move saves the whole haggle again, so its length needs a limit.
const most_moves = 100

// Puts new amounts on the table, in place of any that either person had proposed.
export mutation counter(
  user: User,
  edit db: State,
  edit tx: Tx,
  seen: Seen<Position>,
  amounts: Amounts,
  note: Note,
) {
  spec at = seen.value
  spec is_agreed_already = (user.id == at.taker_id
      and (old db).offers.row(at.offer_id)?.amounts == amounts)
    or (at.standing == amounts and dealing.latest_move(old db, at)?.by_id != user.id)
  claim succeeds
    == (dealing.may_move(old db, user.id, at, tx.now)
      and not is_agreed_already
      and at.move_count < 100)
  claim if succeeds {
    dealing.latest_move(db, at)
      == rows.Move { by_id: user.id, step: :propose(amounts), note, at: tx.now }
  }

  claim if succeeds { dealing.none_can_come_back(db, tx.now) }

  (offer, saved) = up_to_date(db, user, seen, tx.now)
  is_as_posted = amounts == offer.amounts and not access.is_poster(user, offer)
  if is_as_posted or (saved?.latest.by_id != user.id and standing(saved) == amounts) {
    fail calls.invalid("They've already agreed to those amounts, so you can just accept.")
  }

  if all_moves(saved).size >= most_moves {
    fail calls.invalid("This haggle has gone on too long for another counter.")
  }

  offers.end_overdue(edit db, tx.now)
  add_move(edit db, seen.value, saved, rows.Move {
    by_id: user.id,
    step: :propose(amounts),
    note,
    at: tx.now,
  })
}

// Takes the amounts off the table, whoever proposed them.
export mutation walk_away(user: User, edit db: State, edit tx: Tx, seen: Seen<Position>) {
  spec at = seen.value
  claim succeeds == (dealing.may_move(old db, user.id, at, tx.now) and at.standing is not none)
  claim if succeeds { dealing.latest_move(db, at)?.step is some(:walk_away) }

  (_, saved) = up_to_date(db, user, seen, tx.now)
  if standing(saved) is none { fail calls.invalid(nothing_proposed) }
  add_move(edit db, seen.value, saved, rows.Move {
    by_id: user.id,
    step: :walk_away,
    note: "",
    at: tx.now,
  })
}

export mutation accept(user: User, edit db: State, edit tx: Tx, seen: Seen<Position>) {
  spec at = seen.value
  claim succeeds
    == (dealing.may_move(old db, user.id, at, tx.now)
      and (old db).offers.row(at.offer_id) is some(posted)
      and dealing.latest_move(old db, at) is some(latest)
      and latest.step is :propose(_)
      and latest.by_id == (if user.id == at.taker_id { posted.poster_id } else { at.taker_id })
      and dealing.is_here(tx.members, posted.poster_id)
      and dealing.is_here(tx.members, at.taker_id))

  // Nobody is held to amounts that they weren't shown.
  claim if succeeds { dealing.is_traded(db, at.offer_id, at.taker_id, at.standing) }
  claim if succeeds { dealing.none_can_come_back(db, tx.now) }

  Position { offer_id, taker_id, .. } = seen.value
  (offer, saved) = up_to_date(db, user, seen, tx.now)
  amounts = standing(saved) else fail calls.invalid(nothing_proposed)
  partner_id = access.partner_id(user, offer, taker_id)
  if saved?.latest.by_id != partner_id {
    fail calls.forbidden("You can't accept your own counter.")
  }

  trades.record(edit db, tx, offer_id, offer, taker_id, amounts)
}

const nothing_proposed = "There are no amounts on the table."
