// What a person has to hand over for each of their trades. A reminder isn't saved. It follows from
// the trade as it stands, and from their ticks, which are saved as a `rows.Handover`.
import calls { Seen }
import server/backend { User }
import ../share/amounts { Amounts }
import ../share/good { Good, Pair }
import ../share/name { Name }
import ./access
import ./rows { Tick }
import ./state { State }
import ./trades { Trade }

// A trade from one person's side. `errand` and `get` are in words, as in "Give Bo 1 more bar of
// chocolate" and "2 bags of coffee". `owed` is their whole half, whatever they've given.
pub data Reminder { key id: Text, trade: Trade, errand: Text, owed: Int, get: Text, is_done: Bool }

// This many of a person's latest reminders are listed even if they're done.
const always_listed = 6

// This and `count_to_do` are given `access.own_ticks` and read no other ticks, which is what
// privacy.stet goes by.
pub fn list(db: State, user: User, ticks: [List<Tick>]) -> List<Reminder> {
  var listed = List<Reminder>()
  for i, (id, trade) in access.own_trades(db, user) {
    owed = amount_owed(db, user, id, trade)
    if owed == 0 and ticks[i].is_empty() { continue }
    if listed.size < always_listed or amount_given(user, trade, ticks[i]) != owed {
      listed.push(shown(db, user, id, trade, ticks[i]))
    }
  }

  listed
}

pub fn count_to_do(db: State, user: User, ticks: [List<Tick>]) -> Int {
  var count = 0
  for i, (id, trade) in access.own_trades(db, user) {
    if amount_given(user, trade, ticks[i]) != amount_owed(db, user, id, trade) { count += 1 }
  }

  count
}

// It's refused unless they've seen what they now owe, so a late tick can't stand for goods that
// they were never asked for. Saying what's already so changes nothing, as when two tabs untick a
// reminder.
pub fn set_ticked(
  edit db: State,
  user: User,
  id: Str,
  seen: Seen<Int>,
  is_ticked: Bool,
  now: Moment,
) {
  trade = access.own_trade(db, user, id)
  owed = amount_owed(db, user, id, trade)
  seen.check_unchanged(owed, "That trade has just changed. Read its reminder again.")
  key = access.handover_key(user, id)
  var ticks = db.handovers.get(key)?.ticks else []
  if is_ticked == (amount_given(user, trade, ticks) == owed) { return }
  if is_ticked { ticks.push(Tick { given: owed, at: now }) } else { _ = ticks.pop() }
  db.handovers.put(key, rows.Handover { ticks })
}

fn own_half(user: User, trade: rows.Trade, amounts: Amounts) -> Int {
  if access.has_posted(user, trade) { amounts.offered } else { amounts.wanted }
}

fn amount_owed(db: State, user: User, id: Str, trade: rows.Trade) -> Int {
  own_half(user, trade, trades.standing_amounts(db, id, trade) else return 0)
}

fn amount_given(user: User, trade: rows.Trade, ticks: [Tick]) -> Int {
  latest = ticks.last() else return 0
  latest.given else own_half(user, trade, trade.amounts)
}

fn shown(db: State, user: User, id: Str, saved: rows.Trade, ticks: [Tick]) -> Reminder {
  trade = trades.shown(db, id, saved)
  Pair { offered, wanted } = trade.goods
  (partner, good, get) = if access.has_posted(user, saved) {
    (trade.taker, offered, wanted.amount(trade.amounts.wanted))
  } else {
    (trade.poster, wanted, offered.amount(trade.amounts.offered))
  }

  owed = amount_owed(db, user, id, saved)
  is_done = amount_given(user, saved, ticks) == owed

  // One that's done keeps the words that were ticked, which are what unticking brings back.
  given = amount_given(user, saved, if is_done { ticks[..ticks.size - 1] } else { ticks })
  Reminder { id, errand: errand(partner, good, given, owed), owed, get, trade, is_done }
}

fn errand(partner: Name, good: Good, given: Int, owed: Int) -> Text {
  if given > owed { return "Get {good.amount(given - owed)} back from {partner}" }
  if given == 0 { return "Give {partner} {good.amount(owed)}" }
  "Give {partner} {owed - given} more {good.unit_for(owed - given)} of {good.name()}"
}
