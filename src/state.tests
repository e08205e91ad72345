// These tests break each rule in src/rules/ on purpose. The mutations never do, so nothing else
// would notice if a rule were weakened or removed.
import ../share/amounts { Amount, Amounts, Change, Step }
import ../share/good { Details }
import ./rows { Fate, Move, Tick }

// ## The sample

fn good(name: Str, unit: Str = "bar") -> Good {
  Good { details: Details { name, unit, units: "bars", picture: :parcel } }
}

fn for_one(offered: Amount) -> Amounts { Amounts { offered, wanted: 1 } }

fn offer_by(poster_id: Str) -> Offer {
  Offer {
    poster_id,
    offered_id: "chocolate",
    wanted_id: "coffee",
    amounts: for_one(3),
    note: "",
    posted_at: Moment.epoch(),
    closes_at: Moment.epoch() + 24h,
  }
}

fn move(by_id: Str, step: Step) -> Move { Move { by_id, step, note: "", at: Moment.epoch() } }

fn haggle(taker_id: Str, by_id: Str, step: Step) -> Private<Haggle> {
  Private(taker_id, Haggle { latest: move(by_id, step) })
}

fn trade_with(taker_id: Str, bars: Amount) -> Trade {
  Trade {
    number: 2,
    poster_id: "ann",
    taker_id,
    offered_id: "chocolate",
    wanted_id: "coffee",
    amounts: for_one(bars),
    at: Moment.epoch(),
  }
}

// Ann's request that her trade with Bo be for two bars.
const for_two = Request {
  number: 1,
  by_id: "ann",
  change: :correct(for_one(2)),
  note: "",
  at: Moment.epoch(),
  fate: :standing,
}

// Ann has an open offer of three bars for a bag. Bo has asked her for five, she has proposed four
// to Cy, and Di has walked away. Another of her offers closes later, and three are over. The one
// that has run out did so by a clock that has since been set back, and she has asked
// to correct the one that was traded.
fn sample_state() -> State {
  var db = State {}
  db.names.insert("bo", "Bo Lund")
  for name in ["chocolate", "coffee", "tea"] { db.goods.insert(name, good(name)) }
  db.goods.insert("beer", Good { ..good("beer"), is_retired: true })
  db.offers.insert("open", offer_by("ann"))
  db.haggles.insert(("open", "bo"), haggle("bo", "bo", :propose(for_one(5))))
  db.haggles.insert(("open", "cy"), haggle("cy", "ann", :propose(for_one(4))))
  db.haggles.insert(("open", "di"), haggle("di", "di", :walk_away))
  db.offers.insert("later", Offer { ..offer_by("ann"), closes_at: Moment.epoch() + 72h })
  db.offers.insert("withdrawn", Offer { ..offer_by("ann"), withdrawn_by: "ann" })
  db.offers.insert("expired", Offer { ..offer_by("ann"), is_past_closing: true })
  db.offers.insert("traded", offer_by("ann"))
  db.trades.insert("traded", Trade { ..trade_with("bo", 3), number: 1 })
  db.requests.insert("traded", Private("bo", for_two))
  db
}

// ## Running the rules

// Whether the rules let this transaction make this edit.
fn passes(take tx: saved_state.Tx, before: State, make_edit: fn(edit State)) -> Bool {
  var after = copy before
  make_edit(edit after)
  saved_state.run_rules(before, after, edit tx)
  tx.broken_rule is none
}

// Sam is the only steward.
fn tx_by(user_id: Str, now: Moment = Moment.epoch()) -> saved_state.Tx {
  role = if user_id == "sam" { Role.steward } else { Role.crew }
  saved_state.fake_tx(user_id, now, role.rank())
}

// Whether `user_id` may make this edit to the sample.
fn is_allowed(user_id: Str, make_edit: fn(edit State)) -> Bool {
  is_allowed_at(Moment.epoch(), user_id, make_edit)
}

fn is_allowed_at(now: Moment, user_id: Str, make_edit: fn(edit State)) -> Bool {
  passes(tx_by(user_id, now), sample_state(), make_edit)
}

// For the rules that read Stet's accounts. Returns the new one's id.
fn add_account(edit tx: saved_state.Tx, name: Str, is_disabled: Bool = false) -> Text {
  id = members.add_account(edit tx, "{name}@example.com", members.no_password(), database).id
  if is_disabled {
    members.disable(edit tx, id, members.allowed_by_app(), database)
  }

  id
}

type Leaver = poster | taker | bystander

// Returns a transaction by the taker, the sample once this person has left, and the ids of the
// poster and the taker.
fn once_left(leaver: Leaver) -> (saved_state.Tx, State, (Text, Text)) {
  var tx = tx_by(""), before = sample_state(), ids = List<Text>()
  for it in Leaver.all {
    ids.push(add_account(edit tx, it.name, is_disabled: it == leaver))
  }

  before.leavers.put(ids[Int(leaver)], ())
  saved_state.act_as(edit tx, ids[1])
  (tx, before, (ids[0], ids[1]))
}

// ## Names

test "only a steward can set someone else's name" {
  expect is_allowed(each("ann", "sam"), db => db.names.put("ann", "Ann"))
  expect not is_allowed("bo", db => db.names.put("ann", "Ann"))
}

test "nobody is given a name that someone else has" {
  expect is_allowed("bo", db => db.names.put("bo", "BO LUND"))
  expect not is_allowed(each("ann", "sam"), db => db.names.put("ann", each(" bo lund", "Bo  Lund")))
}

test "no good is given a name that another has" {
  expect is_allowed("sam", db => db.goods.put("tea", good("Tea")))
  expect not is_allowed("sam", db => db.goods.put(each("new", "beer"), good("tea\u{200b}")))
}

test "two goods of one name from an earlier release can still be retired" {
  var before = sample_state()
  before.goods.insert("twin", good("tea\u{200b}"))
  retired = Good { ..good("tea\u{200b}"), is_retired: true }
  expect passes(tx_by("sam"), before, db => db.goods.put("twin", retired))
}

test "no name or unit is given a control character, a line break or a direction mark" {
  word = each("Jo Ann", "Jo\tAnn", "Jo\u{2028}Ann", "Jo\u{2029}Ann", "Jo 2\u{200f}", "\u{202e}oJ")
  expect is_allowed("bo", db => db.names.put("bo", word)) == (word == "Jo Ann")
  usual = good("jam").details
  details = each(
    Details { ..usual, name: word },
    Details { ..usual, unit: word },
    Details { ..usual, units: word },
  )
  expect is_allowed("sam", db => db.goods.put(each("new", "tea"), Good { details }))
    == (word == "Jo Ann")
}

// ## Accounts

test "the leavers are those whose accounts are disabled" {
  (is_disabled, is_listed) = (each(true, false), each(true, false))
  var tx = tx_by("")
  id = add_account(edit tx, "bo", is_disabled: is_disabled)
  expect passes(tx, sample_state(), db => if is_listed { db.leavers.put(id, ()) })
    == (is_disabled == is_listed)
}

test "nobody holds a link that outranks them" {
  (holder, invitee) = (each(Role.crew, :steward, :admin), each(Role.crew, :steward, :admin))
  var tx = tx_by("")
  (holder_id, invitee_id) = (add_account(edit tx, "sam"), add_account(edit tx, "hal"))
  members.set_role(edit tx, holder_id, holder.rank(), members.allowed_by_app(), database)
  members.set_role(edit tx, invitee_id, invitee.rank(), members.allowed_by_app(), database)
  expect passes(tx, sample_state(), db => db.link_holders.put(invitee_id, holder_id))
    == (Int(invitee) <= Int(holder))
}

// ## Goods

test "only a steward changes a good, and none is removed" {
  expect is_allowed("sam", db => db.goods.put("honey", good("honey")))
  expect not is_allowed("ann", db => db.goods.put(each("honey", "tea"), good("honey")))
  expect not is_allowed("sam", db => db.goods.remove("tea"))
}

test "a good that's been offered keeps its name and unit" {
  id = each("chocolate", "coffee")
  expect is_allowed("sam", db => db.goods.put("tea", good("green tea", "box")))
  expect is_allowed("sam", db => db.goods.put(id, Good { ..good(id), is_retired: true }))
  expect not is_allowed("sam", db => db.goods.put(id, good("cabbage")))
  expect not is_allowed("sam", db => db.goods.put(id, good(id, "crumb")))
}

// ## Offers

test "an offer is posted in its poster's own name, for goods that are on the list" {
  expect is_allowed("bo", db => db.offers.put("new", offer_by("bo")))
  expect not is_allowed(each("bo", "sam"), db => db.offers.put("new", offer_by("ann")))
  for id in ["beer", "gold"] {
    expect not is_allowed("bo", db => db.offers.put("new", Offer {
      ..offer_by("bo"),
      wanted_id: id,
    }))

    expect not is_allowed("bo", db => db.offers.put("new", Offer {
      ..offer_by("bo"),
      offered_id: id,
    }))
  }
}

test "an offer can only be withdrawn, by its poster or a steward" {
  id = each("ann", "sam", "bo")
  withdrawn = Offer { ..offer_by("ann"), withdrawn_by: id, withdrawn_at: Moment.epoch() }
  expect is_allowed(id, db => db.offers.put("open", withdrawn)) == (id != "bo")
  expect not is_allowed("ann", db => db.offers.put("open", Offer {
    ..withdrawn,
    amounts: for_one(1),
  }))

  for withdrawn_at in [none, some(Moment.epoch() + 1ms)] {
    expect not is_allowed(id, db => db.offers.put("open", Offer { ..withdrawn, withdrawn_at }))
  }

  expect not is_allowed("ann", db => db.offers.put("withdrawn", offer_by("ann")))
  expect not is_allowed("ann", db => db.offers.remove("open"))
}

test "an offer is posted for one of the four terms" {
  posted = offer_by("bo")
  terms = List.filled_by(700, i => i).filter(hours => {
    is_allowed("bo", db => db.offers.put("new", Offer {
      ..posted,
      closes_at: Moment.epoch() + 1h * hours,
    }))
  })

  expect terms == [24, 72, 168, 672]
  for odd in [
    Offer { ..posted, posted_at: Moment.epoch() + 1h },
    Offer { ..posted, withdrawn_by: "sam" },
    Offer { ..posted, is_past_closing: true },
  ] {
    expect not is_allowed("bo", db => db.offers.put("new", odd))
  }
}

fn withdraw(edit db: State, id: Str, by_id: Str, at: Moment = Moment.epoch()) {
  db.offers.put(id, Offer {
    ..(db.offers.get(id) else never),
    withdrawn_by: by_id,
    withdrawn_at: at,
  })
}

test "only an open offer can be withdrawn" {
  id = each("open", "traded", "withdrawn", "expired")
  expect is_allowed("sam", db => withdraw(edit db, id, "sam")) == (id == "open")
}

test "an offer isn't both traded and withdrawn by one change" {
  expect may_trade("ann", trade_with("bo", 5))
  expect not is_allowed("ann", db => {
    db.trades.put("open", trade_with("bo", 5))
    withdraw(edit db, "open", "ann")
  })
}

fn run_out(edit db: State, id: Str) {
  db.offers.put(id, Offer { ..(db.offers.get(id) else never), is_past_closing: true })
}

// When each of the sample's offers closes.
const closing = Moment.epoch() + 24h

test "an offer runs out only once its closing time has come, and never comes back" {
  now = each(closing - 1ms, closing)
  expect is_allowed_at(now, "bo", db => run_out(edit db, "open")) == (now == closing)
  expect not is_allowed_at(now, each("ann", "sam"), db => db.offers.put("expired", offer_by("ann")))
  expect not is_allowed_at(closing, "ann", db => db.offers.put("open", Offer {
    ..offer_by("ann"),
    amounts: for_one(1),
    is_past_closing: true,
  }))
}

type Deal = post | counter | trade

// Ed posts an offer, or counters or accepts this one.
fn deal(edit db: State, kind: Deal, id: Str, now: Moment) {
  match kind {
    :post => db.offers.put("new", Offer { ..offer_by("ed"), posted_at: now, closes_at: now + 24h })
    :counter => {
      latest = Move { ..move("ed", :propose(for_one(9))), at: now }
      db.haggles.put((id, "ed"), Private("ed", Haggle { latest }))
    }
    :trade => db.trades.put(id, Trade { ..trade_with("ed", 3), at: now })
  }
}

test "a post, counter or trade ends each overdue offer" {
  (kind, is_ended) = (each(Deal.post, :counter, :trade), each(true, false))
  expect is_allowed_at(closing, "ed", db => {
    deal(edit db, kind, "later", closing)
    run_out(edit db, "traded")
    if is_ended { run_out(edit db, "open") }
  }) == is_ended
}

test "once its closing time has come, an offer can't be countered, traded or withdrawn" {
  expect not is_allowed_at(closing, "ann", db => withdraw(edit db, "open", "ann", at: closing))
  expect not is_allowed_at(closing, "ed", db => {
    deal(edit db, each(Deal.counter, :trade), "open", closing)
    for id in ["open", "traded"] { run_out(edit db, id) }
  })
}

// ## Edits

// Withdraws an offer, and saves `next` as its second version.
fn revise(edit db: State, id: Str, next: Offer) {
  withdraw(edit db, id, next.poster_id)
  db.offers.put("new", next)
  db.latest_ids.put(id, "new")
}

fn version_of(first_id: Str, poster_id: Str = "ann") -> Offer {
  Offer { ..offer_by(poster_id), amounts: for_one(4), first_id }
}

test "only its poster edits an offer, while it's open" {
  (by_id, id) = (each("ann", "bo", "sam"), each("open", "traded", "withdrawn", "expired"))
  expect is_allowed(by_id, db => revise(edit db, id, version_of(id, by_id)))
    == ((by_id, id) == ("ann", "open"))
}

test "an edit ends the offer, and posts one new version of it, for the same goods" {
  fair = version_of("open")
  for forged in [
    Offer { ..fair, offered_id: "tea" },
    Offer { ..fair, wanted_id: "tea" },
    Offer { ..fair, first_id: none },
    Offer { ..fair, closes_at: Moment.epoch() + 1000h },
  ] {
    expect not is_allowed("ann", db => revise(edit db, "open", forged))
  }

  expect not is_allowed("ann", db => db.offers.put("new", fair))
  expect not is_allowed("ann", db => {
    db.offers.put("new", fair)
    db.latest_ids.put("open", "new")
  })

  expect not is_allowed("ann", db => {
    revise(edit db, "open", fair)
    db.offers.put("twin", fair)
  })

  expect not is_allowed("ann", db => {
    withdraw(edit db, "open", "ann")
    db.latest_ids.put("open", "later")
  })
}

test "a later edit ends the latest version, and no edit is forgotten" {
  var before = sample_state()
  revise(edit before, "open", version_of("open"))
  (ended, is_forgotten) = (each("new", "later"), each(false, true))
  expect passes(tx_by("ann"), before, db => {
    withdraw(edit db, ended, "ann")
    if is_forgotten {
      db.latest_ids.remove("open")
    } else {
      db.offers.put("newer", version_of("open"))
      db.latest_ids.put("open", "newer")
    }
  }) == (ended == "new" and not is_forgotten)
}

test "saved rows in which an earlier version could still be open are noticed" {
  var db = sample_state()
  revise(edit db, "open", version_of("open"))
  expect rules.has_tidy_versions(db)
  match each(0, 1, 2) {
    0 => db.offers.put("open", offer_by("ann"))
    1 => db.offers.put("twin", version_of("open"))
    else => db.latest_ids.put("none", "new")
  }

  expect not rules.has_tidy_versions(db)
}

// ## Haggles

// Bo's haggle in the sample, once `by_id` has made another move in it.
fn answered(by_id: Str) -> Haggle {
  Haggle { latest: move(by_id, :propose(for_one(9))), earlier: [move("bo", :propose(for_one(5)))] }
}

fn may_save(user_id: Str, taker_id: Str, saved: Haggle, offer_id: Str = "open") -> Bool {
  is_allowed(user_id, db => db.haggles.put((offer_id, taker_id), Private(taker_id, saved)))
}

test "nobody counters in someone else's name" {
  for id in ["ann", "bo"] { expect may_save(id, "bo", answered(id)) }
  expect not may_save("bo", "bo", answered("ann"))
  expect not may_save("sam", "bo", answered("sam"))
  expect not may_save("ann", "ann", Haggle { latest: move("ann", :propose(for_one(9))) })
  expect not is_allowed("bo", db => db.haggles.put(("open", "bo"), Private("cy", answered("bo"))))
}

test "a haggle ends with its offer" {
  id = each("open", "traded", "withdrawn", "expired", "none")
  first = Haggle { latest: move("ed", :propose(for_one(9))) }
  expect may_save("ed", "ed", first, offer_id: id) == (id == "open")
}

test "a haggle begins with one counter by its taker" {
  step = Step.propose(for_one(9))
  expect may_save("ed", "ed", Haggle { latest: move("ed", step) })
  expect not may_save("ann", "ed", Haggle { latest: move("ann", step) })
  expect not may_save("ed", "ed", Haggle { latest: move("ed", :walk_away) })
  expect not may_save("ed", "ed", Haggle { latest: move("ed", step), earlier: [move("ann", step)] })
}

test "no move is rewritten, dropped, slipped in or given another time" {
  fair = answered("ann")
  expect may_save("ann", "bo", fair)
  for forged in [
    Haggle { ..fair, earlier: [move("bo", :propose(for_one(1)))] },
    Haggle { ..fair, earlier: [] },
    Haggle { ..fair, earlier: fair.earlier + [move("bo", :walk_away)] },
    Haggle { ..fair, latest: Move { ..fair.latest, at: Moment.epoch() + 1h } },
  ] {
    expect not may_save("ann", "bo", forged)
  }

  expect not is_allowed(each("ann", "bo", "sam"), db => db.haggles.remove(("open", "bo")))
}

test "a haggle has no more counters after 100 moves" {
  (asking, leaving) = (move("bo", :propose(for_one(9))), move("bo", :walk_away))
  (count, last, next) = (each(99, 100, 101), each(asking, leaving), each(asking, leaving))
  was = Haggle { latest: last, earlier: List.filled(count - 1, asking) }
  var before = sample_state()
  before.haggles.put(("open", "bo"), Private("bo", was))
  longer = Haggle { latest: next, earlier: was.earlier + [last] }
  expect passes(tx_by("bo"), before, db => db.haggles.put(("open", "bo"), Private("bo", longer)))
    == (count == 99 or (last, next) == (asking, leaving))
}

// ## Trades

fn may_trade(user_id: Str, trade: Trade, offer_id: Str = "open") -> Bool {
  is_allowed(user_id, db => db.trades.put(offer_id, trade))
}

test "each offer trades once, and its first terms are kept" {
  expect not may_trade("cy", trade_with("cy", 3), offer_id: "traded")
  expect not is_allowed(each("ann", "bo", "sam"), db => db.trades.remove("traded"))
}

test "only an open offer can be traded, and only for its own goods" {
  expect not may_trade("bo", trade_with("bo", 3), offer_id: each("withdrawn", "expired", "none"))
  expect not may_trade("bo", Trade { ..trade_with("bo", 3), wanted_id: "tea" })
  expect not may_trade("bo", Trade { ..trade_with("bo", 3), offered_id: "tea" })
  expect not may_trade("bo", Trade { ..trade_with("bo", 3), poster_id: "cy" })
  expect not may_trade("bo", Trade { ..trade_with("bo", 3), at: Moment.epoch() - 1h })
}

// This tries every author, taker and amount.
test "both people agree to a trade's amounts" {
  var allowed = List<Text>()
  for author in ["ann", "bo", "cy", "di", "sam"] {
    for taker in ["bo", "cy", "di"] {
      for bars in 1..=6 {
        if may_trade(author, trade_with(taker, bars)) {
          allowed.push("{author}: {bars} to {taker}")
        }
      }
    }
  }

  expect allowed == ["ann: 5 to bo", "bo: 3 to bo", "cy: 3 to cy", "cy: 4 to cy", "di: 3 to di"]
}

test "nobody trades with someone who has left" {
  leaver = each(Leaver.poster, :taker, :bystander)
  var (tx, before, (poster_id, taker_id)) = once_left(leaver)
  before.offers.put("open", offer_by(poster_id))
  trade = Trade { ..trade_with(taker_id, 3), poster_id }
  expect passes(tx, before, db => db.trades.put("open", trade)) == (leaver is :bystander)
}

test "trades are numbered in the order that they're agreed" {
  number = each(0, 2, 3)
  expect may_trade("bo", Trade { ..trade_with("bo", 3), number }) == (number == 2)
}

// ## Requests

fn may_request(user_id: Str, saved: Request, trade_id: Str = "traded") -> Bool {
  is_allowed(user_id, db => db.requests.put(trade_id, Private("bo", saved)))
}

test "only a trade's people make its next request, each in their own name" {
  id = each("ann", "bo", "cy", "sam")
  next = Request { ..for_two, number: 2, by_id: id, change: Change.call_off }
  expect may_request(id, next) == (id == "ann" or id == "bo")
  expect not may_request(id, Request { ..next, number: 1 }, trade_id: "open")
  expect not is_allowed(id, db => db.requests.put("traded", Private("cy", next)))
  for forged in [
    Request { ..next, by_id: if id == "ann" { "bo" } else { "ann" } },
    Request { ..next, number: 1 },
    Request { ..next, at: Moment.epoch() + 1h },
    Request { ..next, fate: :declined },
  ] {
    expect not may_request(id, forged)
  }
}

test "only its asker takes a request back, and only the other person declines it" {
  id = each("ann", "bo", "cy", "sam")
  expect may_request(id, Request { ..for_two, fate: :taken_back }) == (id == "ann")
  expect may_request(id, Request { ..for_two, fate: :declined }) == (id == "bo")
  expect not may_request(id, Request { ..for_two, fate: :agreed })
  expect not may_request(id, Request { ..for_two, fate: :declined, note: "Forged" })
  expect not is_allowed(id, db => db.requests.remove("traded"))
}

test "a request that has ended never stands again" {
  var before = sample_state()
  fate = each(Fate.declined, :taken_back, :agreed)
  before.requests.put("traded", Private("bo", Request { ..for_two, fate }))
  standing = Private("bo", for_two)
  expect not passes(tx_by(each("ann", "bo")), before, db => db.requests.put("traded", standing))
}

fn amendment(change: Change) -> Amendment { Amendment { change, at: Moment.epoch() } }

// Whether `user_id` may save this list, and end Ann's request in this way, if it had this fate.
fn may_amend(
  user_id: Str,
  saved: List<Amendment>?,
  earlier: List<Amendment> = [],
  fates: (Fate, Fate) = (:standing, :agreed),
) -> Bool {
  var before = sample_state()
  if not earlier.is_empty() { before.amendments.put("traded", earlier) }
  before.requests.put("traded", Private("bo", Request { ..for_two, fate: fates.0 }))
  passes(tx_by(user_id), before, db => {
    if saved is some(list) {
      db.amendments.put("traded", list)
    } else {
      db.amendments.remove("traded")
    }

    if fates.0 != fates.1 {
      db.requests.put("traded", Private("bo", Request { ..for_two, fate: fates.1 }))
    }
  })
}

// This tries every author, change and fate.
test "a trade changes only as one of its people asked and the other agrees" {
  var allowed = List<(Text, Change, Fate, Fate)>()
  for author in ["ann", "bo", "cy", "sam"] {
    for change in [Change.call_off, :correct(for_one(2)), :correct(for_one(4))] {
      for was in Fate.all {
        for fate in Fate.all {
          if may_amend(author, [amendment(change)], fates: (was, fate)) {
            allowed.push((author, change, was, fate))
          }
        }
      }
    }
  }

  expect allowed == [("bo", for_two.change, :standing, :agreed)]
}

test "no agreed change is rewritten, dropped, slipped in or misdated, or follows a call-off" {
  (first, added) = (amendment(:correct(for_one(9))), amendment(for_two.change))
  expect may_amend("bo", [first, added], earlier: [first])
  expect not may_amend("bo", none, earlier: [first])
  expect not may_amend("bo", [added], earlier: [first])
  expect not may_amend("bo", [added, added], earlier: [first])
  expect not may_amend("bo", [first, added])
  expect not may_amend("bo", [Amendment { ..added, at: Moment.epoch() + 1h }])
  expect not may_amend("bo", [amendment(:call_off), added], earlier: [amendment(:call_off)])
}

test "nobody asks or agrees to change a trade with someone who has left" {
  (leaver, is_agreeing) = (each(Leaver.poster, :taker, :bystander), each(true, false))
  var (tx, before, (poster_id, taker_id)) = once_left(leaver)
  asked = Request { ..for_two, by_id: poster_id }
  before.trades.put("traded", Trade { ..trade_with(taker_id, 3), poster_id })
  before.requests.put("traded", Private(taker_id, asked))
  expect passes(tx, before, db => {
    if is_agreeing {
      db.requests.put("traded", Private(taker_id, Request { ..asked, fate: :agreed }))
      db.amendments.put("traded", [amendment(asked.change)])
    } else {
      db.requests.put("traded", Private(taker_id, Request { ..asked, number: 2, by_id: taker_id }))
    }
  }) == (leaver is :bystander)
}

// ## Ticks

test "nobody ticks off someone else's handover" {
  id = each("ann", "bo", "sam")
  ticked = Handover { ticks: [Tick { given: 3, at: Moment.epoch() }] }
  expect is_allowed(id, db => db.handovers.put(("ann", "traded"), ticked)) == (id == "ann")

  for offer_id in ["traded", "open"] {
    expect is_allowed(id, db => db.handovers.put((id, offer_id), ticked))
      == (offer_id == "traded" and id != "sam")
  }
}
