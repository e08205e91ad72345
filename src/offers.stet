// Posting offers, reading them, editing them and withdrawing them.
import calls { Seen }
import server/backend { Now, Tx, User }
import ../share/amounts { Amounts, Note }
import ../share/good { Good, Pair }
import ../share/name { Name }
import ../share/quote { Quote }
import ../share/term { Term }
import ./access { Status }
import ./account
import ./dealing
import ./goods
import ./haggles { Turn }
import ./market { Market }
import ./rates
import ./roles { Role }
import ./rows
import ./state { State }

pub data Offer {
  key id: Text,
  latest_id: Text,  // its own, unless it's been edited
  poster: Name,
  goods: Pair,
  amounts: Amounts,
  going: Quote?,  // from the offered good to the wanted one
  note: Text,
  posted_at: Moment,
  closes_at: Moment,
  status: Status,
  is_mine: Bool,
  may_edit: Bool,
  may_withdraw: Bool,
  turns: List<Turn>,  // for each of its haggles that this person is in, while it's open
}

// It has the poster, goods, amounts and closing time that were posted, and the going rate.
// Accepting an offer takes only its id, so this is what a taker agrees to.
pub spec fn Offer.is_faithful(self, db: State, user: User, now: Moment) -> Bool {
  db.offers.row(@id) is some(posted)
    and Str(@poster) == (db.names.row(posted.poster_id) else "")
    and @amounts == posted.amounts
    and @closes_at == posted.closes_at
    and dealing.is_saved_as(db, @goods.offered, posted.offered_id)
    and dealing.is_saved_as(db, @goods.wanted, posted.wanted_id)
    and @latest_id == (db.latest_ids.row(dealing.first_id(db, @id)) else @id)
    and @may_edit == (posted.poster_id == user.id and dealing.is_open(db, @id, now))
    and @is_mine == (posted.poster_id == user.id)
    and (@status is :open) == dealing.is_open(db, @id, now)
    and rates.is_going(@going, db, posted.offered_id, posted.wanted_id)
}

pub fn shown(db: State, current: Market, user: User, id: Str, now: Moment) -> Offer {
  proved require rates.is_current(current, db)
  claim if succeeds { result.id == id and result.is_faithful(db, user, now) }

  saved = access.offer(db, id)
  status = access.status(db, id, saved, now)
  pair = goods.pair(db, saved.offered_id, saved.wanted_id)
  Offer {
    id,
    latest_id: access.latest_id(db, id, saved),
    poster: account.name_of(db, saved.poster_id),
    goods: pair,
    amounts: saved.amounts,
    going: rates.quote(db, current, pair.offered, pair.wanted),
    note: saved.note,
    posted_at: saved.posted_at,
    closes_at: saved.closes_at,
    status,
    is_mine: access.is_poster(user, saved),
    may_edit: status is :open and access.is_poster(user, saved),
    may_withdraw: status is :open and access.may_withdraw(user, saved),
    turns: if status is :open { haggles.turns(db, user, id) } else { [] },
  }
}

// The open offers, newest first.
export query board(user: User, db: State, now: Now) -> List<Offer> {
  claim if succeeds {
    every offer in result { offer.is_faithful(db, user, now) }
  }

  claim if succeeds {
    every id: Text {
      dealing.is_open(db, id, now) == result.any(offer => offer.id == id)
    }
  }

  // However many offers have been traded or taken down, no rate is worked out for them.
  claim before shown(_, _, _, id, _) { dealing.is_open(db, id, now) }

  unexpired = db.offers.all_by(it => it.closing).from(now).keys()
  prove every id: Text {
    if dealing.is_open(db, id, now) { unexpired.has(id) }
  }

  ids = unexpired.filter(id => access.is_open(db, id, now)).sorted().reversed()
  prove every id: Text { dealing.is_open(db, id, now) == ids.has(id) }

  current = rates.current_market(db)
  listed = ids.map(id => shown(db, current, user, id, now))
  prove every id in ids { listed.any(offer => offer.id == id) }
  listed
}

export query one(user: User, db: State, now: Now, id: Text) -> Offer {
  claim if succeeds { result.id == id and result.is_faithful(db, user, now) }

  shown(db, rates.current_market(db), user, id, now)
}

// A steward can change a good's unit until it's first offered, so this takes the goods as the
// poster saw them, and not just their ids.
export mutation post(
  user: User,
  edit db: State,
  edit tx: Tx,
  seen: Seen<Pair?>,
  amounts: Amounts,
  note: Note,
  term: Term,
) -> Text {
  claim succeeds
    == (seen.value is some(goods_seen)
      and goods_seen.offered.id != goods_seen.wanted.id
      and dealing.is_listed(old db, goods_seen.offered)
      and dealing.is_listed(old db, goods_seen.wanted))

  // What the poster is held to is what they asked for.
  claim if succeeds {
    db.offers.row(result) is some(saved)
      and saved.poster_id == user.id
      and saved.offered_id == seen.value?.offered.id
      and saved.wanted_id == seen.value?.wanted.id
      and saved.amounts == amounts
      and saved.closes_at == tx.now + term.length
  }

  claim if succeeds { dealing.none_can_come_back(db, tx.now) }

  chosen = seen.value else fail calls.invalid("Choose what you give, and what you want for it.")
  pair = goods.pair(db, chosen.offered.id, chosen.wanted.id)
  if pair.offered.id == pair.wanted.id { fail calls.invalid("Choose two different goods.") }
  if pair.offered.is_retired { fail retired(pair.offered) }
  if pair.wanted.is_retired { fail retired(pair.wanted) }
  seen.check_unchanged(
    pair,
    "The steward has just changed one of those goods. Check it, and post again.",
  )

  end_overdue(edit db, tx.now)
  id = tx.new_id()
  offer = rows.Offer {
    poster_id: user.id,
    offered_id: pair.offered.id,
    wanted_id: pair.wanted.id,
    amounts,
    note,
    posted_at: tx.now,
    closes_at: tx.now + term.length,
  }

  db.offers.insert(id, offer)
  id
}

fn retired(good: Good) -> calls.CallError {
  calls.invalid("The steward has retired {good.name()}, so it can't be in a new offer.")
}

// Edits an offer, and returns its new version's id. The old id keeps the old terms, so nobody who
// is still looking at those can accept or counter the new ones unseen.
export mutation revise(
  user: User,
  edit db: State,
  edit tx: Tx,
  id: Text,
  amounts: Amounts,
  note: Note,
  term: Term,
) -> Text {
  claim succeeds
    == (dealing.is_open(old db, id, tx.now)
      and (old db).offers.row(id) is some(was)
      and was.poster_id == user.id
      and (old db).goods.row(was.offered_id)?.is_retired == false
      and (old db).goods.row(was.wanted_id)?.is_retired == false)
  claim if fails { identical(db, old db) }

  // The new version has the old one's goods and the terms that were asked for.
  claim if succeeds {
    (old db).offers.row(id) is some(was)
      and db.offers.row(result) == rows.Offer {
        ..was,
        amounts,
        note,
        posted_at: tx.now,
        closes_at: tx.now + term.length,
        first_id: was.first_id else id,
      }
  }

  // Nobody can be held to the old terms, or to a counter to them, and each old link leads here.
  claim if succeeds { dealing.is_over_for_good(db, id) }
  claim if succeeds { db.latest_ids.row(dealing.first_id(db, id)) == result }

  // Nothing else changes, except that offers run out.
  claim identical(db, State { ..old db, offers: db.offers, latest_ids: db.latest_ids })
  claim if succeeds {
    every other: Text {
      other == id
        or other == result
        or db.offers.row(other) == dealing.as_of((old db).offers.row(other), tx.now)
    }
  }

  claim if succeeds { dealing.none_can_come_back(db, tx.now) }

  saved = access.offer_to_edit(db, user, id, tx.now)
  pair = goods.pair(db, saved.offered_id, saved.wanted_id)
  if pair.offered.is_retired { fail retired_since(pair.offered) }
  if pair.wanted.is_retired { fail retired_since(pair.wanted) }

  end_overdue(edit db, tx.now)
  (first_id, new_id) = (saved.first_id else id, tx.new_id())
  closes_at = tx.now + term.length
  offer = rows.Offer { ..saved, amounts, note, posted_at: tx.now, closes_at, first_id }
  db.offers.put(id, rows.Offer { ..saved, withdrawn_by: user.id, withdrawn_at: tx.now })
  db.offers.insert(new_id, offer)
  db.latest_ids.put(first_id, new_id)
  new_id
}

fn retired_since(good: Good) -> calls.CallError {
  calls.invalid(
    "The steward has retired {good.name()}, so this offer can't be edited. It stays as it is."
  )
}

export mutation withdraw(user: User, edit db: State, edit tx: Tx, id: Text) {
  claim succeeds
    == (dealing.is_open(old db, id, tx.now)
      and ((old db).offers.row(id)?.poster_id == user.id or user.role >= Role.steward.rank()))
  claim if succeeds { db.offers.row(id)?.withdrawn_by == user.id }

  saved = access.offer_to_withdraw(db, user, id, tx.now)
  db.offers.put(id, rows.Offer { ..saved, withdrawn_by: user.id, withdrawn_at: tx.now })
}

// Marks the offers whose time is up, so that they stay over if the clock is set back. Each change
// that posts, counters or trades calls this, since its author may be counting on their being over.
pub fn end_overdue(edit db: State, now: Moment) {
  claim identical(db, State { ..old db, offers: db.offers })
  claim every id: Text {
    db.offers.row(id) == dealing.as_of((old db).offers.row(id), now)
  }

  ids = db.offers.all_by(it => it.closing).through(now).keys()
  for done, id in ids {
    invariant identical(db, State { ..old db, offers: db.offers })
    invariant every other: Text {
      db.offers.row(other)
        == if ids[..done].has(other) {
          dealing.as_of((old db).offers.row(other), now)
        } else {
          (old db).offers.row(other)
        }
    }

    _ = db.offers.update(id, offer => { offer.is_past_closing = true })
  }
}

// For someone who has left, and can no longer make good on their offers.
pub fn take_down_all(edit db: State, poster_id: Str, steward_id: Str, now: Moment) {
  claim if succeeds { dealing.has_no_open_offer(db, poster_id) }
  claim if succeeds { dealing.keeps_others_offers(old db, db, poster_id) }

  ids = db.offers.all_with_key(it => it.poster, poster_id).keys()
  for done, id in ids {
    invariant dealing.keeps_others_offers(old db, db, poster_id)
    invariant every other: Text {
      if db.offers.row(other) is some(left) and left.poster_id == poster_id {
        ids[done..].has(other)
          or left.withdrawn_by is not none
          or left.is_past_closing
          or db.trades.has(other)
      }
    }

    saved = access.offer(db, id)
    match access.status(db, id, saved, now) {
      :open =>
        db.offers.put(id, rows.Offer { ..saved, withdrawn_by: steward_id, withdrawn_at: now })
      :expired => db.offers.put(id, rows.Offer { ..saved, is_past_closing: true })
      :traded | :called_off | :withdrawn | :taken_down | :edited => {}
    }
  }
}
