// Posting an offer, and its ending by being withdrawn, being edited or running out.
part of rules

pub fn check_offers(before: State, after: State, author: Author, edit tx: Tx) {
  var kept = tx.keeps_rule(
    "an offer is its poster's own, and can only be withdrawn or run out",
    only_posts_or_ends_offers(before, after, author),
  )
  proved require kept

  kept = tx.keeps_rule(
    "an offer is posted for one of the four terms",
    posts_for_fair_terms(before, after, author),
  )
  proved require kept

  kept = tx.keeps_rule(
    "only an open offer can be withdrawn",
    withdraws_only_open_offers(before, after, author),
  )
  proved require kept

  kept = tx.keeps_rule(
    "a post, counter or trade ends each overdue offer",
    makes_no_deal(before, after) or not has_overdue_offer(after, author.now),
  )
  proved require kept
}

// Returns whether both rules held, for `State.rules` to prove.
pub fn check_edits(before: State, after: State, author: Author, edit tx: Tx) -> Bool {
  edits_are_fair = edits_only_own_open_offers(before, after, author)
  tx.guard_rule("only its poster edits an offer, while it's open", edits_are_fair)

  versions_are_edits = posts_versions_only_by_editing(before, after)
  tx.guard_rule("only an edit posts a new version of an offer", versions_are_edits)
  edits_are_fair and versions_are_edits
}

// ## Posting and ending

fn only_posts_or_ends_offers(before: State, after: State, author: Author) -> Bool {
  after.offers.all_changes(before.offers, (_, old_offer, new_offer) => {
    offer = new_offer else return false
    was = old_offer else return is_posting(before, author, offer)
    is_withdrawing(author, was, offer) or is_running_out(author, was, offer)
  })
}

fn is_posting(before: State, author: Author, offer: Offer) -> Bool {
  offer.poster_id == author.id
    and before.goods.get(offer.offered_id)?.is_retired == false
    and before.goods.get(offer.wanted_id)?.is_retired == false
}

fn is_withdrawing(author: Author, was: Offer, offer: Offer) -> Bool {
  (was.poster_id == author.id or author.is_steward)
    and offer == Offer { ..was, withdrawn_by: author.id, withdrawn_at: author.now }
}

// Any change may save that an offer's closing time has come, if it has.
fn is_running_out(author: Author, was: Offer, offer: Offer) -> Bool {
  was.closes_at <= author.now and offer == Offer { ..was, is_past_closing: true }
}

// A new offer is open from now, for 1 day, 3 days, 1 week or 4 weeks.
fn posts_for_fair_terms(before: State, after: State, author: Author) -> Bool {
  after.offers.all_changes(before.offers, (_, old_offer, new_offer) => {
    if old_offer is not none { return true }
    offer = new_offer else return false
    offer.withdrawn_by is none
      and not offer.is_past_closing
      and offer.posted_at == author.now
      and [1, 3, 7, 28].any(days => offer.closes_at == author.now + 24h * days)
  })
}

// This looks at the trades in `after`, so one change can't both trade an offer and withdraw it.
fn withdraws_only_open_offers(before: State, after: State, author: Author) -> Bool {
  after.offers.all_changes(before.offers, (id, old_offer, new_offer) => {
    was = old_offer else return true
    new_offer?.withdrawn_by == was.withdrawn_by or is_open(after, id, was, author.now)
  })
}

// The change has no post, counter or trade.
fn makes_no_deal(before: State, after: State) -> Bool {
  after.offers.all_changes(before.offers, (_, old_offer, _) => old_offer is not none)
    and after.haggles.all_changes(before.haggles, (key, _, new_haggle) => {
      contents(new_haggle, key.1)?.latest.step is some(:walk_away)
    })
    and after.trades.all_changes(before.trades, (_, _, _) => false)
}

// Whether there's an offer that only the clock keeps closed.
fn has_overdue_offer(state: State, now: Moment) -> Bool {
  claim result == any id: Text {
    state.offers.row(id) is some(offer)
      and offer.withdrawn_by is none
      and not offer.is_past_closing
      and offer.closes_at <= now
  }

  state.offers.all_by(it => it.closing).through(now).keys().first() is not none
}

// ## Editing

// The author withdraws an open offer of their own, and posts its next version, for the same goods.
fn edits_only_own_open_offers(before: State, after: State, author: Author) -> Bool {
  after.latest_ids.all_changes(before.latest_ids, (first_id, old_latest_id, new_latest_id) => {
    (old_id, new_id) = (old_latest_id else first_id, new_latest_id else return false)
    was = before.offers.get(old_id) else return false
    offer = after.offers.get(new_id) else return false
    was.poster_id == author.id
      and is_open(before, old_id, was, author.now)
      and after.offers.get(old_id)?.withdrawn_by == author.id
      and not before.offers.has(new_id)
      and (was.first_id else old_id) == first_id
      and offer.first_id == first_id
      and (offer.offered_id, offer.wanted_id) == (was.offered_id, was.wanted_id)
  })
}

// A new row that names a first version becomes that offer's latest, in the same change.
fn posts_versions_only_by_editing(before: State, after: State) -> Bool {
  after.offers.all_changes(before.offers, (id, old_offer, new_offer) => {
    first_id = new_offer?.first_id else return true
    old_offer is not none
      or (after.latest_ids.get(first_id) == id and before.latest_ids.get(first_id) != id)
  })
}

// This is for `State.invariants`, and reads every offer.
pub fn has_tidy_versions(state: State) -> Bool {
  claim if result { dealing.has_tidy_versions(state) }

  state.latest_ids.all().keys().all(first_id => state.offers.has(first_id))
    and state.offers.all().to_list().all(((id, offer)) => {
      first_id = offer.first_id else id
      offer.withdrawn_by is not none or (state.latest_ids.get(first_id) else first_id) == id
    })
}
