// What the server saves, and the rules that it follows. Rows are held in memory, and each change is
// synced to a log on disk before the reply is sent.
import system
import server/members
import server/private_rows { Private }
import server/saved_state
import server/store
import ./dealing
import ./roles { Role }
import ./rows {
  Amendment, Good, GoodIndexes, Haggle, HaggleIndexes, Handover, Offer, OfferIndexes, Request,
  Trade, TradeIndexes,
}
import ./rules

// A form shows the message that follows each `where`.
pub type UserName = Text
  where not it.is_blank() and it.char_count() <= 100, "Enter a name of up to 100 characters."

pub type State {
  // By user id. Show these to others, and not email addresses.
  pub names: store.Table<Text, UserName> = store.Table(),
  pub goods: store.Table<Text, Good, store.InMemory, GoodIndexes> = store.Table(),
  pub offers: store.Table<Text, Offer, store.InMemory, OfferIndexes> = store.Table(),

  // The id of the latest version of each offer that's been edited, by that of its first.
  pub latest_ids: store.Table<Text, Text> = store.Table(),

  // By the offer's id and the taker's. The taker is the row's owner.
  pub haggles: store.Table<(Text, Text), Private<Haggle>, store.InMemory, HaggleIndexes> =
    store.Table(),

  // By the offer's id, so an offer has no room for a second trade.
  pub trades: store.Table<Text, Trade, store.InMemory, TradeIndexes> = store.Table(),

  // The agreed changes to each trade that has any, oldest first, by its id.
  pub amendments: store.Table<Text, List<Amendment>> = store.Table(),

  // By the trade's id, so a trade has no room for a second request. Its taker is the row's owner.
  pub requests: store.Table<Text, Private<Request>> = store.Table(),

  // What someone has ticked off of their own half of a trade, by their id and the offer's.
  pub handovers: store.Table<(Text, Text), Handover> = store.Table(),

  // The ids of the accounts that are disabled. It's a copy, since a query can't read the accounts.
  pub leavers: store.Table<Text, ()> = store.Table(),

  // The id of whoever was shown an invitation's link to hand over, by the invitee's. Only
  // invitations.stet edits it.
  pub link_holders: store.Table<Text, Text> = store.Table(),
}

pub State is store.Tables

pub const database = saved_state.Database<State>.new()

// Users sign in with an email address that they've shown is theirs. Their session is in a cookie.
pub const store_options: saved_state.Options = saved_state.Options {
  members: members.Options {
    token_transport: :cookie,
    names: :confirmed_emails,
    // So that an admin who leaves can be removed by another. Any admin can then demote or disable
    // the rest.
    top_role: Role.admin.rank(),
  },
  // One change ends every offer that has run out, however many there are. If that were refused,
  // nobody could post, counter or trade again.
  max_change_bytes: system.no_limit,
}

pub State is saved_state.Stored {
  keeps_members = true
  keeps_jobs = true
  staff_role = Role.steward.rank()  // The lowest rank for an export that takes `Staff`.

  // This runs after every change, whichever mutation made it. If a rule is broken, nothing is
  // saved. Each subject's rules are in src/rules/.
  fn rules(before: State, after: State, edit tx: saved_state.Tx) {
    // A new table won't compile until it's listed here, as a reminder to give it rules.
    State {
      names: _,
      goods: _,
      offers: _,
      latest_ids: _,
      haggles: _,
      trades: _,
      amendments: _,
      requests: _,
      handovers: _,
      leavers: _,
      link_holders: _,
    } = after

    is_steward = tx.role >= Role.steward.rank()
    author = rules.Author { id: tx.user_id, is_steward, now: tx.now }
    rules.check_names(before, after, author, edit tx)
    rules.check_accounts(after, edit tx)
    rules.check_goods(before, after, author, edit tx)
    rules.check_offers(before, after, author, edit tx)
    kept_edits = rules.check_edits(before, after, author, edit tx)
    rules.check_haggles(before, after, author, edit tx)
    rules.check_trades(before, after, author, edit tx)
    rules.check_requests(before, after, author, edit tx)
    rules.check_ticks(before, after, author, edit tx)

    // This rests on the invariant below, which a test that breaks a rule needn't keep. Stet also
    // needs a `proved require` here, or it wouldn't pass the other rules' on to each mutation.
    if not tx.skips_proof {
      proved require if dealing.has_tidy_versions(before) { kept_edits }
    }
  }

  // A start tests the saved rows, with an empty `before`. It's proved that each change keeps this.
  fn invariants(before: State, after: State, edit checks: saved_state.Checks) {
    is_tidy = before.offers.size() > 0 or rules.has_tidy_versions(after)
    checks.guard_rule("only an offer's latest version can be open", is_tidy)
    proved require if dealing.has_tidy_versions(before) and is_tidy and checks.have_passed() {
      dealing.has_tidy_versions(after)
    }
  }
}
