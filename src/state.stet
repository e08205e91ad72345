// What the server saves, and the rules that it follows. Rows are held in memory, and each change is
// synced to a log on disk before the reply is sent.
import system
import server/members
import server/private_rows { Private }
import server/saved_state
import server/store
import ./dealing
import ./roles { Role }
import ./rows {
  Amendment, Good, GoodIndexes, Haggle, HaggleIndexes, Handover, Offer, OfferIndexes, Request,
  Trade, TradeIndexes,
}
import ./rules

// A form shows the message that follows each `where`.
pub type UserName = Text
  where not it.is_blank() and it.char_count() <= 100, "Enter a name of up to 100 characters."

pub type State {
  // By user id. Show these to others, and not email addresses.
  pub names: store.Table<Text, UserName> = store.Table(),
  pub goods: store.Table<Text, Good, store.InMemory, GoodIndexes> = store.Table(),
  pub offers: store.Table<Text, Offer, store.InMemory, OfferIndexes> = store.Table(),

  // The id of the latest version of each offer that's been edited, by that of its first.
  pub latest_ids: store.Table<Text, Text> = store.Table(),

  // By the offer's id and the taker's. The taker is the row's owner.
  pub haggles: store.Table<(Text, Text), Private<Haggle>, store.InMemory, HaggleIndexes> =
    store.Table(),

  // By the offer's id, so an offer has no room for a second trade.
  pub trades: store.Table<Text, Trade, store.InMemory, TradeIndexes> = store.Table(),

  // The agreed changes to each trade that has any, oldest first, by its id.
  pub amendments: store.Table<Text, List<Amendment>> = store.Table(),

  // By the trade's id, so a trade has no room for a second request. Its taker is the row's owner.
  pub requests: store.Table<Text, Private<Request>> = store.Table(),

  // What someone has ticked off of their own half of a trade, by their id and the offer's.
  pub handovers: store.Table<(Text, Text), Handover> = store.Table(),

  // The ids of the accounts that are disabled. It's a copy, since a query can't read the accounts.
  pub leavers: store.Table<Text, ()> = store.Table(),

  // The id of whoever was shown an invitation's link to hand over, by the invitee's. It's kept
  // until they join, or until another link or a change of role ends that one.
  pub link_holders: store.Table<Text, Text> = store.Table(),
}

pub State is store.Tables

pub const database = saved_state.Database<State>.new()

// Users sign in with an email address that they've shown is theirs. Their session is in a cookie.
pub const store_options: saved_state.Options = saved_state.Options {
  members: members.Options {
    token_transport: :cookie,
    names: :confirmed_emails,
    // So that an admin who leaves can be removed by another. Any admin can then demote or disable
    // the rest.
    top_role: Role.admin.rank(),
  },
  // One change ends every offer that has run out, however many there are. If that were refused,
  // nobody could post, counter or trade again.
  max_change_bytes: system.no_limit,
}

pub State is saved_state.Stored {
  keeps_members = true
  keeps_jobs = true
  staff_role = Role.steward.rank()  // The lowest rank for an export that takes `Staff`.

  // This runs after every change, whichever mutation made it. If a rule is broken, nothing is
  // saved. `stet prove` also shows that no mutation can break one that has a `proved require`.
  fn rules(before: State, after: State, edit tx: saved_state.Tx) {
    // A new table won't compile until it's listed here.
    State {
      names: _,
      goods: _,
      offers: _,
      latest_ids: _,
      haggles: _,
      trades,
      amendments,
      requests,
      handovers: _,
      leavers: _,
      link_holders: _,
    } = after

    is_steward = tx.role >= Role.steward.rank()
    author = rules.Author { id: tx.user_id, is_steward, now: tx.now }

    rules.check_names(before, after, author, edit tx)
    rules.check_accounts(after, edit tx)
    rules.check_goods(before, after, author, edit tx)
    rules.check_offers(before, after, author, edit tx)
    rules.check_edits(before, after, author, edit tx)
    rules.check_haggles(before, after, author, edit tx)
    rules.check_ticks(before, after, author, edit tx)

    trades_once = trades.all_old_rows(before.trades, _ => false)
    kept_once = tx.keeps_rule("each offer trades once, and its first terms are kept", trades_once)
    proved require kept_once

    while_open = trades.all_changes(before.trades, (offer_id, _, new_trade) => {
      new_trade is some(trade) and rules.fits_open_offer(before, author, offer_id, trade)
    })

    kept_open = tx.keeps_rule("only an open offer can be traded", while_open)
    proved require kept_open

    agreed = trades.all_changes(before.trades, (offer_id, _, new_trade) => {
      new_trade is some(trade) and rules.both_agree(before, author, offer_id, trade)
    })

    kept_agreed = tx.keeps_rule("both people agree to a trade's amounts", agreed)
    proved require kept_agreed

    both_here = trades.all_changes(before.trades, (_, _, new_trade) => {
      new_trade is some(trade) and rules.neither_has_left(tx.members, trade)
    })

    kept_here = tx.keeps_rule("nobody trades with someone who has left", both_here)
    proved require kept_here

    in_order = trades.all_new_values(
      before.trades,
      trade => trade.number,
      number => number == before.trades.size() + 1,
    )
    kept_order = tx.keeps_rule("trades are numbered in the order that they're agreed", in_order)
    proved require kept_order

    own_requests = requests.all_changes(before.requests, (id, old_request, new_request) => {
      rules.is_asking(before, tx.members, author, id, old_request, new_request)
        or rules.is_ending_request(before, after, author, id, old_request, new_request)
    })

    kept_requests =
      tx.keeps_rule("only a trade's people ask or answer, each in their own name", own_requests)
    proved require kept_requests

    one_change = amendments.all_changes(before.amendments, (_, old_list, new_list) => {
      rules.adds_one_amendment(author, old_list, new_list)
    })

    kept_record = tx.keeps_rule("agreed changes are only added, until a call-off", one_change)
    proved require kept_record

    both_asked = amendments.all_changes(before.amendments, (id, _, new_list) => {
      new_list is some([.., added])
        and rules.both_agree_to_change(before, after, tx.members, author, id, added.change)
    })

    kept_consent = tx.keeps_rule("both people agree to a change, and neither has left", both_asked)
    proved require kept_consent
  }

  // A start tests the saved rows, with an empty `before`. It's proved that each change keeps this.
  fn invariants(before: State, after: State, edit checks: saved_state.Checks) {
    is_tidy = before.offers.size() > 0 or rules.has_tidy_versions(after)
    checks.guard_rule("only an offer's latest version can be open", is_tidy)
    proved require if dealing.has_tidy_versions(before) and is_tidy and checks.have_passed() {
      dealing.has_tidy_versions(after)
    }
  }
}
