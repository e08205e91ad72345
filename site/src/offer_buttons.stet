// What people can do to an offer. Whatever they can't undo by themselves asks first.
import widgets/dialog
import widgets/toasts
import ../../share/amounts { Amounts }
import ../../share/name { Name }
import ../../src/offers { Offer }
import ../../src/trades
import ./offer_card { summary }

// The buttons on an open offer's card, wherever it's in a list.
pub view BoardButtons(offer: Offer, on.revise) {
  if not offer.is_mine { <AcceptButton offer={offer}/> }
  <a
    class="button"
    class.attention={offer.turns.has(:mine)}
    href="/offers/{offer.id}"
    aria-label="{haggle_label(offer)}: {summary(offer)}"
  >
    {haggle_label(offer)}
  </a>
  if offer.may_edit { <EditButton offer={offer} on.revise={on.revise()}/> }
  if offer.may_withdraw { <WithdrawButton offer={offer}/> }
}

fn haggle_label(offer: Offer) -> Text {
  waiting = offer.turns.count(turn => turn is :mine)
  if waiting > 0 { return "Answer {waiting.with_noun("counter", "counters")}" }
  if offer.turns.has(:theirs) { return "See your counter" }
  if offer.is_mine { "Open" } else { "Counter" }
}

pub view AcceptButton(offer: Offer) {
  <button
    class="primary"
    aria-label="Accept {summary(offer)}"
    on.click={
      if await confirm_trade(offer, offer.amounts, offer.poster) {
        await Server.trades.accept_offer(offer.id)
        celebrate(offer.poster)
      }
    }
  >
    "Accept"
  </button>
}

// As in "You give 3 bars of chocolate, and get 1 bag of coffee."
pub fn from_my_side(offer: Offer, amounts: Amounts) -> Text {
  offered = offer.goods.offered.amount(amounts.offered)
  wanted = offer.goods.wanted.amount(amounts.wanted)
  (give, get) = if offer.is_mine { (offered, wanted) } else { (wanted, offered) }
  "You give {give}, and get {get}."
}

pub fn confirm_trade(offer: Offer, amounts: Amounts, partner: Name) -> Bool {
  // The claims in app.stet take true to mean that the person said yes to these amounts.
  claim if succeeds and result {
    any dialog.confirm(_, question, _, _, _) returned true {
      question.starts_with(from_my_side(offer, amounts))
    }
  }

  detail = "{from_my_side(offer, amounts)} It can only be changed later if you both agree."
  await dialog.confirm("Trade with {partner}?", detail, accept: "Shake on it")
}

pub fn celebrate(partner: Name) {
  toasts.show("It's a deal. Find {partner} to swap.", kind: :success)
}

// The screen draws the form, since this button goes if the offer ends while that's open.
pub view EditButton(offer: Offer, on.revise) {
  <button class="ghost end" aria-label="Edit {summary(offer)}" on.click={on.revise()}>
    "Edit"
  </button>
}

pub view WithdrawButton(offer: Offer) {
  live verb = if offer.is_mine { "Withdraw" } else { "Take down" }

  <button
    class="ghost"
    class.end={not offer.may_edit}
    aria-label="{@verb} {summary(offer)}"
    on.click={
      detail = "{offer.goods.describe(offer.amounts)}. Any counters to it end too."
      if await dialog.confirm("{@verb} this offer?", detail, accept: @verb, is_destructive: true) {
        await Server.offers.withdraw(offer.id)
      }
    }
  >
    {@verb}
  </button>
}
