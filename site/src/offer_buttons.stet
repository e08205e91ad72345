// What people can do to an offer. Each of these asks first, since it can't be undone.
import widgets/dialog
import widgets/toasts
import ../../share/amounts { Amounts }
import ../../src/offers { Offer }
import ../../src/trades
import ./offer_card { summary }

pub view AcceptButton(offer: Offer) {
  <button
    class="primary"
    aria-label="Accept {summary(offer)}"
    on.click={
      if await confirm_trade(offer, offer.amounts, offer.poster) {
        await Server.trades.accept_offer(offer.id)
        celebrate(offer.poster)
      }
    }
  >
    "Accept"
  </button>
}

// As in "You give 3 bars of chocolate, and get 1 bag of coffee."
pub fn from_my_side(offer: Offer, amounts: Amounts) -> Text {
  offered = offer.goods.offered.amount(amounts.offered)
  wanted = offer.goods.wanted.amount(amounts.wanted)
  (give, get) = if offer.is_mine { (offered, wanted) } else { (wanted, offered) }
  "You give {give}, and get {get}."
}

pub fn confirm_trade(offer: Offer, amounts: Amounts, partner: Str) -> Bool {
  detail = "{from_my_side(offer, amounts)} A trade can't be undone."
  await dialog.confirm("Trade with {partner}?", detail, accept: "Shake on it")
}

pub fn celebrate(partner: Str) {
  toasts.show("It's a deal. Find {partner} to swap.", kind: :success)
}

pub view WithdrawButton(offer: Offer) {
  live verb = if offer.is_mine { "Withdraw" } else { "Take down" }

  <button
    class="ghost end"
    aria-label="{@verb} {summary(offer)}"
    on.click={
      detail = "{offer.goods.describe(offer.amounts)}. Any counters to it end too."
      if await dialog.confirm("{@verb} this offer?", detail, accept: @verb, is_destructive: true) {
        await Server.offers.withdraw(offer.id)
      }
    }
  >
    {@verb}
  </button>
}
