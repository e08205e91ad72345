// The first screen, which has every open offer.
import icons { Icon }
import ../../src/goods
import ../../src/offers { Offer }
import ../../src/rates
import ./offer_buttons { BoardButtons }
import ./offer_card { OfferCard }
import ./offer_form { EditForm, OfferForm }
import ./shell { Shell }
import ./ticker { Ticker }

// `good` is the id of the good that the board is narrowed to, if any.
view BoardScreen(edit good: Text = "") at "/" in Shell {
  live goods = await Server.goods.list()
  live open = await Server.offers.board()
  live sheet = await Server.rates.sheet(none)
  live shown = @open.filter(offer => @good == "" or offer.goods.has(@good))
  live can_post = @goods.count(it => not it.is_retired) >= 2
  var is_posting = false
  var editing: Offer? = none

  if @sheet is some(found) { <Ticker sheet={found}/> }
  <header>
    <hgroup>
      <h1>"The board"</h1>
      <p>{@open.size.with_noun("open offer", "open offers")}</p>
    </hgroup>
    <button class="primary" disabled={not @can_post} on.click={@is_posting = true}>
      <Icon name={icons.plus}/>
      "Post an offer"
    </button>
  </header>
  if not @open.is_empty() or @good != "" {
    <div class="chips" role="group" aria-label="Show offers with">
      <button aria-pressed={@good == ""} on.click={@good = ""}>"Everything"</button>
      for it in @goods if it.id == @good or @open.any(offer => offer.goods.has(it.id)) {
        <button aria-label={it.title()} aria-pressed={@good == it.id} on.click={@good = it.id}>
          "{it.emoji()} {it.title()}"
        </button>
      }
    </div>
  }
  if @shown.is_empty() {
    <p class="empty">
      if @can_post {
        "Nothing is on offer here. What's at the back of your locker?"
      } else {
        "There are no goods yet to swap. A steward adds them under Goods."
      }
    </p>
  }
  <ul class="tiles">
    for offer in @shown {
      <li>
        <OfferCard offer={offer}>
          <BoardButtons offer={offer} on.revise={@editing = offer}/>
        </OfferCard>
      </li>
    }
  </ul>
  if @is_posting {
    <OfferForm goods={@goods} on.close={@is_posting = false}/>
  }
  if @editing is some(offer) {
    <EditForm key={offer.id} offer={offer} on.save={@editing = none} on.close={@editing = none}/>
  }
}
