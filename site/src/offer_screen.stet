// One offer, with the haggles over it that this person is in.
import locale
import router
import ../../src/haggles
import ../../src/offers
import ../../src/trades
import ./haggle_card { HaggleCard }
import ./offer_buttons { AcceptButton, EditButton, WithdrawButton }
import ./offer_card { OfferCard }
import ./offer_form { EditForm }
import ./shell { Shell }
import ./trade_views { Outcome }

view OfferScreen(id: Text) at "/offers/{id}" in Shell {
  live offer = await Server.offers.one(id)
  live trade = await Server.trades.of_offer(id)
  live all = await Server.haggles.on_offer(id)
  live is_open = @offer.status is :open
  live shown = @all.filter(haggle => @is_open or not haggle.moves.is_empty())
  live heading = "{@offer.goods.offered.title()} for {@offer.goods.wanted.name()}"
  var is_editing = false

  <title>{@heading}</title>
  <header>
    <hgroup>
      <h1>{@heading}</h1>
      <p>"Posted {locale.date_time(@offer.posted_at)}"</p>
    </hgroup>
  </header>
  if @trade is some(made) {
    <Outcome trade={made}>" " <a href="/trades/{id}">"See the trade"</a></Outcome>
  }
  if @offer.status is :edited {
    <div class="alert">
      <p>
        "This offer has been edited, so these terms and any counters to them have ended. "
        <a href="/offers/{@offer.latest_id}">"See the latest version"</a>
      </p>
    </div>
  }
  <div class="with-aside aside-first">
    <div>
      <OfferCard offer={@offer}>
        if @is_open and not @offer.is_mine { <AcceptButton offer={@offer}/> }
        if @offer.may_edit {
          <EditButton offer={@offer} on.revise={@is_editing = true}/>
        }
        if @offer.may_withdraw { <WithdrawButton offer={@offer}/> }
      </OfferCard>
    </div>
    <div class="stack">
      for haggle in @shown key haggle.position.taker_id {
        <HaggleCard offer={@offer} haggle={haggle}/>
      }
      if @shown.is_empty() and @is_open {
        <p class="empty">"Nobody has countered yet. If they do, it'll show up here."</p>
      }
    </div>
  </div>
  if @is_editing {
    <EditForm
      key={id}
      offer={@offer}
      on.save={router.replace("/offers/{value}")}
      on.close={@is_editing = false}
    />
  }
}
