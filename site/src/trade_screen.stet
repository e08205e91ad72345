// One trade, with each change that its two people have agreed.
import locale
import ../../src/requests
import ../../src/trades { Trade }
import ./request_card { RequestCard }
import ./shell { Shell }
import ./trade_views { Outcome }

view TradeScreen(id: Text) at "/trades/{id}" in Shell {
  live found = await Server.trades.of_offer(id)
  live own = await Server.requests.on_trade(id)

  trade = @found else return
  heading = "{trade.goods.offered.title()} for {trade.goods.wanted.name()}"

  <title>{heading}</title>
  <header>
    <hgroup>
      <h1>{heading}</h1>
      <p>
        "A trade in "
        <a href="/ledger">"the ledger"</a>
        ", from "
        <a href="/offers/{id}">"this offer"</a>
      </p>
    </hgroup>
  </header>
  <Outcome trade={trade}></Outcome>
  <div class="columns">
    if @own is some(mine) and not trade.is_called_off { <RequestCard own={mine}/> }
    <Record trade={trade}/>
  </div>
}

view Record(trade: Trade) {
  <article class="card stack record">
    <h2>"What's been agreed"</h2>
    <ol class="list">
      <Entry at={trade.at} text="First agreed: {trade.goods.describe(trade.first_amounts)}"/>
      for i, amendment in trade.amendments key i {
        text = match amendment.change {
          :correct(amounts) => "Corrected to {trade.goods.describe(amounts)}"
          :call_off => "Called off"
        }
        <Entry at={amendment.at} text={text}/>
      }
    </ol>
  </article>
}

view Entry(at: Moment, text: Str) {
  <li><div>{text}<small>{locale.date_time(at)}</small></div></li>
}
