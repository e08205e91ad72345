// The strip across the top of the board, with what the most traded good goes for.
import ../../src/rates { Sheet }
import ./quote_views { BasisLabel, OtherWayRound }

const most_shown = 4

pub view Ticker(sheet: Sheet) {
  // Real rates come before estimates, and the freshest first.
  live quotes =
    sheet.lines.filter_map(line => line.quote).sorted_by(quote => -(quote.last_traded?.ms() else 0))

  if @quotes.is_empty() { return }
  <nav class="ticker dark" aria-label="Going rates">
    <a class="lead" href="/rates">
      <span aria-hidden="true">{sheet.good.emoji()}</span>
      <div><strong>{sheet.good.amount(1)}</strong> <span>"goes for"</span></div>
    </a>
    for quote in @quotes[..min(most_shown, @quotes.size)] key quote.to.id {
      <a class="quote" href="/rates/{quote.from.id}/{quote.to.id}">
        <strong>{quote.fetches()}</strong>
        <span>"of {quote.to.name()} {quote.to.emoji()}"</span>
        <OtherWayRound quote={quote}/>
        <BasisLabel basis={quote.basis}/>
      </a>
    }
  </nav>
}
