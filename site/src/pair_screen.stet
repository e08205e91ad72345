// The rate between two goods: what it is, how it's worked out, and how it has moved.
import icons { Icon }
import locale
import ../../share/quote { Quote }
import ../../src/rates { Story }
import ./chart { Span }
import ./chart_view { RateChart }
import ./quote_views { BasisLabel }
import ./shell { Shell }

view PairScreen(from: Text, to: Text, edit span: Span = :winter) at "/rates/{from}/{to}" in Shell {
  live story = await Server.rates.story(from, to)
  live heading = "{@story.from.title()} in {@story.to.name()}"

  <title>{@heading}</title>
  <header>
    <hgroup>
      <h1>{@heading}</h1>
      <p><a href="/rates?good={from}">"All the rates for {@story.from.name()}"</a></p>
    </hgroup>
    <a class="button" href="/rates/{to}/{from}?span={@span.name}">
      <Icon name={icons.arrow_left_right}/>
      "{@story.to.title()} in {@story.from.name()}"
    </a>
  </header>
  if @story.quote is none {
    <p class="empty">
      "These two have never been swapped, and no other good links them. The first trade sets the rate."
    </p>
  }

  quote = @story.quote else return

  <div class="with-aside">
    <div class="card stack">
      <div class="row top">
        <Headline quote={quote}/>
        <div class="segmented end" role="group" aria-label="How far back">
          for choice in Span.all key choice {
            <button aria-pressed={choice == @span} on.click={@span = choice}>{choice.label}</button>
          }
        </div>
      </div>
      <RateChart story={@story} span={@span}/>
    </div>
    <aside class="card stack">
      if quote.basis is :estimate(_) {
        <Halves story={@story}/>
      } else {
        <RecentTrades story={@story}/>
      }
    </aside>
  </div>
}

view Headline(quote: Quote) {
  <div class="headline">
    <span>"{quote.from.emoji()} {quote.from.amount(1)} goes for"</span>
    <strong>"{quote.fetches()} of {quote.to.name()}"</strong>
    <BasisLabel basis={quote.basis}/>
  </div>
}

view RecentTrades(story: Story) {
  <hgroup>
    <h2>"The trades behind it"</h2>
    <p>
      if story.quote?.basis is some(:middle) {
        "Of these five, the one with the middle ratio sets the rate."
      } else {
        "Until there are five, the latest sets the rate."
      }
    </p>
  </hgroup>
  <ul class="list">
    for trade in story.recent {
      <li>
        <div>
          "{story.from.amount(trade.ratio.give)} for {story.to.amount(trade.ratio.get)}"
          <small>
            "{trade.ratio.figure()} each, on {locale.moment_date(trade.at, :month_and_day)}"
          </small>
        </div>
        if trade.sets_rate { <span class="badge primary">"Sets the rate"</span> }
      </li>
    }
  </ul>
}

view Halves(story: Story) {
  <hgroup>
    <h2>"How it's estimated"</h2>
    <p>"These two have never been swapped, so this multiplies two rates that are real."</p>
  </hgroup>
  <ul class="list">
    for half in story.halves key half.from.id {
      <li>
        <div>
          <a href="/rates/{half.from.id}/{half.to.id}">
            "{half.from.amount(1)} for {half.fetches()} of {half.to.name()}"
          </a>
          <small>{half.basis.label()}</small>
        </div>
      </li>
    }
  </ul>
}
