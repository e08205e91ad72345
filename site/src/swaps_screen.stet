// What one person has going on: requests and counters to answer, goods to hand over, and offers
// still open.
import calls { Seen }
import locale
import ../../src/haggles { Parting }
import ../../src/offers { Offer }
import ../../src/reminders { Reminder }
import ../../src/requests { OwnTrade }
import ../../src/swaps
import ./offer_buttons { BoardButtons }
import ./offer_card { OfferCard, status_label }
import ./offer_form { EditForm }
import ./request_card { RequestBadge, RequestText }
import ./shell { Shell }
import ./trade_views { summary }

view SwapsScreen() at "/swaps" in Shell {
  live swaps = await Server.swaps.mine()
  live reminders = await Server.swaps.handovers()
  live asked = await Server.requests.mine()
  live most_urgent_first = @swaps.open.sorted_by(offer => not offer.turns.has(:mine))
  var editing: Offer? = none

  <title>"My swaps"</title>
  <header>
    <hgroup>
      <h1>"My swaps"</h1>
      <p>"Your offers, counters and requests. Those that need your answer come first."</p>
    </hgroup>
  </header>
  <div class="with-aside">
    <div class="stack">
      <ul class="tiles">
        for own in @asked if is_to_answer(own) key own.trade.id { <RequestTile own={own}/> }
        for offer in @most_urgent_first { <OfferTile offer={offer} on.revise={@editing = offer}/> }
        for it in @swaps.stalled key it.offer.id {
          <OfferTile
            offer={it.offer}
            setback="{it.offer.poster} {parting_words(it.parting)}."
            on.revise={@editing = it.offer}
          />
        }
        for offer in @swaps.edited {
          <OfferTile
            offer={offer}
            setback="This offer was edited after you countered."
            on.revise={@editing = offer}
          />
        }
        for own in @asked if not is_to_answer(own) key own.trade.id { <RequestTile own={own}/> }
      </ul>
      if @swaps.open.is_empty() and @swaps.stalled.is_empty() and @swaps.edited.is_empty() {
        <p class="empty">"You have no offers or counters open."</p>
      }
    </div>
    <aside class="stack">
      <div class="card stack handovers">
        <hgroup>
          <h2>"To hand over"</h2>
          <p>
            if @reminders.is_empty() {
              "Your trades will be listed here."
            } else {
              "Tick each of these once you've done it."
            }
          </p>
        </hgroup>
        <ul class="list">
          for reminder in @reminders { <ReminderRow reminder={reminder}/> }
        </ul>
      </div>
      if not @swaps.missed.is_empty() { <Missed offers={@swaps.missed}/> }
    </aside>
  </div>
  if @editing is some(offer) {
    <EditForm key={offer.id} offer={offer} on.save={@editing = none} on.close={@editing = none}/>
  }
}

// `setback` says why the person's counter no longer stands.
view OfferTile(offer: Offer, setback: Text? = none, on.revise) {
  <li>
    <OfferCard offer={offer}>
      if setback is some(words) {
        <p class="alert warning">"{words} You can counter again."</p>
      }
      <BoardButtons offer={offer} on.revise={on.revise()}/>
    </OfferCard>
  </li>
}

table parting_words(parting: Parting) -> Str {
  :declined   => "declined your counter"
  :taken_back => "took back their own counter"
}

fn is_to_answer(own: OwnTrade) -> Bool { own.request?.turn is some(:mine) }

view RequestTile(own: OwnTrade) {
  live label = if is_to_answer(own) { "Answer the request" } else { "See the request" }

  request = own.request else return

  <li>
    <article class="card stack request">
      <header class="row">
        <strong>"Your trade with {own.partner}"</strong>
        <RequestBadge own={own}/>
      </header>
      <RequestText own={own} request={request}/>
      <div class="row">
        <a
          class="button"
          class.attention={is_to_answer(own)}
          href="/trades/{own.trade.id}"
          aria-label="{@label}: {summary(own.trade)}"
        >
          {@label}
        </a>
      </div>
    </article>
  </li>
}

view ReminderRow(reminder: Reminder) {
  live is_done =
    Server.swaps.set_handed_over.pending_for(reminder.id)?.is_ticked else reminder.is_done

  fn set_done(is_ticked: Bool) {
    // allow(unchecked-edit): A reminder follows its trade, and a tick can be undone.
    Server.swaps.set_handed_over(reminder.id, Seen.of(reminder.owed), is_ticked)
  }

  <li>
    <label class.done={@is_done}>
      <input
        type="checkbox"
        aria-label={reminder.errand}
        checked={@is_done}
        on.change={set_done(checked)}
      />
      <span>{reminder.errand}</span>
      <small>{reason(reminder)}</small>
    </label>
    <a
      class="button small"
      href="/trades/{reminder.id}"
      aria-label="Open the trade: {summary(reminder.trade)}"
    >
      "Open"
    </a>
  </li>
}

fn reason(reminder: Reminder) -> Text {
  day = locale.moment_date(reminder.trade.at, :month_and_day)
  if reminder.trade.is_called_off { return "Agreed {day}, and since called off" }
  since = if reminder.trade.amendments.is_empty() { "" } else { ", and since corrected" }
  "For {reminder.get}, agreed {day}{since}"
}

view Missed(offers: List<Offer>) {
  <div class="card stack missed">
    <h2>"Ended with no trade for you"</h2>
    <ul class="list">
      for offer in offers {
        <li>
          <div>
            <a href="/offers/{offer.id}">{offer.goods.describe(offer.amounts)}</a>
            <small>
              "{if offer.is_mine { "Your" } else { "{offer.poster}'s" }} offer · {status_label(offer.status)}"
            </small>
          </div>
        </li>
      }
    </ul>
  </div>
}
