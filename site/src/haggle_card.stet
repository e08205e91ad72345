// The moves between two people, and the next ones that this person can make.
import calls
import widgets/relative_time { RelativeTime }
import ../../share/amounts { Amounts, Note }
import ../../share/name { Name }
import ../../src/haggles { Haggle, Move, Turn }
import ../../src/offers { Offer }
import ./counter_form { CounterForm }
import ./offer_buttons { celebrate, confirm_trade, from_my_side }
import ./rate_note { RateNote }

pub view HaggleCard(offer: Offer, haggle: Haggle) {
  live decision = calls.deciding_on(haggle.position)
  var is_countering = false

  action accept() {
    skip if running

    // This is read before asking, so that the server checks the very amounts in the question.
    seen = @decision.seen
    amounts = seen.value.standing else return
    if not await confirm_trade(offer, amounts, haggle.partner) { return }
    await Server.haggles.accept(seen)
    celebrate(haggle.partner)
  }

  fn counter(amounts: Amounts, note: Note) {
    await Server.haggles.counter(@decision.seen, amounts, note)
    @is_countering = false
  }

  <article class="card stack" aria-label="Haggle with {haggle.partner}">
    <header class="row">
      <hgroup>
        <h2>
          if haggle.moves.is_empty() { "Make a counter" } else { "You and {haggle.partner}" }
        </h2>
        <p>"Only you and {haggle.partner} can see this."</p>
      </hgroup>
      if haggle.has_partner_left {
        <span class="badge end">"{haggle.partner} has left"</span>
      } else if haggle.turn is :mine {
        <span class="badge warning end">"Your turn"</span>
      } else if haggle.turn is :theirs {
        <span class="badge end">"Waiting for {haggle.partner}"</span>
      }
    </header>
    <ol class="moves">
      for i, move in haggle.moves key i {
        <MoveBubble
          offer={offer}
          move={move}
          partner={haggle.partner}
          is_latest={i == haggle.moves.size - 1}
        />
      }
    </ol>
    if haggle.turn is :over { return }
    if not haggle.has_partner_left and (@is_countering or haggle.moves.is_empty()) {
      <CounterForm
        offer={offer}
        start={haggle.position.standing else offer.amounts}
        on.send={await counter(value.0, value.1)}
      >
        if @is_countering {
          <button type="button" on.click={@is_countering = false}>"Cancel"</button>
        }
      </CounterForm>
    } else {
      if haggle.position.standing is some(amounts) {
        <RateNote going={offer.going} amounts={amounts} is_poster={offer.is_mine}/>
      }
      <div class="row">
        if haggle.turn is :mine and haggle.position.standing is not none {
          <button class="primary" on.click={accept()}>"Accept these amounts"</button>
        }
        if not haggle.has_partner_left {
          <button on.click={@is_countering = true}>{counter_label(haggle.turn)}</button>
        }
        if haggle.turn is not :idle {
          <button class="ghost end" on.click={await Server.haggles.walk_away(@decision.seen)}>
            if haggle.turn is :theirs { "Take it back" } else { "Decline" }
          </button>
        }
      </div>
    }
  </article>
}

table counter_label(turn: Turn) -> Str {
  :mine   => "Counter"
  :theirs => "Change my counter"
  else    => "Try other amounts"
}

view MoveBubble(offer: Offer, move: Move, partner: Name, is_latest: Bool) {
  live who = if move.is_mine { "You" } else { partner }

  <li class.mine={move.is_mine} class.replaced={not is_latest}>
    <small class="muted">
      if move.step is :walk_away { "{@who} walked away · " } else { "{@who} · " }
      <RelativeTime at={move.at} is_past={true}/>
    </small>
    if move.step is :propose(amounts) { <strong>{from_my_side(offer, amounts)}</strong> }
    if not move.note.is_blank() { <em>"“{move.note.trim()}”"</em> }
  </li>
}
