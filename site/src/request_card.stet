// Where a trade's two people ask to change it, and answer each other.
import calls
import widgets/dialog
import widgets/relative_time { RelativeTime }
import ../../share/amounts { Change, Note }
import ../../share/good { Good }
import ../../src/requests { OwnTrade, Request }
import ./request_forms { CallOffForm, CorrectionForm }

type Asking = nothing | correction | call_off

pub view RequestCard(own: OwnTrade) {
  var asking = Asking.nothing

  fn ask(change: Change, note: Note) {
    await Server.requests.ask(own.trade.id, change, note)
    @asking = :nothing
  }

  <article class="card stack request" aria-label="Put it right">
    <header class="row">
      <h2>"Put it right"</h2>
      <RequestBadge own={own}/>
    </header>
    <p class="muted">
      "Only you and {own.partner} see a request. Nothing changes until you both agree."
    </p>
    if own.request is some(request) {
      <RequestText own={own} request={request}/>
      <Answers own={own} request={request}/>
    }
    if own.has_partner_left { return }
    match @asking {
      :nothing => <div class="row">
        <button on.click={@asking = :correction}>"Correct its amounts"</button>
        <button on.click={@asking = :call_off}>"Call it off"</button>
      </div>
      :correction => <CorrectionForm
        own={own}
        on.send={await ask(:correct(value.0), value.1)}
        on.cancel={@asking = :nothing}
      />
      :call_off => <CallOffForm
        own={own}
        on.send={await ask(:call_off, value)}
        on.cancel={@asking = :nothing}
      />
    }
  </article>
}

pub view RequestBadge(own: OwnTrade) {
  if own.has_partner_left {
    <span class="badge end">"{own.partner} has left"</span>
  } else if own.request?.turn is some(:mine) {
    <span class="badge warning end">"Your turn"</span>
  } else if own.request?.turn is some(:theirs) {
    <span class="badge end">"Waiting for {own.partner}"</span>
  }
}

pub view RequestText(own: OwnTrade, request: Request) {
  live who = if request.is_mine { "You" } else { own.partner }
  live change = request.position.change

  <div class="asked">
    <small class="muted"><RelativeTime at={request.at} is_past={true}/></small>
    <strong>
      "{@who} asked to {if @change is :call_off { "call it off" } else { "correct it" }}."
    </strong>
    <span>{what_changes(own, @change)}</span>
    if not request.note.is_blank() { <em>"“{request.note.trim()}”"</em> }
    if request.turn is :declined {
      <strong class="danger">
        "{if request.is_mine { own.partner } else { "You" }} declined."
      </strong>
    }
  </div>
}

// As in "You'd give 3 bars of chocolate instead of 30, and get 1 bag of coffee."
fn what_changes(own: OwnTrade, change: Change) -> Text {
  (goods, standing) = (own.trade.goods, own.trade.amounts)
  :correct(amounts) = change
    else return "The trade of {goods.describe(standing)} would no longer count, and anything handed over would go back."

  offered = instead(goods.offered, amounts.offered, standing.offered)
  wanted = instead(goods.wanted, amounts.wanted, standing.wanted)
  (give, get) = if own.is_poster { (offered, wanted) } else { (wanted, offered) }
  "You'd give {give}, and get {get}."
}

fn instead(good: Good, amount: Int, standing: Int) -> Text {
  if amount == standing {
    good.amount(amount)
  } else {
    "{good.amount(amount)} instead of {standing}"
  }
}

view Answers(own: OwnTrade, request: Request) {
  live decision = calls.deciding_on(request.position)

  action agree() {
    skip if running

    // This is read before asking, so that the server checks the very change in the question.
    seen = @decision.seen
    if not await confirm_change(own, seen.value.change) { return }
    await Server.requests.agree(seen)
  }

  if request.is_mine {
    <div class="row">
      <button on.click={await Server.requests.take_back(@decision.seen)}>
        if request.turn is :declined { "Dismiss" } else { "Take it back" }
      </button>
    </div>
  } else if request.turn is not :declined {
    <div class="row">
      if request.turn is :mine {
        <button class="primary" on.click={agree()}>"Agree"</button>
      }
      <button on.click={await Server.requests.decline(@decision.seen)}>"Decline"</button>
    </div>
  }
}

pub fn confirm_change(own: OwnTrade, change: Change) -> Bool {
  // The claim in app.stet takes true to mean that the person said yes to this change.
  claim if succeeds and result {
    any dialog.confirm(_, question, _, _, _) returned true {
      question.starts_with(what_changes(own, change))
    }
  }

  detail = what_changes(own, change)
  if change is :call_off {
    await dialog.confirm(
      "Call off your trade with {own.partner}?",
      "{detail} That's final.",
      accept: "Yes, call it off",
      is_destructive: true,
    )
  } else {
    await dialog.confirm(
      "Correct your trade with {own.partner}?",
      detail,
      accept: "Yes, correct it",
    )
  }
}
