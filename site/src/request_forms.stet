// The forms in which someone asks to change a trade.
import ../../share/amounts { Amount, Amounts, Note }
import ../../src/requests { OwnTrade }
import ./counter_form { AmountFields }
import ./layout { Field }

pub view CorrectionForm(own: OwnTrade, on.send: (Amounts, Note), on.cancel) {
  var offered: Amount? = own.trade.amounts.offered
  var wanted: Amount? = own.trade.amounts.wanted

  fn send(amounts: Amounts, note: Note) { await on.send((amounts, note)) }

  // allow(unchecked-edit): A request changes nothing until the other person has agreed to it.
  <form on.submit={await send(form)}>
    <AmountFields
      goods={own.trade.goods}
      is_poster={own.is_poster}
      offered={edit @offered}
      wanted={edit @wanted}
    />
    <Ending
      own={own}
      hint="If they agree, it counts at these amounts."
      label="Ask to correct it"
      on.cancel={on.cancel()}
    />
  </form>
}

pub view CallOffForm(own: OwnTrade, on.send: Note, on.cancel) {
  fn send(note: Note) { await on.send(note) }

  // allow(unchecked-edit): Its one field starts blank.
  <form on.submit={await send(form)}>
    <Ending
      own={own}
      hint="If they agree, that's final."
      label="Ask to call it off"
      on.cancel={on.cancel()}
    />
  </form>
}

view Ending(own: OwnTrade, hint: Str, label: Str, on.cancel) {
  <Field label="Note" name="note" placeholder="Optional"/>
  <small class="muted">
    if own.request is not none { "This replaces the request above. " }
    {hint}
  </small>
  <footer>
    <button type="button" on.click={on.cancel()}>"Cancel"</button>
    <button class="primary">{label}</button>
  </footer>
}
