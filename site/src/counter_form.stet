// The form in which someone proposes other amounts.
import ../../share/amounts { Amount, Amounts, Note }
import ../../share/good { Good, Pair }
import ../../src/offers { Offer }
import ./layout { Field }
import ./rate_note { RateNote }

// `children` are any other buttons.
pub view CounterForm(offer: Offer, start: Amounts, on.send: (Amounts, Note), children: view()) {
  var offered: Amount? = start.offered
  var wanted: Amount? = start.wanted

  fn send(amounts: Amounts, note: Note) { await on.send((amounts, note)) }

  // allow(unchecked-edit): `start` is only a suggestion, and the counter is sent with what was seen.
  <form on.submit={await send(form)}>
    <AmountFields
      goods={offer.goods}
      is_poster={offer.is_mine}
      offered={edit @offered}
      wanted={edit @wanted}
    />
    <RateNote
      going={offer.going}
      amounts={Amounts.of_both(@offered, @wanted)}
      is_poster={offer.is_mine}
    />
    <Field label="Note" name="note" placeholder="Optional"/>
    <footer>
      <small class="muted">"If they accept, it's a trade."</small>
      children()
      <button class="primary">"Send counter"</button>
    </footer>
  </form>
}

// What this person gives comes first.
pub view AmountFields(goods: Pair, is_poster: Bool, edit offered: Amount?, edit wanted: Amount?) {
  <div class="two-up">
    if is_poster {
      <AmountField verb="You give" name="offered" good={goods.offered} amount={edit @offered}/>
      <AmountField verb="You get" name="wanted" good={goods.wanted} amount={edit @wanted}/>
    } else {
      <AmountField verb="You give" name="wanted" good={goods.wanted} amount={edit @wanted}/>
      <AmountField verb="You get" name="offered" good={goods.offered} amount={edit @offered}/>
    }
  </div>
}

view AmountField(verb: Str, name: Literal, good: Good, edit amount: Amount?) {
  <div>
    <label>
      "{verb} {good.name()}"
      <span class="input">
        <input
          name={name}
          aria-label="{verb} {good.name()}"
          inputmode="numeric"
          value={edit @amount}
          required
        />
        <span>"{good.emoji()} {good.unit_for(@amount else 0)}"</span>
      </span>
    </label>
  </div>
}
