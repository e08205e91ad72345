// The dialogs in which someone posts an offer, or edits one.
import calls
import widgets/dialog
import widgets/toasts
import ../../share/amounts { Amount, Amounts, Note }
import ../../share/good { Good, Pair }
import ../../share/term { Term }
import ../../src/offers { Offer }
import ../../src/rates
import ./layout { Field }
import ./rate_note { RateNote }

pub view OfferForm(goods: List<Good>, on.close) {
  var offered_id = ""
  var wanted_id = ""
  var offered_amount: Amount? = 1
  var wanted_amount: Amount? = 1
  live pair = pair_of(goods, @offered_id, @wanted_id)
  live going = Server.rates.between(@offered_id, @wanted_id)
  live decision = calls.deciding_on(@pair)

  action post(amounts: Amounts, note: Note, term: Term) {
    skip if running

    _ = await Server.offers.post(@decision.seen, amounts, note, term)
    toasts.show("Your offer is on the board.", kind: :success)
    await on.close()
  }

  <dialog.Dialog aria-label="Post an offer" on.close={on.close()}>
    <form on.submit={post(form)}>
      <h2>"Post an offer"</h2>
      <Side
        label="You give"
        name="offered"
        goods={goods}
        id={edit @offered_id}
        amount={edit @offered_amount}
      />
      <Side
        label="You want"
        name="wanted"
        goods={goods}
        id={edit @wanted_id}
        amount={edit @wanted_amount}
      />
      if @pair is not none and @offered_id != @wanted_id and @going is some(found) {
        <RateNote
          going={found}
          amounts={Amounts.of_both(@offered_amount, @wanted_amount)}
          is_poster={true}
        />
      }
      <NoteAndTerm note=""/>
      <footer>
        <button type="button" on.click={on.close()}>"Cancel"</button>
        <button class="primary">"Post"</button>
      </footer>
    </form>
  </dialog.Dialog>
}

// `on.save` is sent the id of the new version.
pub view EditForm(offer: Offer, on.save: Text, on.close) {
  var offered_id = offer.goods.offered.id
  var wanted_id = offer.goods.wanted.id
  var offered_amount: Amount? = offer.amounts.offered
  var wanted_amount: Amount? = offer.amounts.wanted

  // Counters may come and go while the form is open.
  live refreshed = Server.offers.one(offer.id)
  live current = @refreshed else offer
  live counter_count = @current.turns.count(turn => turn is not :idle)

  action save(amounts: Amounts, note: Note, term: Term) {
    skip if running

    id = await Server.offers.revise(offer.id, amounts, note, term)
    toasts.show("Your offer is on the board, as edited.", kind: :success)
    await on.save(id)
  }

  <dialog.Dialog aria-label="Edit your offer" on.close={on.close()}>
    <form key={offer.id} on.submit={save(form)}>
      <h2>"Edit your offer"</h2>
      <Side
        label="You give"
        name="offered"
        goods={[offer.goods.offered]}
        id={edit @offered_id}
        amount={edit @offered_amount}
        is_fixed={true}
      />
      <Side
        label="You want"
        name="wanted"
        goods={[offer.goods.wanted]}
        id={edit @wanted_id}
        amount={edit @wanted_amount}
        is_fixed={true}
      />
      <RateNote
        going={@current.going}
        amounts={Amounts.of_both(@offered_amount, @wanted_amount)}
        is_poster={true}
      />
      <NoteAndTerm note={offer.note}/>
      if @counter_count > 0 {
        <p class="alert warning" role="status">
          "Saving will end {@counter_count.with_noun("counter", "counters")} on this offer."
        </p>
      }
      <footer>
        <button type="button" on.click={on.close()}>"Cancel"</button>
        <button class="primary">"Save"</button>
      </footer>
    </form>
  </dialog.Dialog>
}

view NoteAndTerm(note: Str) {
  <Field label="Note" name="note" value={note} placeholder="Dark, 70%, still in the wrapper"/>
  <label>
    "Open for"
    <select name="term" value="week">
      for term in Term.all key term { <option value={term}>{term.label}</option> }
    </select>
  </label>
  <small class="muted">"Until then, anyone can accept it as it stands."</small>
}

// One half of an offer: a good, and how much of it. If `is_fixed`, only the amount can change.
view Side(
  label: Str,
  name: Literal,
  goods: List<Good>,
  edit id: Text,
  edit amount: Amount?,
  is_fixed: Bool = false,
) {
  <fieldset class="amount-of">
    <legend>{label}</legend>
    <div>
      <input
        name={name}
        aria-label="{label}: amount"
        inputmode="numeric"
        value={edit @amount}
        required
      />
    </div>
    <div>
      <select aria-label="{label}: good" value={edit @id} disabled={is_fixed}>
        <option value="">"Choose a good"</option>
        for good in goods if not good.is_retired or good.id == @id {
          <option value={good.id}>
            "{good.emoji()} {good.unit_for(@amount else 1)} of {good.name()}"
          </option>
        }
      </select>
    </div>
  </fieldset>
}

fn pair_of(goods: [Good], offered_id: Str, wanted_id: Str) -> Pair? {
  offered = try goods.first_where(good => good.id == offered_id)
  wanted = try goods.first_where(good => good.id == wanted_id)
  Pair { offered, wanted }
}
