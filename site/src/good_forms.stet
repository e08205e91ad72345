// The dialogs in which a steward adds a good or changes one.
import editing { Draft }
import widgets/dialog
import ../../share/good { Details, Good, Picture }
import ../../src/goods
import ./layout { Field }

pub view NewGoodForm(on.close) {
  var draft = Draft<Details>.blank().preset((edit new) => new.picture.set(:parcel))

  <dialog.Dialog aria-label="Add a good" on.close={on.close()}>
    <form
      edits={edit @draft}
      key={1}
      on.submit={
        _ = await Server.goods.add(form)
        on.close()
      }
    >
      <h2>"Add a good"</h2>
      <GoodFields details={edit @draft} is_in_use={false}/>
      <footer>
        <button type="button" on.click={on.close()}>"Cancel"</button>
        <button class="primary">"Add"</button>
      </footer>
    </form>
  </dialog.Dialog>
}

pub view GoodEditor(good: Good, is_in_use: Bool, on.close) {
  var draft = Draft.of(good.details)

  <dialog.Dialog aria-label="Edit {good.name()}" on.close={on.close()}>
    <form
      edits={edit @draft}
      key={good.id}
      on.submit={
        await Server.goods.update(good.id, form)
        on.close()
      }
    >
      <h2>"Edit {good.name()}"</h2>
      <GoodFields details={edit @draft} is_in_use={is_in_use}/>
      <footer>
        <button type="button" on.click={on.close()}>"Cancel"</button>
        <button class="primary">"Save"</button>
      </footer>
    </form>
  </dialog.Dialog>
}

view GoodFields(edit details: Draft<Details>, is_in_use: Bool) {
  <p class="muted">
    if is_in_use {
      "This has been in an offer, so only its picture can change. Old trades keep their meaning."
    } else {
      "Write it as you would in “3 bars of chocolate”. The words are fixed once it's been offered."
    }
  </p>
  <Field label="Name" placeholder="chocolate" value={edit @details.name} readonly={is_in_use}/>
  <div class="two-up">
    <Field label="Unit" placeholder="bar" value={edit @details.unit} readonly={is_in_use}/>
    <Field label="Plural" placeholder="bars" value={edit @details.units} readonly={is_in_use}/>
  </div>
  <fieldset class="pictures">
    <legend>"Picture"</legend>
    for picture in Picture.all key picture {
      <label>
        <input
          type="radio"
          aria-label={picture.name}
          value={picture}
          checked={edit @details.picture}
        />
        <span aria-hidden="true">{picture.emoji}</span>
      </label>
    }
  </fieldset>
}
