// The stewards' list of accounts. For anyone else the query is refused, and they get the error
// page.
import avatar { Avatar }
import browser
import widgets/dialog
import widgets/toasts
import ../../src/account { UserName }
import ../../src/people { Person }
import ../../src/roles { Role }
import ./layout { Field }
import ./shell { Shell }

view PeopleScreen() at "/people" in Shell {
  live everyone = await Server.people.list()
  live is_admin = await Server.account.is_admin()
  live has_no_relay = await Server.account.has_no_relay()

  <title>"People"</title>
  <header>
    <hgroup>
      <h1>"People"</h1>
      <p>"Only those who are invited can see the board or trade on it."</p>
    </hgroup>
  </header>
  <div class="with-aside">
    <ul class="list">
      for person in @everyone { <PersonRow person={person} is_admin={@is_admin}/> }
    </ul>
    <InviteForm is_admin={@is_admin} has_no_relay={@has_no_relay}/>
  </div>
}

data HandedLink { email: Text, code: Text }

view InviteForm(is_admin: Bool, has_no_relay: Bool) {
  var handed: HandedLink? = none

  fn invite(name: UserName, email: Text, role: Role) {
    if has_no_relay {
      @handed = HandedLink { email, code: await Server.people.invite_by_hand(name, email, role) }
    } else {
      await Server.people.invite(name, email, role)
      toasts.show("They've been mailed a link to choose a password.", kind: :success)
    }
  }

  <form
    class="card"
    on.submit={
      await invite(form)
      form.reset()
    }
  >
    <h2>"Invite someone"</h2>
    <Field label="Their name" name="name" required autocomplete="off"/>
    <Field label="Their email" name="email" type="email" required autocomplete="off"/>
    <label>
      "Their role"
      <select name="role">
        for role in Role.all.filter(it => is_admin or it is :crew) key role {
          <option value={role}>{role.name}</option>
        }
      </select>
    </label>
    if is_admin {
      <small class="muted">
        "A steward keeps the goods and invites crew. An admin also gives out roles, and can demote or disable you."
      </small>
    }
    <button class="primary">"Invite"</button>
  </form>
  if @handed is some(link) { <LinkDialog link={link} on.close={@handed = none}/> }
}

view LinkDialog(link: HandedLink, on.close) {
  <dialog.AlertDialog aria-label="Hand over this link" on.close={on.close()}>
    <h2>"Hand over this link"</h2>
    <p>"It lets them choose a password, and then sign in as {link.email}."</p>
    <p><code class="invitation-link">"{browser.window.origin}/reset#{link.code}"</code></p>
    <p class="muted">
      "It works once, within a week, for whoever opens it first. It won't be shown again, but inviting them again gives a new one."
    </p>
    <footer><button class="primary" on.click={on.close()}>"Done"</button></footer>
  </dialog.AlertDialog>
}

view PersonRow(person: Person, is_admin: Bool) {
  <li tabindex="-1">
    <Avatar name={Str(person.name)}/>
    <div class="who">
      <span>
        <strong>"{person.name} "</strong>
        if person.role is not :crew { <span class="badge primary">{person.role.name}</span> }
        if person.is_invited { <span class="badge">"invited"</span> }
        if person.is_disabled { <span class="badge danger">"disabled"</span> }
      </span>
      <small>{person.email}</small>
    </div>
    if person.may_change { <PersonButtons person={person} is_admin={is_admin}/> }
  </li>
}

view PersonButtons(person: Person, is_admin: Bool) {
  live verb = if person.is_disabled { "Enable" } else { "Disable" }

  action set_disabled(is_disabled: Bool) {
    skip if running

    detail = "They're signed out, and their open offers are taken down. Their trades stay."
    if is_disabled
        and not await dialog.confirm(
          "Disable {person.name}?",
          detail,
          accept: "Disable",
          is_destructive: true,
        ) {
      return
    }

    await Server.people.set_disabled(person.id, is_disabled)
  }

  <span class="row">
    for role in Role.all.filter(it => is_admin and it != person.role) key role {
      <button
        class="small"
        aria-label="Make {person.email} {role.name}"
        on.click={await Server.people.set_role(person.id, role)}
      >
        "Make {role.name}"
      </button>
    }
    <button
      class="small"
      aria-label="{@verb} {person.email}"
      on.click={set_disabled(not person.is_disabled)}
    >
      {@verb}
    </button>
    if person.is_invited {
      <button
        class="small"
        aria-label="Delete {person.email}"
        on.click={await Server.people.withdraw(person.id)}
      >
        "Delete"
      </button>
    }
  </span>
}
