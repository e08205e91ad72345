// Joining, signing in, and a user's own account.
import calls { Edit }
import error
import server/backend { Password, Session, User }
import ../share/joining { anyone_may_join }
import ../share/name { Name }
import ./account_mail
import ./mail_settings
import ./roles { Role }
import ./spelling
import ./state { database, State }

pub type UserName = state.UserName

pub fn name_of(db: State, user_id: Str) -> Name { Name(db.names.get(user_id) else "") }

export query my_name(user: User, db: State) -> UserName {
  db.names.get(user.id) else fail calls.not_found()
}

export mutation rename(user: User, edit db: State, name: Edit<UserName>) -> UserName {
  typed = name.over(db.names.get(user.id) else fail calls.not_found())
  check_name_is_free(db, user.id, typed)
  db.names.put(user.id, typed)
  typed
}

// People go by the name on an offer to find whom to swap with, so nobody may take another's,
// or hide their own.
pub fn check_name_is_free(db: State, user_id: Str, name: Str) {
  spelling.check_legible(name, "name")
  if is_name_taken(db, user_id, name) {
    fail calls.invalid("Someone on the crew already has that name.", field: "name")
  }
}

pub fn is_name_taken(db: State, user_id: Str, name: Str) -> Bool {
  key = spelling.key(name)
  for row in db.names.all() {
    if row.key() != user_id and spelling.key(row.value()) == key { return true }
  }

  false
}

// Without a relay, invitations are handed over, and no link can replace a forgotten password.
export query has_no_relay(_: User?) -> Bool by anyone { mail_settings.has_no_relay() }

export query is_steward(user: User) -> Bool { user.role >= Role.steward.rank() }
export query is_admin(user: User) -> Bool { user.role >= Role.admin.rank() }

// The page calls this twice: the first call mails a code, and the second brings it. Without that, a
// stranger could take someone's address, and be given their records by staff who go by it. The
// function that's passed last runs in the transaction that adds the user. It can refuse them or
// save rows.
export mutation join(
  edit session: Session,
  name: UserName,
  email: Text,
  password: Password,
  code: Text?,
) by anyone {
  safe to repeat

  if not anyone_may_join { fail calls.forbidden("You need an invitation to join.") }
  account_mail.check_can_send()
  backend.sign_up_with_code(edit session, email, password, code, database, (draft, user) => {
    check_name_is_free(draft.state, user.id, name) catch _ {
      fail error.bad_request("Choose another name.")
    }

    draft.state.names.insert(user.id, name)
  })
}

export mutation sign_in(edit session: Session, email: Text, password: Password) by anyone {
  safe to repeat

  backend.sign_in(edit session, email, password, database)
}

export mutation change_password(
  edit session: Session,
  user: User,
  old_password: Password,
  new_password: Password,
) {
  backend.change_password(edit session, user, old_password, new_password, database, (_, _) => {})
}
