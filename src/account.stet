// Signing in, and a user's own account.
import calls { Edit }
import server/backend { Password, Session, User }
import ../share/name { Name }
import ./mail_settings
import ./roles { Role }
import ./spelling
import ./state { database, State }

pub type UserName = state.UserName

pub fn name_of(db: State, user_id: Str) -> Name { Name(db.names.get(user_id) else "") }

export query my_name(user: User, db: State) -> UserName {
  db.names.get(user.id) else fail calls.not_found()
}

export mutation rename(user: User, edit db: State, name: Edit<UserName>) -> UserName {
  typed = name.over(db.names.get(user.id) else fail calls.not_found())
  check_name(db, user.id, typed)
  db.names.put(user.id, typed)
  typed
}

// People go by the name on an offer to find whom to swap with, so it has to be legible, and nobody
// else's.
pub fn check_name(db: State, user_id: Str, name: Str) {
  spelling.check_legible(name, "name")
  if is_name_taken(db, user_id, name) {
    fail calls.invalid("Someone on the crew already has that name.", field: "name")
  }
}

pub fn is_name_taken(db: State, user_id: Str, name: Str) -> Bool {
  key = spelling.key(name)
  for row in db.names.all() {
    if row.key() != user_id and spelling.key(row.value()) == key { return true }
  }

  false
}

// Without a relay, invitations are handed over, and no link can replace a forgotten password.
export query has_no_relay(_: User?) -> Bool by anyone { mail_settings.has_no_relay() }

export query is_steward(user: User) -> Bool { user.role >= Role.steward.rank() }
export query is_admin(user: User) -> Bool { user.role >= Role.admin.rank() }

// This always refuses, and the page never calls it. The rates have to come from the crew's own
// trades, and a stranger with two accounts could set them all.
//
// The parameters let a call get as far as the refusal. Without them, it would be turned away for
// its unknown fields, or for a session that has ended.
export mutation join(
  edit _session: Session,
  name: UserName,
  email: Text,
  password: Password,
  code: Text?,
) by anyone {
  safe to repeat

  _ = (name, email, password, code)
  fail calls.forbidden("You need an invitation to join.")
}

export mutation sign_in(edit session: Session, email: Text, password: Password) by anyone {
  safe to repeat

  backend.sign_in(edit session, email, password, database)
}

export mutation change_password(
  edit session: Session,
  user: User,
  old_password: Password,
  new_password: Password,
) {
  backend.change_password(edit session, user, old_password, new_password, database, (_, _) => {})
}
