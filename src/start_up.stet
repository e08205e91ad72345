// The changes that main makes to the accounts, before the server takes any request.
import server/members
import server/rules
import ./account
import ./people
import ./roles { Role }
import ./state { database, State, UserName }

// If the role went to whoever joined first, a stranger could take over a new server. If no admin
// can sign in, a new ADMIN_EMAIL adds another, who can then disable the old ones.
pub fn add_first_admin() {
  members.add_admin_from_env_with(
    "ADMIN_EMAIL",
    "ADMIN_PASSWORD",
    database,
    Role.admin.rank(),
    (draft, admin) => {
      draft.state.names.insert(admin.id, admin_name(draft.state, admin.id))
    },
  )
}

// The first of "Admin", "Admin (2)" and so on that nobody has.
fn admin_name(db: State, admin_id: Str) -> UserName {
  var name: UserName = "Admin", number = 1
  while account.is_name_taken(db, admin_id, name) {
    number += 1
    name = "Admin ({number})"
  }

  name
}

// An earlier release disabled people without listing them in `leavers`. No other change can be
// saved until they are.
pub fn list_earlier_leavers() {
  database.change(rules.no_caller(), (db, tx) => {
    for member in tx.members.list().items { people.set_left(edit db, member.id, member.disabled) }
  })
}
