// What staff and admins do to other people's accounts. Each can change those of a lower rank, and
// admins can also demote or disable each other. Nobody can change their own, so an admin is always
// left.
//
// Nothing here sets a password or an address, since whoever can do that can sign in as anyone, and
// read what's private to them. People choose their own passwords, by a link that's mailed to them.
// With no relay, their inviter is shown it instead, and could use it first.
import calls
import server/backend { After, ShownOnce, Staff, Tx }
import server/members
import server/password_reset
import server/rules
import ../share/name { Name }
import ./account
import ./account { UserName }
import ./account_mail
import ./dealing
import ./mail_settings
import ./offers
import ./roles
import ./roles { Role }
import ./state { database, State }

// If the role went to whoever joined first, a stranger could take over a new server. If no admin
// can sign in, a new ADMIN_EMAIL adds another, who can then disable the old ones.
pub fn add_first_admin() {
  members.add_admin_from_env_with(
    "ADMIN_EMAIL",
    "ADMIN_PASSWORD",
    database,
    Role.admin.rank(),
    (draft, admin) => {
      draft.state.names.insert(admin.id, admin_name(draft.state, admin.id))
    },
  )
}

// The first of "Admin", "Admin (2)" and so on that nobody has.
fn admin_name(db: State, admin_id: Str) -> UserName {
  var name: UserName = "Admin", number = 1
  while account.is_name_taken(db, admin_id, name) {
    number += 1
    name = "Admin ({number})"
  }

  name
}

// An earlier release disabled people without listing them in `leavers`. No other change can be
// saved until they are.
pub fn list_earlier_leavers() {
  database.change(rules.no_caller(), (db, tx) => {
    for member in tx.members.list().items { set_left(edit db, member.id, member.disabled) }
  })
}

fn set_left(edit db: State, id: Str, has_left: Bool) {
  if db.leavers.has(id) == has_left { return }
  if has_left { db.leavers.insert(id, ()) } else { db.leavers.remove(id) }
}

pub data Person {
  key id: Text,
  name: Name,
  email: Text,
  role: Role,
  is_invited: Bool,
  is_disabled: Bool,
  may_change: Bool,
}

export query list(staff: Staff) -> List<Person> {
  database.members().list().items.map(member => Person {
    id: member.id,
    name: account.name_of(database.state(), member.id),
    email: member.name,
    role: roles.with_rank(member.role),
    is_invited: member.invited,
    is_disabled: member.disabled,
    may_change: member.role < staff.role
      or (member.role == staff.role and staff.role >= Role.admin.rank() and member.id != staff.id),
  })
}

// Adds a member, and mails them a link. Until they've used it, inviting them again sends a new one.
// Checking the mail settings needs a port, which a transaction can't use. So this returns `After`,
// and Invitation's `save` is the transaction.
export mutation invite(_: Staff, name: UserName, email: Text, role: Role) -> After<Invitation, ()> {
  account_mail.check_can_send()
  After(Invitation { name, email, role })
}

data Invitation { name: UserName, email: Text, role: Role }

Invitation is backend.Change {
  fn save(self, staff: Staff, edit db: State, edit tx: Tx) {
    @check_role(staff)
    member = password_reset.invite(edit tx, @email, members.as_staff(staff), database)
    @set_role_and_name(staff, edit db, edit tx, member.id)
    db.link_holders.remove(member.id)
  }
}

// The same at a station with no relay. It returns the link's code, for the inviter to hand over.
export mutation invite_by_hand(
  _: Staff,
  name: UserName,
  email: Text,
  role: Role,
) -> After<HandedInvitation, ShownOnce> {
  if not mail_settings.has_no_relay() { fail calls.forbidden("This site mails its invitations.") }
  After(HandedInvitation { invitation: Invitation { name, email, role } })
}

data HandedInvitation { invitation: Invitation }

HandedInvitation is backend.Change {
  fn save(self, staff: Staff, edit db: State, edit tx: Tx) -> ShownOnce {
    @invitation.check_role(staff)

    // Stet only lets one admin renew another's invitation by mail, unless they lower its role
    // first.
    if tx.members.by_name(@invitation.email) is some(earlier) and earlier.invited {
      members.set_role(edit tx, earlier.id, Role.crew.rank(), members.as_staff(staff), database)
    }

    (member, code) =
      password_reset.invite_by_hand(edit tx, @invitation.email, members.as_staff(staff), database)
    @invitation.set_role_and_name(staff, edit db, edit tx, member.id)
    db.link_holders.put(member.id, staff.id)
    backend.show_once(code)
  }
}

fn Invitation.check_role(self, staff: Staff) {
  if @role is not :crew { roles.check_at_least(staff.role, :admin) }
}

fn Invitation.set_role_and_name(self, staff: Staff, edit db: State, edit tx: Tx, id: Str) {
  members.set_role(edit tx, id, @role.rank(), members.as_staff(staff), database)
  account.check_name_is_free(db, id, @name)
  db.names.put(id, @name)
}

// Removes someone who hasn't accepted, which ends their link and frees their address.
export mutation withdraw(staff: Staff, edit db: State, edit tx: Tx, id: Text) {
  members.withdraw_invitation(edit tx, id, members.as_staff(staff), database)
  db.names.remove(id)
  db.leavers.remove(id)
  db.link_holders.remove(id)
}

// Whoever was shown a link could still use it, so it mustn't come to outrank them. Its invitee
// can't be raised above them, and it ends if they're lowered below its invitee.
export mutation set_role(staff: Staff, edit db: State, edit tx: Tx, id: Text, role: Role) {
  roles.check_at_least(staff.role, :admin)
  members.set_role(edit tx, id, role.rank(), members.as_staff(staff), database)
  for (invitee_id, holder_id) in db.link_holders.all().to_list() {
    if rank_of(tx, invitee_id) <= rank_of(tx, holder_id) { continue }
    if invitee_id == id {
      fail calls.invalid(
        "Someone of a lower rank has their link. Invite them again with that role, or wait until they've joined."
      )
    }

    members.end_sessions(edit tx, invitee_id, members.as_staff(staff), database)
    db.link_holders.remove(invitee_id)
  }
}

fn rank_of(tx: Tx, id: Str) -> Int {
  tx.members.get(id)?.role
    else panic("a link's row goes with its invitee, and nobody else is removed")
}

// For someone who has left. They're signed out and can't sign in. Their open offers are taken down,
// and their trades stay.
export mutation set_disabled(
  staff: Staff,
  edit db: State,
  edit tx: Tx,
  id: Text,
  is_disabled: Bool,
) {
  claim if succeeds and is_disabled { dealing.has_no_open_offer(db, id) }
  claim if succeeds { dealing.keeps_others_offers(old db, db, id) }

  // This is what the rule against trading with someone who has left goes by.
  claim if succeeds and is_disabled { members.disable(id: id) returned _ }
  claim if succeeds { db.leavers.has(id) == is_disabled }

  if is_disabled {
    members.disable(edit tx, id, members.as_staff(staff), database)
    offers.take_down_all(edit db, id, steward_id: tx.user_id, now: tx.now)
  } else {
    members.enable(edit tx, id, members.as_staff(staff), database)
  }

  set_left(edit db, id, is_disabled)
}
