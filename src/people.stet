// What staff and admins do to other people's accounts. Each can change those of a lower rank, and
// admins can also demote or disable each other. Nobody can change their own, so an admin is always
// left.
//
// Nothing here sets a password or an address, since whoever can do that can sign in as anyone, and
// read what's private to them. People choose their own passwords, by a link that's mailed to them.
// With no relay, their inviter is shown it instead, and could use it first.
import calls
import server/backend { After, ShownOnce, Staff, Tx }
import server/members
import ../share/name { Name }
import ./account
import ./account { UserName }
import ./account_mail
import ./dealing
import ./invitations { ByHand, ByMail, Invitation }
import ./mail_settings
import ./offers
import ./roles
import ./roles { Role }
import ./state { database, State }

pub data Person {
  key id: Text,
  name: Name,
  email: Text,
  role: Role,
  is_invited: Bool,
  is_disabled: Bool,
  may_change: Bool,
}

export query list(staff: Staff) -> List<Person> {
  database.members().list().items.map(member => Person {
    id: member.id,
    name: account.name_of(database.state(), member.id),
    email: member.name,
    role: roles.with_rank(member.role),
    is_invited: member.invited,
    is_disabled: member.disabled,
    may_change: member.role < staff.role
      or (member.role == staff.role and staff.role >= Role.admin.rank() and member.id != staff.id),
  })
}

// Adds a member, and mails them a link. Until they've used it, inviting them again sends a new one.
// Checking the mail settings needs a port, which a transaction can't use. So this returns `After`,
// and the transaction is in invitations.stet.
export mutation invite(_: Staff, name: UserName, email: Text, role: Role) -> After<ByMail, ()> {
  account_mail.check_can_send()
  After(ByMail { invitation: Invitation { name, email, role } })
}

// The same at a station with no relay. It returns the link's code, for the inviter to hand over.
export mutation invite_by_hand(
  _: Staff,
  name: UserName,
  email: Text,
  role: Role,
) -> After<ByHand, ShownOnce> {
  if not mail_settings.has_no_relay() { fail calls.forbidden("This site mails its invitations.") }
  After(ByHand { invitation: Invitation { name, email, role } })
}

// Removes someone who hasn't accepted, which ends their link and frees their address.
export mutation withdraw(staff: Staff, edit db: State, edit tx: Tx, id: Text) {
  members.withdraw_invitation(edit tx, id, members.as_staff(staff), database)
  db.names.remove(id)
  db.leavers.remove(id)
  invitations.forget_link(edit db, id)
}

export mutation set_role(staff: Staff, edit db: State, edit tx: Tx, id: Text, role: Role) {
  roles.check_at_least(staff.role, :admin)
  members.set_role(edit tx, id, role.rank(), members.as_staff(staff), database)
  invitations.review_links(staff, edit db, edit tx, changed_id: id)
}

// For someone who has left. They're signed out and can't sign in. Their open offers are taken down,
// and their trades stay.
export mutation set_disabled(
  staff: Staff,
  edit db: State,
  edit tx: Tx,
  id: Text,
  is_disabled: Bool,
) {
  claim if succeeds and is_disabled { dealing.has_no_open_offer(db, id) }
  claim if succeeds { dealing.keeps_others_offers(old db, db, id) }

  // This is what the rule against trading with someone who has left goes by.
  claim if succeeds and is_disabled { members.disable(id: id) returned _ }
  claim if succeeds { db.leavers.has(id) == is_disabled }

  if is_disabled {
    members.disable(edit tx, id, members.as_staff(staff), database)
    offers.take_down_all(edit db, id, steward_id: tx.user_id, now: tx.now)
  } else {
    members.enable(edit tx, id, members.as_staff(staff), database)
  }

  set_left(edit db, id, is_disabled)
}

pub fn set_left(edit db: State, id: Str, has_left: Bool) {
  if db.leavers.has(id) == has_left { return }
  if has_left { db.leavers.insert(id, ()) } else { db.leavers.remove(id) }
}
