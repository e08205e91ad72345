// Inviting someone, and what becomes of their link. The exports that call this are in people.stet.
import calls
import error
import server/backend { ShownOnce, Staff, Tx }
import server/members
import server/password_reset
import ./account
import ./roles
import ./roles { Role }
import ./state { database, State, UserName }

// ## Inviting

pub data Invitation { name: UserName, email: Text, role: Role }

pub data ByMail { invitation: Invitation }

pub ByMail is backend.Change {
  fn save(self, staff: Staff, edit db: State, edit tx: Tx) {
    @invitation.save(staff, edit db, edit tx, mail_link)
  }
}

// Its result is the link's code, for the inviter to hand over.
pub data ByHand { invitation: Invitation }

pub ByHand is backend.Change {
  fn save(self, staff: Staff, edit db: State, edit tx: Tx) -> ShownOnce {
    @invitation.save(staff, edit db, edit tx, hand_over_link)
  }
}

// `give_link` adds an account for the address, or ends the earlier link of one that's still
// invited. It returns the account's id, and the inviter's reply. If any step is refused, all of
// them are undone.
fn Invitation.save<Reply: Owned>(
  self,
  staff: Staff,
  edit db: State,
  edit tx: Tx,
  give_link: fn(Staff, edit State, edit Tx, Str) -> (Text, Reply) fails error.Error,
) -> Reply {
  if @role is not :crew { roles.check_at_least(staff.role, :admin) }
  (id, reply) = give_link(staff, edit db, edit tx, @email)
  members.set_role(edit tx, id, @role.rank(), members.as_staff(staff), database)
  account.check_name(db, id, @name)
  db.names.put(id, @name)
  reply
}

// ## The life of a link
// Whoever is shown a link to hand over could use it themselves, so its invitee must never outrank
// them. `link_holders` says who they are, and only the functions below edit it. A row begins when a
// link is handed over, and lasts until:
// - the invitee is invited again, by hand or by mail;
// - they join, or their invitation is withdrawn; or
// - the holder is lowered below them.

fn hand_over_link(staff: Staff, edit db: State, edit tx: Tx, email: Str) -> (Text, ShownOnce) {
  make_renewable(staff, edit tx, email)
  (invitee, code) = password_reset.invite_by_hand(edit tx, email, members.as_staff(staff), database)
  db.link_holders.put(invitee.id, staff.id)
  (invitee.id, backend.show_once(code))
}

// Stet only hands over a link to someone whose rank is below the inviter's, so one admin couldn't
// renew the invitation of another. But an admin may demote another, so this makes the invitee crew
// for the moment. `Invitation.save` then gives them their role, before anything is saved.
fn make_renewable(staff: Staff, edit tx: Tx, email: Str) {
  if tx.members.by_name(email) is some(earlier) and earlier.invited {
    members.set_role(edit tx, earlier.id, Role.crew.rank(), members.as_staff(staff), database)
  }
}

// Nobody is shown this link, and it ends any that someone was.
fn mail_link(staff: Staff, edit db: State, edit tx: Tx, email: Str) -> (Text, ()) {
  invitee = password_reset.invite(edit tx, email, members.as_staff(staff), database)
  forget_link(edit db, invitee.id)
  (invitee.id, ())
}

// For a link that has just been used, or that Stet has just ended.
pub fn forget_link(edit db: State, invitee_id: Str) { db.link_holders.remove(invitee_id) }

// This follows a change to someone's role. It refuses one that raises an invitee above their link's
// holder, and ends each link whose holder has been lowered below its invitee.
pub fn review_links(staff: Staff, edit db: State, edit tx: Tx, changed_id: Str) {
  for (invitee_id, holder_id) in db.link_holders.all().to_list() {
    if rank_of(tx, invitee_id) <= rank_of(tx, holder_id) { continue }
    if invitee_id == changed_id {
      fail calls.invalid(
        "Someone of a lower rank has their link. Invite them again with that role, or wait until they've joined."
      )
    }

    // Signing someone out everywhere ends their link too.
    members.end_sessions(edit tx, invitee_id, members.as_staff(staff), database)
    forget_link(edit db, invitee_id)
  }
}

fn rank_of(tx: Tx, id: Str) -> Int {
  tx.members.get(id)?.role
    else panic("a link's row goes with its invitee, and nobody else is removed")
}
