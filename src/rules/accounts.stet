// The two tables that have to agree with Stet's accounts: who has left, and who holds a link.
part of rules

pub fn check_accounts(after: State, edit tx: Tx) {
  tx.guard_rule(
    "the leavers are those whose accounts are disabled",
    lists_the_disabled(after, tx.members),
  )
  tx.guard_rule(
    "nobody holds a link to an account that's in use or outranks them",
    all_may_hold_their_links(after, tx.members),
  )
}

fn lists_the_disabled(after: State, crew: Members) -> Bool {
  crew.list().items.all(member => after.leavers.has(member.id) == member.disabled)
}

fn all_may_hold_their_links(after: State, crew: Members) -> Bool {
  after.link_holders.all().to_list().all(((invitee_id, holder_id)) => {
    holder = crew.get(holder_id) else return false
    invitee = crew.get(invitee_id) else return false
    invitee.invited and invitee.role <= holder.role
  })
}
