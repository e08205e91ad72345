// `reset-password EMAIL`, which whoever runs the server gives in place of starting it. It's how a
// forgotten password is replaced where no link can be mailed. No route may do this, since whoever
// does it can sign in as that person.
import codec
import system
import server/members
import server/rules
import ./state { database }

// Prints the new password, and returns the exit code.
pub fn run(arguments: [system.Setting]) -> u8 {
  [email] = arguments else return refuse("Give one address, as in: reset-password di@example.com")
  member = database.members().any_by_name(email) else return refuse("Nobody has that address.")
  if member.invited {
    return refuse("They haven't joined yet. Invite them again instead.")
  }

  if member.disabled {
    return refuse("They're disabled. Enable them under People first.")
  }

  // Clearing it, to give them a link, would let a steward invite them again and take the account.
  password = codec.hex(Random.bytes(10))
  hash = members.hash_password(password, database)
  database.change(rules.no_caller(), (_, tx) => {
    members.set_password(edit tx, member.id, hash, members.allowed_by_app(), database)
  })

  Console.print("The password for {member.name} is now: {password}")
  0
}

fn refuse(reason: LogLine) -> u8 {
  Log.line(reason)
  1
}
