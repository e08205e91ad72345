// A station with no mail relay, where invitations are handed over.
import tasks
import test_tabs { BrowserTab, css, open_tab }
import server/scenarios {
  TestClient, anonymous, checkpoint, run_command, send_sigterm, start, wait,
}
import ../share/no_relay { no_reset_by_mail }
import ./account
import ./helpers {
  id_of, mailed_code, no_relay_settings, person_named, play_with, relay_settings, sign_in_by_form,
  signed_in,
}
import ./people
import ./reset
import ./roles { Role }

with scenarios, test_tabs

fn invite_by_form(tab: BrowserTab, name: Str) {
  tab.type("Their name", name)
  tab.type("Their email", "{name}@example.com")
  tab.click("Invite")
}

// The code in the link that the inviter is being shown.
fn shown_code(tab: BrowserTab) -> Text {
  [link] = tab.texts(css(".invitation-link")) else panic("no link is shown")
  Text(link.cut_text("/reset#").1 else panic("that isn't a link"))
}

test "the inviter is shown a link, once, and it lets one person choose a password" {
  play_with(no_relay_settings, () => {
    (office, since) = (signed_in("admin").open_tab("/people"), checkpoint())
    invite_by_form(office, "di")
    code = shown_code(office)
    expect not office.screen().contains("mailed")
    office.click("Done")
    expect not office.screen().contains(code)
    office.reload()
    expect office.is_visible("invited") and not office.screen().contains(code)

    dis = open_tab("/reset#{code}", browser: "Di's")
    dis.type("Password", "di's own password")
    dis.click("Set password")
    dis.click("Sign in with it")
    sign_in_by_form(dis, "di", "di's own password")
    expect dis.is_visible("The board")
    expect anonymous().send(Server.reset.set_password(code, "another-password")) fails _
    expect since.places_reached(code) == []
  })
}

// Each way of putting the app online that README.md gives.
test "however the server is set up, an invitation reaches one place, and its invitee can join" {
  has_relay = each(true, false)
  network: List<Text> = each(
    [],
    ["HOSTS=nas.lan", "STET_BEHIND_PROXY=none"],
    ["HOSTS=nas.lan", "STET_BEHIND_PROXY=none", "HOST=0.0.0.0"],
    ["HOSTS=nas.lan,127.0.0.1", "STET_BEHIND_PROXY=https"],
  )
  play_with(network + (if has_relay { relay_settings() } else { ["SMTP=none"] }), () => {
    (office, since) = (signed_in("admin").open_tab("/people"), checkpoint())
    invite_by_form(office, "di")
    code = if has_relay { mailed_code("di", since) } else { shown_code(office) }
    expect office.received_text().contains(code) == not has_relay
    expect office.screen().contains("mailed") == has_relay
    anonymous().send(Server.reset.set_password(code, "a-password"))
    expect signed_in("di").send(Server.account.my_name()) == "di"
    expect since.places_reached(code) == (if has_relay { [:mail("di@example.com")] } else { [] })
  })
}

fn invite(inviter: TestClient, name: Str, role: Role = :crew) -> Text {
  inviter.send(Server.people.invite_by_hand(name, "{name}@example.com", role))
}

// Returns whether the code was taken.
fn use_code(code: Str, password: Str = "a-password") -> Bool {
  anonymous().post_call(Server.reset.set_password(code, password)).status() == 200
}

fn joined_as(name: Str, role: Role) -> TestClient {
  expect use_code(invite(signed_in("admin"), name, role))
  signed_in(name)
}

test "only the latest invitation works, and only for a week" {
  play_with(no_relay_settings, () => {
    sam = joined_as("sam", :steward)
    (first, second, ivys) = (invite(sam, "hal"), invite(sam, "hal"), invite(sam, "ivy"))
    wait(167h)
    start([])
    expect not use_code(first) and use_code(second)
    wait(2h)
    expect not use_code(ivys)
  })
}

test "nobody is shown a link to an account that's in use, or one that outranks them" {
  play_with(no_relay_settings, () => {
    (admin, sam, di) = (signed_in("admin"), joined_as("sam", :steward), joined_as("di", :crew))
    guss = invite(admin, "gus", :admin)
    expect invite(admin, "di") fails _
    expect invite(admin, "admin", :admin) fails _
    expect invite(sam, "hal", :steward) fails _
    _ = invite(admin, "ivy", :steward)
    expect invite(sam, "ivy") fails e and e.kind is :forbidden
    expect invite(di, "hal") fails e and e.kind is :forbidden

    office = sam.open_tab("/people")
    taken = "That name or email address already has an account."
    for (name, why) in [
      ("di", taken),
      ("DI", taken),
      ("gus", "You don't have permission to do that."),
    ] {
      invite_by_form(office, name)
      expect office.is_visible(why) and office.count(css("dialog")) == 0
    }

    expect di.send(Server.account.my_name()) == "di" and use_code(guss)
    expect signed_in("gus").send(Server.account.is_admin())
  })
}

test "an invitation that's refused leaves the earlier one's role and link as they were" {
  play_with(no_relay_settings, () => {
    (admin, ann, _) = (signed_in("admin"), joined_as("ann", :admin), joined_as("Sam", :crew))
    first = invite(admin, "gus", :admin)
    expect ann.send(Server.people.invite_by_hand("Sam", "gus@example.com", :steward)) fails e
      and e.message == "Someone on the crew already has that name."
    expect person_named(admin, "gus") is some(gus) and gus.is_invited and gus.role is :admin
    expect use_code(first) and signed_in("gus").send(Server.account.is_admin())
  })
}

test "if someone is invited again as they join, only one of those happens" {
  play_with(no_relay_settings, () => {
    admin = signed_in("admin")
    code = invite(admin, "di")
    simulate(only: [], () => {
      replies = tasks.map_index(2, i => {
        if i == 0 {
          anonymous().post_call(Server.reset.set_password(code, "a-password"))
        } else {
          admin.post_call(Server.people.invite_by_hand("di", "di@example.com", :crew))
        }
      })

      expect replies.count(reply => reply.status() == 200) == 1
    })
  })
}

test "the link still reaches the inviter if the first reply is lost" {
  play_with(no_relay_settings, () => {
    office = signed_in("admin").open_tab("/people")
    office.set_network(:lost_reply(1))
    invite_by_form(office, "di")
    wait(10s)
    expect use_code(shown_code(office))
  })
}

test "no link is shown if there's a relay, or if its settings are wrong" {
  settings: List<Text> =
    each(relay_settings(), ["SMTP=log", "HOSTS=nas.lan", "STET_BEHIND_PROXY=none"], ["SMTP="])
  play_with(settings, () => {
    expect invite(signed_in("admin"), "di") fails e
      and e.message == "This site mails its invitations."
  })
}

test "SMTP=log prints no link once other machines can reach the server" {
  network: List<Text> = each(["HOSTS=nas.lan"], ["HOSTS=nas.lan", "HOST=0.0.0.0"])
  play_with(network + ["SMTP=log", "STET_BEHIND_PROXY=none"], () => {
    since = checkpoint()
    expect signed_in("admin").send(Server.people.invite("di", "di@example.com", :crew)) fails _
    expect anonymous().send(Server.reset.send_link("admin@example.com")) fails _
    wait(1m)
    expect since.places_reached("/reset#") == []
  })
}

test "an invitee can't be raised above whoever has their link, even once there's a relay" {
  play_with(no_relay_settings, () => {
    sams = invite(joined_as("sam", :steward), "hal")
    has_relay = each(false, true)
    if has_relay { start(relay_settings()) }
    (admin, since) = (signed_in("admin"), checkpoint())
    office = admin.open_tab("/people")
    office.click("Make hal@example.com admin")
    expect office.screen().contains("Someone of a lower rank has their link.")

    invite_by_form(office, "hal")
    code = if has_relay { mailed_code("hal", since) } else { shown_code(office) }
    admin.send(Server.people.set_role(id_of(admin, "hal"), :admin))
    expect not use_code(sams) and use_code(code)
    expect signed_in("hal").send(Server.account.is_admin())
  })
}

test "nor above an inviter who has since been lowered, even after a restart, until they join" {
  play_with(no_relay_settings, () => {
    (admin, sams) = (signed_in("admin"), invite(joined_as("sam", :steward), "hal"))
    admin.send(Server.people.set_role(id_of(admin, "sam"), :crew))
    start([])
    raising = Server.people.set_role(id_of(admin, "hal"), :steward)
    expect admin.send(raising) fails e
      and e.message.starts_with("Someone of a lower rank has their link.")
    expect use_code(sams)
    admin.send(raising)
    expect signed_in("hal").send(Server.account.is_steward())
  })
}

test "a link ends if whoever has it is lowered below its invitee, who can be invited again" {
  play_with(no_relay_settings, () => {
    (admin, ann) = (signed_in("admin"), joined_as("ann", :admin))
    (guss, hals, _) = (invite(ann, "gus", :admin), invite(ann, "hal"), invite(ann, "ivy", :admin))
    admin.send(Server.people.set_role(id_of(admin, "ann"), :steward))
    expect not use_code(guss) and use_code(hals)
    expect use_code(invite(admin, "gus", :admin))
    admin.send(Server.people.withdraw(id_of(admin, "ivy")))
  })
}

test "a forgotten password is reset by whoever runs the server, and not through the app" {
  play_with(no_relay_settings, () => {
    (name, role) = each(("di", Role.crew), ("ann", Role.admin))
    (old_session, sam) = (joined_as(name, role), joined_as("sam", :steward))
    tab = open_tab("/")
    tab.click("Forgot your password?")
    expect tab.is_visible(no_reset_by_mail) and tab.count(css("form")) == 0
    expect anonymous().send(Server.reset.send_link("{name}@example.com")) fails e
      and e.message == no_reset_by_mail

    send_sigterm()
    printed = run_command("reset-password {name.upper_ascii()}@example.com")
    password = printed.stdout.trim().cut_last(' ').1 else never
    expect printed.exit_code == 0 and not printed.stderr.contains(password)
    start([])
    expect old_session.send(Server.account.my_name()) fails e and e.kind is :signed_out
    expect anonymous().send(Server.account.sign_in("{name}@example.com", "a-password")) fails _
    expect invite(sam, name) fails _

    tab.visit("/account")
    sign_in_by_form(tab, name, password)
    tab.type("Current password", password)
    tab.type("New password", "a-password")
    tab.click("Change password")
    start([])
    expect signed_in(name).send(Server.account.is_admin()) == (role is :admin)
  })
}

test "the command says why it can't reset a password, and then changes none" {
  play_with(no_relay_settings, () => {
    (admin, di, _) = (signed_in("admin"), joined_as("di", :crew), joined_as("lee", :crew))
    admin.send(Server.people.set_disabled(id_of(admin, "lee"), true))
    hals = invite(admin, "hal")
    send_sigterm()
    for (arguments, why) in [
      ("", "Give one address"),
      ("di@example.com hal@example.com", "Give one address"),
      ("dy@example.com", "Nobody has that address."),
      ("hal@example.com", "They haven't joined yet."),
      ("lee@example.com", "They're disabled."),
    ] {
      printed = run_command("reset-password {arguments}")
      expect (printed.exit_code, printed.stdout) == (1, "") and printed.stderr.contains(why)
    }

    start([])
    expect di.send(Server.account.my_name()) == "di" and use_code(hals)
  })
}

type Inviter = ann | bo
type Invitee = gus | hal

type Event =
  | invite(Inviter, Invitee, Role)
  | set_inviters_role(Inviter, Role)
  | set_invitees_role(Invitee, Role)
  | disable_and_enable(Invitee)
  | withdraw(Invitee)
  | join(Invitee)

type Events = List<Event> where it.size <= 8

// Ann starts as an admin who has invited another, and Bo as a steward who has invited crew.
const opening: Events = [:invite(:ann, :gus, :admin), :invite(:bo, :hal, :crew)]

// Each inviter keeps every link that they're shown, and tries them all at the end.
test "no link that someone kept opens an account that's in use, or outranks them" (events: Events) {
  set_time_limit(2m)
  play_with(no_relay_settings, () => {
    (admin, inviters) = (signed_in("admin"), [joined_as("ann", :admin), joined_as("bo", :steward)])
    var kept = List<(Inviter, Invitee, Text)>(), has_joined = Set<Text>()
    for event in opening + events {
      match event {
        :invite(by, whom, role) => {
          kept.push((by, whom, invite(inviters[Int(by)], whom.name, role) catch _ { continue }))
        }
        :set_inviters_role(whom, role) => {
          admin.send(Server.people.set_role(id_of(admin, whom.name), role))
        }
        :set_invitees_role(whom, role) => if person_named(admin, whom.name) is some(person) {
          expect admin.post_call(Server.people.set_role(person.id, role)).status() is 200 | 400
        }
        :disable_and_enable(whom) => if person_named(admin, whom.name) is some(person) {
          for is_off in [true, false] { admin.send(Server.people.set_disabled(person.id, is_off)) }
        }
        :withdraw(whom) => if person_named(admin, whom.name) is some(person) and person.is_invited {
          admin.send(Server.people.withdraw(person.id))
        }
        :join(whom) => if kept.last_where(it => it.1 == whom) is some(link) and use_code(link.2) {
          has_joined.add(whom.name)
        }
      }
    }

    for (by, whom, code) in kept {
      if not use_code(code, "the inviter's password") { continue }
      (holder, invitee) =
        (person_named(admin, by.name) else never, person_named(admin, whom.name) else never)
      expect not has_joined.has(whom.name) and invitee.role.rank() <= holder.role.rank()
      has_joined.add(whom.name)
    }
  })
}
