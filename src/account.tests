import test_tabs { BrowserTab, css, open_tab }
import server/scenarios {
  Checkpoint, TestClient, anonymous, as_user, becomes_true, checkpoint, last_as_reply, wait,
}
import ./helpers {
  amend, ask, chars_with, correct_to, counter, disguises, joined, no_relay_settings, play,
  play_stocked, play_with, post, relay_settings, sign_in_by_form, signed_in,
}
import ./offers
import ./people
import ./trades

test "signing in takes the right password, which its owner can change" with scenarios, test_tabs {
  play(() => {
    (_, tab) = (joined("ann"), open_tab("/"))
    sign_in_by_form(tab, "ann", "a-wrong-one")
    expect tab.is_visible("Those details don't match an account.")
    sign_in_by_form(tab, "ann", "a-password")
    tab.visit("/account")
    tab.type("Current password", "a-password")
    tab.type("New password", "another-password")
    tab.click("Change password")
    expect tab.is_visible("Your password has been changed.")
  })
}

test "a visitor can only sign in, and a call to join is refused, with mail or without"
    with scenarios, test_tabs {
  play_with(each(relay_settings(), no_relay_settings), () => {
    (tab, since) = (open_tab("/"), checkpoint())
    expect tab.texts(css("button")) == ["Sign in"]
    expect tab.texts(css("form + small")) == ["New on station? Ask the steward for an invitation."]

    // This is written out, since a typed call would follow a parameter that was renamed.
    details = `"name": "bo", "email": "bo@example.com", "password": "a-password"`
    for code in ["", `, "code": ""`, `, "code": "k7qm-2x9d-ht4b"`] {
      reply = anonymous().post("/_calls/account/join", "\{{details}{code}}")
      expect reply.status() == 403 and reply.contains("You need an invitation to join.")
    }

    wait(1m)
    expect since.outgoing_calls("MAIL bo@example.com").is_empty()
    expect anonymous().send(Server.account.sign_in("bo@example.com", "a-password")) fails _
    expect signed_in("admin").send(Server.people.list()).map(it => it.name) == ["Admin"]
  })
}

test "someone can change their name, but not to another's" with scenarios, test_tabs {
  play(() => {
    (ann, _) = (joined("ann"), joined("bo"))
    tab = ann.open_tab("/account")
    tab.type("Your name on the board", " BO")
    tab.click("Change name")
    expect tab.is_visible("Someone on the crew already has that name.")
    tab.type("Your name on the board", "Ann Larsen")
    tab.click("Change name")
    expect ann.send(Server.account.my_name()) == "Ann Larsen"
    expect signed_in("admin")
        .send(Server.people.invite("ann larsen", "al@example.com", :crew)) fails e
      and e.message == "Someone on the crew already has that name."
  })
}

// A browser draws each of these just as it does "Ann Larsen".
test "nor to one that looks just like another's" with scenarios {
  play(() => {
    (ann, bo) = (joined("ann"), joined("bo"))
    _ = ann.send(Server.account.rename(Edit.of("ann", "Ann Larsen")))
    for name in ["Ann  Larsen", "Ann\u{a0}Larsen", "Ann Larsen\u{200b}", "Ann Lar\u{ad}sen"] {
      expect bo.send(Server.account.rename(Edit.of("bo", name))) fails e
        and e.message == "Someone on the crew already has that name."
      expect signed_in("admin").send(Server.people.invite(name, "al@example.com", :crew)) fails e
        and e.message == "Someone on the crew already has that name."
    }
  })
}

// The last is drawn as "ann", and turns the "12 bars" that follow it into "srab 21".
test "nor to one that's invisible, or is drawn backward" with scenarios {
  play(() => {
    bo = joined("bo")
    for name in ["\u{200e}", "\u{3164}", "\u{202e}nna"] {
      expect bo.send(Server.account.rename(Edit.of("bo", name))) fails e
        and e.message == "That has hidden characters in it. Type it afresh."
    }
  })
}

fn may_be_called(name: Str) -> Bool {
  var db = State {}
  db.names.insert("ann", "Ann Larsen")
  check_name(db, "bo", name) catch _ { return false }
  true
}

test "no space, invisible character or change of typeface makes a taken name free" {
  expect disguises("Ann", "Larsen").first_where(name => may_be_called(name)) is none
  expect not may_be_called(each("Ａｎｎ Larsen", "𝖠𝗇𝗇 Larsen"))
}

test "no name is invisible, or has a character that reorders or hides what follows it" {
  expect chars_with("Default_Ignorable_Code_Point").first_where(c => may_be_called("{c}")) is none
  controls = chars_with("Bidi_Control") + chars_with("Cc")
  expect controls.filter(c => may_be_called("Bo{c} Lund")) == []
}

test "a name that looks different is free, in any script" {
  name = each("Anna Larsen", "Ann Larsén", "Ann Larsen 2", "李娜", "علی\u{200c}رضا", "👩\u{200d}🔬")
  expect may_be_called(name)
}

test "a long name leaves the top bar on one line" with scenarios, test_tabs {
  play(() => {
    admin = signed_in("admin")
    _ = admin.send(
      Server.account.rename(Edit.of("Admin", "Dr. María Fernanda Gutiérrez de la Cruz"))
    )
    tab = admin.open_tab("/")
    tab.resize(1080, 800)
    expect tab.bounding_box(css(".brand")).height <= tab.bounding_box(css(".shell > header")).height
  })
}

test "the longest name fits on every screen that shows it" with scenarios, test_tabs {
  set_time_limit(5m)
  play_stocked(() => {
    (admin, bo) = (signed_in("admin"), joined("bo"))
    _ = admin.send(Server.account.rename(Edit.of("Admin", "W".repeat(100))))
    _ = bo.send(Server.account.rename(Edit.of("bo", "M".repeat(100))))
    [traded, open, missed] = [1, 2, 3].map(bars => post(bo, bars, "chocolate", 1, "tea")) else never
    for id in [open, missed] { counter(admin, id, 5, 1) }
    admin.send(Server.trades.accept_offer(traded))
    bo.send(Server.offers.withdraw(missed))
    amend(admin, bo, traded, correct_to(999, 999))
    ask(if each(true, false) { admin } else { bo }, traded, :call_off, "W".repeat(200))

    tab = admin.open_tab("/")
    var too_wide = List<Text>()
    for path in [
      "/",
      "/swaps",
      "/ledger",
      "/people",
      "/offers/{open}",
      "/offers/{traded}",
      "/trades/{traded}",
    ] {
      tab.visit(path)
      for width in [390, 1080] {
        tab.resize(width, 800)
        if tab.overflows_horizontally(css("html, .card")) { too_wide.push("{path} at {width}") }
      }
    }

    expect too_wide == []
  })
}
