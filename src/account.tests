import test_tabs { css, open_tab }
import server/scenarios { anonymous, checkpoint, wait }
import ./helpers {
  amend, ask, correct_to, counter, joined, no_relay_settings, play, play_stocked, play_with, post,
  relay_settings, sign_in_by_form, signed_in,
}
import ./offers
import ./people
import ./trades

test "signing in takes the right password, which its owner can change" with scenarios, test_tabs {
  play(() => {
    (_, tab) = (joined("ann"), open_tab("/"))
    sign_in_by_form(tab, "ann", "a-wrong-one")
    expect tab.is_visible("Those details don't match an account.")
    sign_in_by_form(tab, "ann", "a-password")
    tab.visit("/account")
    tab.type("Current password", "a-password")
    tab.type("New password", "another-password")
    tab.click("Change password")
    expect tab.is_visible("Your password has been changed.")
  })
}

test "a visitor can only sign in, and a call to join is refused, with mail or without"
    with scenarios, test_tabs {
  play_with(each(relay_settings(), no_relay_settings), () => {
    (tab, since) = (open_tab("/"), checkpoint())
    expect tab.texts(css("button")) == ["Sign in"]
    expect tab.texts(css("form + small")) == ["New on station? Ask the steward for an invitation."]

    // This is written out, since a typed call would follow a parameter that was renamed.
    details = `"name": "bo", "email": "bo@example.com", "password": "a-password"`
    signed_out = signed_in("admin")
    _ = signed_out.post("/_calls/sign_out", "")
    for caller in [anonymous(), signed_out] {
      for code in ["", `, "code": ""`, `, "code": "k7qm-2x9d-ht4b"`] {
        reply = caller.post("/_calls/account/join", "\{{details}{code}}")
        expect reply.status() == 403 and reply.contains("You need an invitation to join.")
      }
    }

    wait(1m)
    expect since.outgoing_calls("MAIL bo@example.com").is_empty()
    expect anonymous().send(Server.account.sign_in("bo@example.com", "a-password")) fails _
    expect signed_in("admin").send(Server.people.list()).map(it => it.name) == ["Admin"]
  })
}

test "a long name leaves the top bar on one line" with scenarios, test_tabs {
  play(() => {
    admin = signed_in("admin")
    _ = admin.send(
      Server.account.rename(Edit.of("Admin", "Dr. María Fernanda Gutiérrez de la Cruz"))
    )
    tab = admin.open_tab("/")
    tab.resize(1080, 800)
    expect tab.bounding_box(css(".brand")).height <= tab.bounding_box(css(".shell > header")).height
  })
}

test "the longest name fits on every screen that shows it" with scenarios, test_tabs {
  set_time_limit(5m)
  play_stocked(() => {
    (admin, bo) = (signed_in("admin"), joined("bo"))
    _ = admin.send(Server.account.rename(Edit.of("Admin", "W".repeat(100))))
    _ = bo.send(Server.account.rename(Edit.of("bo", "M".repeat(100))))
    [traded, open, missed] = [1, 2, 3].map(bars => post(bo, bars, "chocolate", 1, "tea")) else never
    for id in [open, missed] { counter(admin, id, 5, 1) }
    admin.send(Server.trades.accept_offer(traded))
    bo.send(Server.offers.withdraw(missed))
    amend(admin, bo, traded, correct_to(999, 999))
    ask(if each(true, false) { admin } else { bo }, traded, :call_off, "W".repeat(200))

    tab = admin.open_tab("/")
    var too_wide = List<Text>()
    for path in [
      "/",
      "/swaps",
      "/ledger",
      "/people",
      "/offers/{open}",
      "/offers/{traded}",
      "/trades/{traded}",
    ] {
      tab.visit(path)
      for width in [390, 1080] {
        tab.resize(width, 800)
        if tab.overflows_horizontally(css("html, .card")) { too_wide.push("{path} at {width}") }
      }
    }

    expect too_wide == []
  })
}
