// A station with no mail relay, where invitations are handed over.
import test_tabs { BrowserTab, css, open_tab }
import server/scenarios { anonymous, checkpoint }
import ./account { mailed_code, sign_in_by_form, signed_in }
import ./main { no_relay_settings, play_with, relay_settings }
import ./reset

with scenarios, test_tabs

fn invite_by_form(tab: BrowserTab, name: Str) {
  tab.type("Their name", name)
  tab.type("Their email", "{name}@example.com")
  tab.click("Invite")
}

// The code in the link that the inviter is being shown.
fn shown_code(tab: BrowserTab) -> Text {
  [link] = tab.texts(css(".invitation-link")) else panic("no link is shown")
  Text(link.cut_text("/reset#").1 else panic("that isn't a link"))
}

test "the inviter is shown a link, once, and it lets one person choose a password" {
  play_with(no_relay_settings, () => {
    (office, since) = (signed_in("admin").open_tab("/people"), checkpoint())
    invite_by_form(office, "di")
    code = shown_code(office)
    expect not office.screen().contains("mailed")
    office.click("Done")
    expect not office.screen().contains(code)
    office.reload()
    expect office.is_visible("invited") and not office.screen().contains(code)

    dis = open_tab("/reset#{code}", browser: "Di's")
    dis.type("Password", "di's own password")
    dis.click("Set password")
    dis.click("Sign in with it")
    sign_in_by_form(dis, "di", "di's own password")
    expect dis.is_visible("The board")
    expect anonymous().send(Server.reset.set_password(code, "another-password")) fails _
    expect since.places_reached(code) == []
  })
}

// Each way of putting the app online that README.md gives.
test "however the server is set up, an invitation reaches one place, and its invitee can join" {
  has_relay = each(true, false)
  network: List<Text> = each(
    [],
    ["HOSTS=nas.lan", "STET_BEHIND_PROXY=none"],
    ["HOSTS=nas.lan", "STET_BEHIND_PROXY=none", "HOST=0.0.0.0"],
    ["HOSTS=nas.lan,127.0.0.1", "STET_BEHIND_PROXY=https"],
  )
  play_with(network + (if has_relay { relay_settings() } else { ["SMTP=none"] }), () => {
    (office, since) = (signed_in("admin").open_tab("/people"), checkpoint())
    invite_by_form(office, "di")
    code = if has_relay { mailed_code("di", since) } else { shown_code(office) }
    expect office.received_text().contains(code) == not has_relay
    expect office.screen().contains("mailed") == has_relay
    anonymous().send(Server.reset.set_password(code, "a-password"))
    expect signed_in("di").send(Server.account.my_name()) == "di"
    expect since.places_reached(code) == (if has_relay { [:mail("di@example.com")] } else { [] })
  })
}
