import test_tabs { css, open_tab }
import server/scenarios { wait }
import ./helpers { joined, play_with, sign_in_by_form }

// `stet eval src/main.stet` runs each line inside this, and has `joined` and the other imports.
fn play(scene: fn()) { helpers.play(scene) }

test "the first trade in README.md goes as it's shown" with scenarios, test_tabs {
  play_with(["SMTP=none"], () => {
    yours = open_tab("/")
    sign_in_by_form(yours, "admin", "a-password")
    yours.click("Goods")
    yours.click("Start with the usual treats")
    yours.click("People")
    yours.type("Their name", "Bo")
    yours.type("Their email", "bo@example.com")
    yours.click("Invite")
    [link] = yours.texts(css(".invitation-link")) else panic("no link is shown")
    yours.click("Done")

    bos = open_tab("/reset#{link.cut('#').1 else ""}", browser: "private")
    bos.type("Password", "his own password")
    bos.click("Set password")
    bos.click("Sign in with it")
    sign_in_by_form(bos, "bo", "his own password")

    yours.click("Board")
    yours.click("Post an offer")
    yours.type("You give: amount", "3")
    yours.type("You give: good", "🍫 bars of chocolate")
    yours.type("You want: good", "☕ bag of coffee")
    yours.click("Post")

    wait(5s)
    bos.click("Accept Admin's 3 bars of chocolate for 1 bag of coffee")
    bos.click("Shake on it")
    bos.click(css("nav a", showing: "My swaps"))
    expect bos.is_visible("Give Admin 1 bag of coffee")

    bos.click("Rates")
    bos.click("Coffee")
    expect bos.is_visible("1 bag goes for")
    expect bos.texts(css("tbody tr"))[0] == "🍫 Chocolate 3 bars Only trade so far now"
    bos.click("🍫 Chocolate")
    expect bos.count(css(".dot")) == 1
  })
}
