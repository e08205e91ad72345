// Scenes on test/before_names/, which was written on 2027-01-09 by the last release that allowed
// tabs and direction marks in names, and that didn't save when an offer was withdrawn. There:
// - Bo is called "Bo 2" and U+200F, and has accepted Ann's 3 bars of chocolate for 1 bag of coffee.
// - Jo has a tab in her name. The admin has accepted her 4 bags of dried mango, which has one too,
//   for 2 of tinned fish, whose name and units have line breaks and direction marks.
// - Ann has posted 1, 2, 3, 4 and 5 boxes of tea for a day, and Cy has countered each. The admin
//   then accepted the 2, she withdrew the 5 and the 4, and the admin took down the 3.
import test_tabs { css }
import server/scenarios { TestClient, anonymous, checkpoint }
import ../share/good { Details }
import ./helpers { good_named, mailed_code, play_with, post, relay_settings, signed_in }
import ./offers
import ./reset
import ./swaps

with scenarios, test_tabs

const state_0: [u8] = embed "../test/before_names/state.0"
const state_1: [u8] = embed "../test/before_names/state.1"
const state_end: [u8] = embed "../test/before_names/state.end"
const state_repeats: [u8] = embed "../test/before_names/state.repeats"

fn play_upgraded(scene: fn()) {
  files: [(Str, [u8])] = [
    ("data/state.0", state_0),
    ("data/state.1", state_1),
    ("data/state.end", state_end),
    ("data/state.repeats", state_repeats),
  ]
  play_with(relay_settings(), files: files, scene)
}

// A scene can't check a password that was saved outside it, so they choose another.
fn returning(name: Str) -> TestClient {
  since = checkpoint()
  anonymous().send(Server.reset.send_link("{name}@example.com"))
  anonymous().send(Server.reset.set_password(mailed_code(name, since), "a-password"))
  signed_in(name)
}

test "a name or a unit that was saved with hidden characters is shown without them" {
  play_upgraded(() => {
    expect returning("ann").open_tab("/swaps").is_visible("Give Bo 2 3 bars of chocolate")
    expect returning("admin")
      .open_tab("/swaps")
      .texts(css(".handovers label"))
      .has("Give Jo Ann 2 big tins of tinned fish For 4 bags of dried mango, agreed Jan 9")
  })
}

test "a steward changes the picture of a good that was saved with a tab or a line break" {
  play_upgraded(() => {
    admin = returning("admin")
    tab = admin.open_tab("/goods")
    (words, name) = each(("dried mango", "dried\tmango"), ("tinned fish", "tinned\nfish"))
    before = good_named(admin, name).details
    tab.click("Edit {words}")
    tab.click("orange")
    tab.click("Save")
    expect good_named(admin, name).details == Details { ..before, picture: :orange }
  })
}

// It was saved when the 1 box ran out and when the 2 were traded, but not when the rest ended.
test "an offer that an earlier release withdrew is listed by when it was posted" {
  play_upgraded(() => {
    (ann, cy) = (returning("ann"), returning("cy"))
    ann.send(Server.offers.withdraw(post(ann, 6, "tea", 1, "honey")))
    expect ann.send(Server.swaps.mine()).missed.map(it => it.amounts.offered) == [6, 1, 5, 4, 3]
    expect cy.send(Server.swaps.mine()).missed.map(it => it.amounts.offered) == [1, 2, 5, 4, 3]
  })
}
