// What the scenes share. A helper that only one file needs is in that file.
//
// `Server.FILE.NAME(…)` makes the call that the page would. A client's `send` sends it and returns
// the result, or fails as it would on the page. `post_call` returns the whole reply.
import calls { Seen }
import test_tabs { BrowserTab }
import unicode
import server/scenarios {
  Checkpoint, TestClient, anonymous, as_user, becomes_true, checkpoint, last_as_reply,
}
import ../share/amounts { Amount, Amounts, Change }
import ../share/good { Good, Pair }
import ../share/term { Term }
import ./account
import ./goods
import ./haggles { Position }
import ./main
import ./offers
import ./people { Person }
import ./reminders { Reminder }
import ./requests
import ./reset
import ./roles { Role }
import ./swaps
import ./trades

// ## Starting the server
// A scene runs the real main on a simulated network, disk and clock.

// The settings that README.md gives for mail, and for a station that has none.
pub fn relay_settings() -> List<Text> {
  [
    "SMTP={scenarios.mail_relay_address("smtp")}",
    "MAIL_FROM=app@example.com",
    "SITE_URL=https://app.example",
  ]
}

pub const no_relay_settings: List<Text> = ["SMTP=none", "HOSTS=nas.lan", "STET_BEHIND_PROXY=none"]

// Starts the server and runs a scene.
pub fn play(scene: fn()) { play_with(relay_settings(), scene) }

// Put any settings that the server always needs here, as in "LIMIT=5".
pub fn play_with(settings: [Text], files: [(Str, [u8])] = [], scene: fn()) {
  all: List<Text> = ["ADMIN_EMAIL=admin@example.com", "ADMIN_PASSWORD=a-password"] + settings
  scenarios.run(main.main, settings: all.map(it => it[..]), files: files, scene)
}

// Plays a scene on a board that has the usual treats.
pub fn play_stocked(scene: fn()) {
  play(() => {
    signed_in("admin").send(Server.goods.add_usual_treats())
    scene()
  })
}

// ## People

// Returns someone whom the admin has invited, and their account's id.
pub fn invited(name: Str, role: Role = :crew) -> (TestClient, Text) {
  (admin, since) = (signed_in("admin"), checkpoint())
  admin.send(Server.people.invite(name, "{name}@example.com", role))
  anonymous().send(Server.reset.set_password(mailed_code(name, since), "a-password"))
  (signed_in(name), id_of(admin, name))
}

pub fn joined(name: Str) -> TestClient { invited(name).0 }

// Returns the code in the link that the newest mail to them starts with.
pub fn mailed_code(name: Str, since: Checkpoint) -> Text {
  to_them: Text = "MAIL {name.lower_ascii()}@example.com"
  expect becomes_true(20s, () => not since.outgoing_calls(to_them).is_empty())
  line = copy last_as_reply(since.outgoing_calls(to_them)).body.lines()[0]
  Text(line.cut('#').1 else panic("that isn't a link"))
}

// The settings in `play` add an admin, who is `signed_in("admin")`.
pub fn signed_in(name: Str) -> TestClient {
  signing_in = Server.account.sign_in("{name}@example.com", "a-password")
  as_user(name).with_login(anonymous().post_call(signing_in))
}

pub fn sign_in_by_form(tab: BrowserTab, name: Str, password: Str) {
  tab.type("Email", "{name}@example.com")
  tab.type("Password", password)
  tab.click("Sign in")
}

pub fn person_named(staff: TestClient, name: Str) -> Person? {
  everyone = staff.send(Server.people.list())
  copy try everyone.first_where(it => it.email == "{name}@example.com")
}

pub fn id_of(staff: TestClient, name: Str) -> Text {
  person_named(staff, name)?.id else panic("not listed")
}

// ## Offers, haggles and trades
// Scenes name goods as the crew would, and these find the ids.

pub fn good_named(viewer: TestClient, name: Str) -> Good {
  listed = viewer.send(Server.goods.list())
  copy (listed.first_where(good => good.details.name == name) else panic("not listed"))
}

pub fn pair_named(viewer: TestClient, offered: Str, wanted: Str) -> Pair {
  Pair { offered: good_named(viewer, offered), wanted: good_named(viewer, wanted) }
}

// Returns the offer's id.
pub fn post(
  poster: TestClient,
  give: Amount,
  offered: Str,
  get: Amount,
  wanted: Str,
  term: Term = :week,
) -> Text {
  pair = Seen.of(some(pair_named(poster, offered, wanted)))
  poster.send(Server.offers.post(pair, Amounts { offered: give, wanted: get }, "", term))
}

// Edits an offer to give this many for one, open for a week. Returns its new version's id.
pub fn revise(poster: TestClient, id: Str, give: Amount) -> Text {
  poster.send(Server.offers.revise(id, Amounts { offered: give, wanted: 1 }, "", :week))
}

// The poster offers these amounts, and the taker accepts them.
pub fn trade(
  poster: TestClient,
  taker: TestClient,
  give: Amount,
  offered: Str,
  get: Amount,
  wanted: Str,
) {
  taker.send(Server.trades.accept_offer(post(poster, give, offered, get, wanted)))
}

// Where the viewer's first haggle on an offer stands now.
pub fn position(viewer: TestClient, offer_id: Str) -> Seen<Position> {
  Seen.of(viewer.send(Server.haggles.on_offer(offer_id))[0].position)
}

// The amounts are from the poster's side, whoever proposes them.
pub fn counter(by: TestClient, offer_id: Str, offered: Amount, wanted: Amount) {
  by.send(Server.haggles.counter(position(by, offer_id), Amounts { offered, wanted }, ""))
}

pub fn walk_away(by: TestClient, offer_id: Str) {
  by.send(Server.haggles.walk_away(position(by, offer_id)))
}

// The poster gives the taker this many bars of chocolate for a bag of coffee. Returns the trade's
// id.
pub fn trade_bars(poster: TestClient, taker: TestClient, bars: Amount) -> Text {
  id = post(poster, bars, "chocolate", 1, "coffee")
  taker.send(Server.trades.accept_offer(id))
  id
}

// ## Requests

pub fn correct_to(offered: Amount, wanted: Amount = 1) -> Change {
  :correct(Amounts { offered, wanted })
}

pub fn ask(by: TestClient, trade_id: Str, change: Change, note: Str = "") {
  by.send(Server.requests.ask(trade_id, change, note))
}

// The request that the viewer now sees on a trade.
pub fn seen_request(viewer: TestClient, trade_id: Str) -> Seen<requests.Position> {
  request = viewer.send(Server.requests.on_trade(trade_id))?.request else panic("no request")
  Seen.of(request.position)
}

// The first asks for this change to their trade, and the second agrees.
pub fn amend(asker: TestClient, other: TestClient, trade_id: Str, change: Change) {
  ask(asker, trade_id, change)
  other.send(Server.requests.agree(seen_request(other, trade_id)))
}

// ## Reminders

pub fn tick(by: TestClient, shown: Reminder, is_ticked: Bool) {
  by.send(Server.swaps.set_handed_over(shown.id, Seen.of(shown.owed), is_ticked))
}

// The words of each of their reminders, in order.
pub fn errands(viewer: TestClient) -> List<Text> {
  listed = viewer.send(Server.swaps.handovers())
  listed.map(it => if it.is_done { "Done: {it.errand}" } else { it.errand })
}

// ## Characters

// Every character that has this property, according to Unicode.
pub fn chars_with(property: Str) -> List<Char> {
  ranges = unicode.property_ranges(property) else panic("no such property")
  var chars = List<Char>()
  for range in ranges.chunks(2) {
    for code in range[0]..=range[1] { chars.push(Char.of(code) else continue) }
  }

  chars
}

// The two words, with each space or invisible character in each place where it might go unseen.
pub fn disguises(first: Str, second: Str) -> List<Text> {
  unseen = chars_with("White_Space") + chars_with("Default_Ignorable_Code_Point") + ['\u{2800}']
  unseen.flat_map(c => [
    "{c}{first} {second}",
    "{first[..1]}{c}{first[1..]} {second}",
    "{first}{c}{second}",
    "{first} {c}{second}",
    "{first} {second}{c}",
  ])
}
