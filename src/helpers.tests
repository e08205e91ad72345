// What the scenes share. They name goods as the crew would, and these find the ids.
import calls { Seen }
import unicode
import server/scenarios { TestClient }
import ../share/amounts { Amount, Amounts, Change }
import ../share/good { Good, Pair }
import ./account { signed_in }
import ./goods
import ./haggles { Position }
import ./main { play }
import ./offers
import ./requests
import ./trades

// Plays a scene on a board that has the usual treats.
pub fn play_stocked(scene: fn()) {
  play(() => {
    signed_in("admin").send(Server.goods.add_usual_treats())
    scene()
  })
}

pub fn good_named(viewer: TestClient, name: Str) -> Good {
  listed = viewer.send(Server.goods.list())
  copy (listed.first_where(good => good.details.name == name) else panic("not listed"))
}

pub fn pair_named(viewer: TestClient, offered: Str, wanted: Str) -> Pair {
  Pair { offered: good_named(viewer, offered), wanted: good_named(viewer, wanted) }
}

// Posts an offer that's open for a week, and returns its id.
pub fn post(poster: TestClient, give: Amount, offered: Str, get: Amount, wanted: Str) -> Text {
  pair = Seen.of(some(pair_named(poster, offered, wanted)))
  poster.send(Server.offers.post(pair, Amounts { offered: give, wanted: get }, "", :week))
}

// Edits an offer to give this many for one, open for a week. Returns its new version's id.
pub fn revise(poster: TestClient, id: Str, give: Amount) -> Text {
  poster.send(Server.offers.revise(id, Amounts { offered: give, wanted: 1 }, "", :week))
}

// The poster offers these amounts, and the taker accepts them.
pub fn trade(
  poster: TestClient,
  taker: TestClient,
  give: Amount,
  offered: Str,
  get: Amount,
  wanted: Str,
) {
  taker.send(Server.trades.accept_offer(post(poster, give, offered, get, wanted)))
}

// Where the viewer's first haggle on an offer stands now.
pub fn position(viewer: TestClient, offer_id: Str) -> Seen<Position> {
  Seen.of(viewer.send(Server.haggles.on_offer(offer_id))[0].position)
}

// The amounts are from the poster's side, whoever proposes them.
pub fn counter(by: TestClient, offer_id: Str, offered: Amount, wanted: Amount) {
  by.send(Server.haggles.counter(position(by, offer_id), Amounts { offered, wanted }, ""))
}

// The poster gives the taker this many bars of chocolate for a bag of coffee. Returns the trade's
// id.
pub fn trade_bars(poster: TestClient, taker: TestClient, bars: Amount) -> Text {
  id = post(poster, bars, "chocolate", 1, "coffee")
  taker.send(Server.trades.accept_offer(id))
  id
}

pub fn correct_to(offered: Amount, wanted: Amount = 1) -> Change {
  :correct(Amounts { offered, wanted })
}

pub fn ask(by: TestClient, trade_id: Str, change: Change, note: Str = "") {
  by.send(Server.requests.ask(trade_id, change, note))
}

// The request that the viewer now sees on a trade.
pub fn seen_request(viewer: TestClient, trade_id: Str) -> Seen<requests.Position> {
  request = viewer.send(Server.requests.on_trade(trade_id))?.request else panic("no request")
  Seen.of(request.position)
}

// The first asks for this change to their trade, and the second agrees.
pub fn amend(asker: TestClient, other: TestClient, trade_id: Str, change: Change) {
  ask(asker, trade_id, change)
  other.send(Server.requests.agree(seen_request(other, trade_id)))
}

// Every character that has this property, according to Unicode.
pub fn chars_with(property: Str) -> List<Char> {
  ranges = unicode.property_ranges(property) else panic("no such property")
  var chars = List<Char>()
  for range in ranges.chunks(2) {
    for code in range[0]..=range[1] { chars.push(Char.of(code) else continue) }
  }

  chars
}

// The two words, with each space or invisible character in each place where it might go unseen.
pub fn disguises(first: Str, second: Str) -> List<Text> {
  unseen = chars_with("White_Space") + chars_with("Default_Ignorable_Code_Point") + ['\u{2800}']
  unseen.flat_map(c => [
    "{c}{first} {second}",
    "{first[..1]}{c}{first[1..]} {second}",
    "{first}{c}{second}",
    "{first} {c}{second}",
    "{first} {second}{c}",
  ])
}
