// What the scenes share. They name goods as the crew would, and these find the ids.
import calls { Seen }
import server/scenarios { TestClient }
import ../share/amounts { Amount, Amounts }
import ../share/good { Good, Pair }
import ./account { signed_in }
import ./goods
import ./haggles { Position }
import ./main { play }
import ./offers
import ./trades

// Plays a scene on a board that has the usual treats.
pub fn play_stocked(scene: fn()) {
  play(() => {
    signed_in("admin").send(Server.goods.add_usual_treats())
    scene()
  })
}

pub fn good_named(viewer: TestClient, name: Str) -> Good {
  listed = viewer.send(Server.goods.list())
  copy (listed.first_where(good => good.name() == name) else panic("not listed"))
}

pub fn pair_named(viewer: TestClient, offered: Str, wanted: Str) -> Pair {
  Pair { offered: good_named(viewer, offered), wanted: good_named(viewer, wanted) }
}

// Posts an offer that's open for a week, and returns its id.
pub fn post(poster: TestClient, give: Amount, offered: Str, get: Amount, wanted: Str) -> Text {
  pair = Seen.of(some(pair_named(poster, offered, wanted)))
  poster.send(Server.offers.post(pair, Amounts { offered: give, wanted: get }, "", :week))
}

// The poster offers these amounts, and the taker accepts them.
pub fn trade(
  poster: TestClient,
  taker: TestClient,
  give: Amount,
  offered: Str,
  get: Amount,
  wanted: Str,
) {
  taker.send(Server.trades.accept_offer(post(poster, give, offered, get, wanted)))
}

// Where the viewer's first haggle on an offer stands now.
pub fn position(viewer: TestClient, offer_id: Str) -> Seen<Position> {
  Seen.of(viewer.send(Server.haggles.on_offer(offer_id))[0].position)
}

// The amounts are from the poster's side, whoever proposes them.
pub fn counter(by: TestClient, offer_id: Str, offered: Amount, wanted: Amount) {
  by.send(Server.haggles.counter(position(by, offer_id), Amounts { offered, wanted }, ""))
}
