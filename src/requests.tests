import server/scenarios { TestClient }
import ./account { joined, signed_in }
import ./helpers { correct_to, play_stocked, seen_request, trade_bars }
import ./people { invited }

with scenarios

// Ann has traded 30 bars for Bo's bag.
fn play_traded(scene: fn(TestClient, TestClient, Text) fails calls.CallError) {
  play_stocked(() => {
    (ann, bo) = (joined("ann"), joined("bo"))
    scene(ann, bo, trade_bars(ann, bo, 30))
  })
}

fn turn_of(viewer: TestClient, id: Str) -> Turn? {
  viewer.send(Server.requests.on_trade(id))?.request?.turn
}

test "a correction's amounts are from 1 to 999, and differ from those that stand" {
  play_traded((ann, _, id) => {
    expect helpers.ask(ann, id, correct_to(30)) fails e and e.message.contains("stand already")
    for (bars, status) in [(0, 400), (1000, 400), (1, 200), (999, 200)] {
      change = `{"correct":{"offered":BARS,"wanted":1}}`.replace("BARS", "{bars}")
      body = "\{\"trade_id\":\"{id}\",\"change\":{change},\"note\":\"\"}"
      expect ann.post("/_calls/requests/ask", body).status() == status
    }
  })
}

test "a request from either person replaces the last, and its asker sees that it's declined" {
  play_traded((ann, bo, id) => {
    helpers.ask(ann, id, :call_off)
    expect turn_of(ann, id) is some(:theirs) and turn_of(bo, id) is some(:mine)
    helpers.ask(bo, id, correct_to(4))
    expect seen_request(ann, id).value.change == correct_to(4)
    expect bo.send(Server.requests.decline(seen_request(bo, id))) fails e and e.kind is :forbidden
    expect ann.send(Server.requests.take_back(seen_request(ann, id))) fails e
      and e.kind is :forbidden

    ann.send(Server.requests.decline(seen_request(ann, id)))
    expect turn_of(bo, id) is some(:declined)
    expect bo.send(Server.trades.ledger()).map(it => it.amounts.offered) == [30]
    bo.send(Server.requests.take_back(seen_request(bo, id)))
    expect turn_of(bo, id) is none
  })
}

test "a request that's been taken back can't be answered, even if the same is asked again" {
  play_traded((ann, bo, id) => {
    helpers.ask(ann, id, correct_to(3))
    seen = seen_request(bo, id)
    ann.send(Server.requests.take_back(seen))
    expect turn_of(bo, id) is none
    expect bo.send(Server.requests.decline(seen)) fails e and e.message.contains("taken back")
    helpers.ask(ann, id, correct_to(3))
    expect bo.send(Server.requests.decline(seen)) fails e and e.message.contains("replaced")
  })
}

test "nobody else has a say in a trade, even a steward or an admin" {
  play_traded((ann, bo, id) => {
    helpers.ask(ann, id, correct_to(3))
    seen = seen_request(bo, id)
    for other in [joined("cy"), invited("sam", :steward).0, signed_in("admin")] {
      expect other.send(Server.requests.on_trade(id)) is none
      for call in [
        Server.requests.ask(id, :call_off, ""),
        Server.requests.decline(seen),
        Server.requests.take_back(seen),
      ] {
        expect other.send(call) fails e and e.message == "That isn't one of your trades."
      }
    }

    expect turn_of(bo, id) is some(:mine)
  })
}
