import tasks
import test_tabs { css, in_row }
import server/scenarios { TestClient, wait }
import ./helpers { counter, invited, joined, play_stocked, post, signed_in, walk_away }
import ./offers
import ./people

with scenarios

// Ann has offered three bars for a bag, and Bo has asked for five.
fn play_countered(scene: fn(TestClient, TestClient, Text) fails calls.CallError) {
  play_stocked(() => {
    (ann, bo) = (joined("ann"), joined("bo"))
    id = post(ann, 3, "chocolate", 1, "coffee")
    counter(bo, id, 5, 1)
    scene(ann, bo, id)
  })
}

fn ledger(viewer: TestClient) -> List<Text> {
  viewer.send(Server.trades.ledger())
    .map(trade => "{trade.taker}: {trade.goods.describe(trade.amounts)}")
}

test "a counter is no trade until the other person accepts it" {
  play_countered((ann, bo, id) => {
    expect bo.send(Server.haggles.accept(helpers.position(bo, id))) fails e
      and e.message == "You can't accept your own counter."
    expect ledger(ann).is_empty()
    ann.send(Server.haggles.accept(helpers.position(ann, id)))
    expect ledger(ann) == ["bo: 5 bars of chocolate for 1 bag of coffee"]
  })
}

test "the poster can counter back, and then it's the taker who accepts" {
  play_countered((ann, bo, id) => {
    counter(ann, id, 7, 2)
    expect ann.send(Server.haggles.accept(helpers.position(ann, id))) fails e
      and e.kind is :forbidden
    bo.send(Server.haggles.accept(helpers.position(bo, id)))
    expect ledger(ann) == ["bo: 7 bars of chocolate for 2 bags of coffee"]
  })
}

test "nobody is held to amounts that they've replaced, or accepts ones that they haven't seen" {
  play_countered((ann, bo, id) => {
    seen = helpers.position(ann, id)
    counter(bo, id, 50, 1)
    expect ann.send(Server.haggles.accept(seen)) fails e and e.message.contains("a new move")

    forged = Position {
      ..helpers.position(ann, id).value,
      standing: Amounts { offered: 1, wanted: 9 },
    }

    expect ann.send(Server.haggles.accept(Seen.of(forged))) fails e
      and e.message.contains("a new move")
    expect ledger(ann).is_empty()
  })
}

test "once either person walks away there's nothing to accept, until one of them tries again" {
  play_countered((ann, bo, id) => {
    leaver = if each(true, false) { copy ann } else { copy bo }
    walk_away(leaver, id)
    expect ann.send(Server.haggles.accept(helpers.position(ann, id))) fails e
      and e.message == nothing_proposed
    counter(bo, id, 4, 1)
    ann.send(Server.haggles.accept(helpers.position(ann, id)))
    expect ledger(ann) == ["bo: 4 bars of chocolate for 1 bag of coffee"]
  })
}

test "a counter has to differ from what the other person has agreed to" {
  play_countered((ann, bo, id) => {
    expect counter(bo, id, 3, 1) fails e and e.message.contains("you can just accept")
    expect counter(ann, id, 5, 1) fails e and e.message.contains("you can just accept")
    counter(ann, id, 3, 1)  // She may hold out for what she posted.
  })
}

// Each move saves the whole haggle again, so one with no end would swamp the disk.
test "after 100 moves there are no more counters, but the last can be accepted or declined" {
  play_countered((ann, bo, id) => {
    for bars in 102..=200 {
      counter(if bars % 2 == 0 { ann } else { bo }, id, bars, 1)
    }

    for person in [ann, bo] {
      expect counter(person, id, 4, 1) fails e and e.message.contains("too long")
    }

    if each(true, false) {
      bo.send(Server.haggles.accept(helpers.position(bo, id)))
      expect ledger(ann) == ["bo: 200 bars of chocolate for 1 bag of coffee"]
    } else {
      walk_away(bo, id)
      expect counter(bo, id, 4, 1) fails e and e.message.contains("too long")
      bo.send(Server.trades.accept_offer(id))
    }
  })
}

test "a poster can only counter someone who has countered them" {
  play_stocked(() => {
    (ann, (bo, bo_id)) = (joined("ann"), invited("bo"))
    id = post(ann, 3, "chocolate", 1, "coffee")
    start = Seen.of(Position { offer_id: id, taker_id: bo_id, move_count: 0, standing: none })
    asking = Server.haggles.counter(start, Amounts { offered: 1, wanted: 9 }, "")
    expect ann.send(asking) fails e and e.kind is :not_found
    bo.send(asking)
  })
}

test "a counter ends with its offer" {
  play_countered((ann, bo, id) => {
    match each("traded", "withdrawn", "run out") {
      "traded" => joined("cy").send(Server.trades.accept_offer(id))
      "withdrawn" => ann.send(Server.offers.withdraw(id))
      else => wait(168h)
    }

    expect ann.send(Server.haggles.on_offer(id))[0].turn is :over
    expect ann.send(Server.haggles.accept(helpers.position(ann, id))) fails e
      and e.message.starts_with("That offer has")
    expect counter(bo, id, 4, 1) fails e and e.message.starts_with("That offer has")
  })
}

test "nobody else can read a haggle or move in it, even an admin" {
  play_countered((_, bo, id) => {
    (other, bos) =
      (if each(true, false) { joined("cy") } else { signed_in("admin") }, helpers.position(bo, id))
    expect other.send(Server.haggles.on_offer(id)).all(haggle => haggle.moves.is_empty())
    expect other.send(Server.haggles.accept(bos)) fails e and e.kind is :not_found
    expect other.send(Server.haggles.walk_away(bos)) fails e and e.kind is :not_found
    expect other.send(Server.haggles.counter(bos, Amounts { offered: 1, wanted: 9 }, "")) fails e
      and e.kind is :not_found
  })
}

test "if a counter is accepted as it's taken back, exactly one of the two happens" {
  play_countered((ann, bo, id) => {
    seen = helpers.position(bo, id)
    simulate(only: [], () => {
      replies = tasks.map_index(2, i => {
        if i == 0 {
          ann.post_call(Server.haggles.accept(seen))
        } else {
          bo.post_call(Server.haggles.walk_away(seen))
        }
      })

      expect replies.count(reply => reply.status() == 200) == 1
      expect ledger(ann).size == (if replies[0].status() == 200 { 1 } else { 0 })
    })
  })
}

test "if a counter is accepted as someone else takes the offer, it trades once" {
  play_countered((ann, _, id) => {
    (cy, seen) = (joined("cy"), helpers.position(ann, id))
    simulate(only: [], () => {
      replies = tasks.map_index(2, i => {
        if i == 0 {
          ann.post_call(Server.haggles.accept(seen))
        } else {
          cy.post_call(Server.trades.accept_offer(id))
        }
      })

      expect replies.count(reply => reply.status() == 200) == 1
      winner = if replies[0].status() == 200 { "bo: 5" } else { "cy: 3" }
      expect ledger(ann) == ["{winner} bars of chocolate for 1 bag of coffee"]
    })
  })
}

// ## Through the page

test "two people haggle to a trade, and each reads the amounts from their own side" with test_tabs {
  play_stocked(() => {
    poster = joined("ann")
    _ = post(poster, 3, "chocolate", 1, "coffee")
    (ann, bo) = (poster.open_tab("/"), joined("bo").open_tab("/"))
    ann.click("Open: ann's 3 bars of chocolate for 1 bag of coffee")
    expect ann.has_text(css("main"), "Nobody has countered yet")
    bo.click("Counter: ann's 3 bars of chocolate for 1 bag of coffee")
    bo.click("Send counter")
    expect bo.is_visible("They've already agreed to those amounts, so you can just accept.")
    bo.type("You get chocolate", "5")
    bo.type("Note", "It's the good beans")
    bo.click("Send counter")
    expect bo.is_visible("Waiting for ann") and not bo.is_visible("Accept these amounts")

    wait(2s)
    expect ann.is_visible("Your turn") and ann.is_visible("“It's the good beans”")
    ann.click("Counter")
    ann.type("You give chocolate", "7")
    ann.type("You get coffee", "2")
    ann.click("Send counter")
    expect ann.texts(css(".moves strong")) == [
      "You give 5 bars of chocolate, and get 1 bag of coffee.",
      "You give 7 bars of chocolate, and get 2 bags of coffee.",
    ]

    wait(2s)
    bo.click("Accept these amounts")
    expect bo.has_text(css("dialog"), "You give 2 bags of coffee, and get 7 bars of chocolate.")
    bo.click("Shake on it")
    wait(2s)
    outcome = "ann traded 7 bars of chocolate for 2 bags of coffee with bo on Mar 1, 2027."
    expect ann.is_visible(outcome) and bo.is_visible(outcome)
    expect bo.count(css("main button")) == 0
  })
}

test "amounts that change behind the question aren't accepted" with test_tabs {
  play_countered((ann, bo, id) => {
    tab = ann.open_tab("/offers/{id}")
    tab.click("Accept these amounts")
    counter(bo, id, 50, 1)
    wait(2s)
    tab.click("Shake on it")
    expect tab.has_text(css("body"), "has changed since")
    expect ledger(ann).is_empty()
  })
}

test "the poster answers each of several counters by itself" with test_tabs {
  play_countered((ann, bo, id) => {
    counter(joined("cy"), id, 4, 1)
    tab = ann.open_tab("/offers/{id}")
    tab.click(in_row("You and bo", "Decline"))
    expect bo.open_tab("/offers/{id}").has_text(css(".moves"), "ann walked away")
    tab.click("Accept these amounts")
    tab.click("Shake on it")
    expect ledger(ann) == ["cy: 4 bars of chocolate for 1 bag of coffee"]
  })
}

// The page takes whatever comes with the answer to a save for the person's own doing.
test "nor are amounts that arrive behind the question with the answer to another save"
    with test_tabs {
  play_countered((ann, bo, id) => {
    counter(joined("cy"), id, 4, 1)
    tab = ann.open_tab("/offers/{id}")
    tab.set_network(:late_request(3s))
    tab.click(in_row("You and cy", "Decline"))
    tab.click(in_row("You and bo", "Accept these amounts"))
    counter(bo, id, 50, 1)
    wait(10s)
    expect tab.has_text(css("dialog"), "You give 5 bars of chocolate")
    tab.click("Shake on it")
    wait(10s)
    expect ledger(ann).is_empty()
  })
}

// ## When someone has left

const with_bo = "[aria-label='Haggle with bo']"

test "a counter from someone who has left asks for no answer, until they're back" with test_tabs {
  play_stocked(() => {
    (ann, (bo, bo_id), admin) = (joined("ann"), invited("bo"), signed_in("admin"))
    id = post(ann, 3, "chocolate", 1, "coffee")
    counter(bo, id, 5, 1)
    counter(joined("cy"), id, 4, 1)
    (board, tab) = (ann.open_tab("/"), ann.open_tab("/offers/{id}"))
    expect board.texts(css(".to-do")) == ["2"]
    tab.click(in_row("You and bo", "Counter"))

    admin.send(Server.people.set_disabled(bo_id, true))
    wait(5s)
    expect board.texts(css(".to-do")) == ["1"]
    expect board.texts(css(".offer a.button")) == ["Answer 1 counter"]
    expect tab.texts(css("{with_bo} header .badge")) == ["bo has left"]
    expect tab.texts(css("{with_bo} button")) == ["Decline"]

    admin.send(Server.people.set_disabled(bo_id, false))
    tab.reload()
    expect tab.texts(css(".to-do")) == ["2"]
    expect tab.texts(css("{with_bo} header .badge")) == ["Your turn"]
    tab.click(in_row("You and bo", "Accept these amounts"))
    tab.click("Shake on it")
    expect ledger(ann) == ["bo: 5 bars of chocolate for 1 bag of coffee"]
  })
}

test "all that can be done in their haggle is to take its amounts off the table" with test_tabs {
  play_stocked(() => {
    (ann, (bo, bo_id)) = (joined("ann"), invited("bo"))
    id = post(ann, 3, "chocolate", 1, "coffee")
    counter(bo, id, 5, 1)
    button = each("Decline", "Take it back")
    if button == "Take it back" { counter(ann, id, 4, 1) }
    signed_in("admin").send(Server.people.set_disabled(bo_id, true))

    tab = ann.open_tab("/offers/{id}")
    expect tab.texts(css("{with_bo} header .badge")) == ["bo has left"]
    expect tab.texts(css("{with_bo} button")) == [button]
    tab.click(button)
    expect tab.has_text(css(".moves"), "You walked away") and tab.is_visible("bo has left")
    expect tab.count(css("{with_bo} button")) == 0
  })
}
