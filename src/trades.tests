import tasks
import test_tabs { css }
import server/scenarios { anonymous, becomes_true, kill, start, wait }
import ./helpers { amend, correct_to, counter, joined, play_stocked, post, trade_bars }
import ./offers

with scenarios

const accept_anns = "Accept ann's 3 bars of chocolate for 1 bag of coffee"

test "accepting an offer takes it off the board, and puts it in the ledger" with test_tabs {
  play_stocked(() => {
    _ = post(joined("ann"), 3, "chocolate", 1, "coffee")
    tab = joined("bo").open_tab("/ledger")
    expect tab.is_visible("Nobody has traded yet.")
    tab.click("Board")
    tab.click(accept_anns)
    expect tab.has_text(css("dialog"), "You give 1 bag of coffee, and get 3 bars of chocolate.")
    tab.click("Cancel")
    expect tab.is_visible("1 open offer")

    tab.click(accept_anns)
    tab.click("Shake on it")
    expect tab.is_visible("0 open offers") and tab.is_visible("It's a deal. Find ann to swap.")
    tab.click("Ledger")
    expect tab.texts(css("tbody tr"))
      == ["Mar 1, 2027, 9:00 AM ann 🍫 3 bars of chocolate bo ☕ 1 bag of coffee"]
  })
}

test "the ledger is in the order that trades were agreed, and can be searched" with test_tabs {
  play_stocked(() => {
    (ann, bo) = (joined("ann"), joined("bo"))
    first = post(ann, 3, "chocolate", 1, "coffee")
    ann.send(Server.trades.accept_offer(post(bo, 2, "tea", 1, "honey")))
    bo.send(Server.trades.accept_offer(first))
    tab = bo.open_tab("/ledger")
    expect tab.texts(css("tbody td:nth-child(3)"))
      == ["🍫 3 bars of chocolate", "🍵 2 boxes of tea"]
    tab.type("Search people and goods", "honey")
    expect becomes_true(2s, () => tab.texts(css("tbody td:nth-child(2)")) == ["bo"])
  })
}

test "nobody can accept their own offer, and a visitor can't accept any" with test_tabs {
  play_stocked(() => {
    ann = joined("ann")
    accept = Server.trades.accept_offer(post(ann, 3, "chocolate", 1, "coffee"))
    expect not ann.open_tab("/").is_visible(accept_anns)
    expect ann.send(accept) fails e and e.message == "You can't trade with yourself."
    expect anonymous().send(accept) fails e and e.kind is :signed_out
    expect ann.send(Server.trades.ledger()).is_empty()
  })
}

test "an offer that's over can't be accepted or withdrawn, and the refusal says why" {
  play_stocked(() => {
    (ann, bo) = (joined("ann"), joined("bo"))
    [withdrawn, traded, expired] =
      [1, 2, 3].map(bars => post(ann, bars, "chocolate", 1, "tea")) else never
    ann.send(Server.offers.withdraw(withdrawn))
    bo.send(Server.trades.accept_offer(traded))
    wait(168h)
    for (id, reason) in [
      (withdrawn, "That offer has been withdrawn."),
      (traded, "That offer has already been traded."),
      (expired, "That offer has run out."),
      (Text("made-up"), "There's no such offer."),
    ] {
      expect bo.send(Server.trades.accept_offer(id)) fails e and e.message == reason
      expect ann.send(Server.offers.withdraw(id)) fails e and e.message == reason
    }
  })
}

test "of two people who both see an offer as open, the second is told that it's gone"
    with test_tabs {
  play_stocked(() => {
    ann = joined("ann")
    _ = post(ann, 3, "chocolate", 1, "coffee")
    (bo, cy) = (joined("bo").open_tab("/"), joined("cy").open_tab("/"))
    cy.click(accept_anns)
    cy.set_network(:late_request(2s))
    cy.click("Shake on it")
    bo.click(accept_anns)
    bo.click("Shake on it")
    expect becomes_true(5s, () => cy.has_text(css("body"), "That offer has already been traded."))
    expect ann.send(Server.trades.ledger()).map(trade => trade.taker) == ["bo"]
  })
}

test "five people race for one offer, and exactly one gets it" {
  play_stocked(() => {
    ann = joined("ann")
    accept = Server.trades.accept_offer(post(ann, 3, "chocolate", 1, "coffee"))
    takers = ["bo", "cy", "di", "ed", "flo"].map(joined)
    simulate(only: [], () => {
      replies = tasks.map_index(takers.size, i => takers[i].post_call(accept))
      expect replies.map(reply => reply.status()).sorted() == [200, 400, 400, 400, 400]
      expect ann.send(Server.trades.ledger()).size == 1
    })
  })
}

test "a trade is made once, and the taker hears of it, whatever the network does" with test_tabs {
  play_stocked(() => {
    ann = joined("ann")
    _ = post(ann, 3, "chocolate", 1, "coffee")
    tab = joined("bo").open_tab("/")
    tab.click(accept_anns)
    tab.set_network(each(:lost_request(1), :lost_reply(1), :repeat(5s)))
    tab.click("Shake on it")
    expect becomes_true(45s, () => tab.is_visible("It's a deal. Find ann to swap."))
    wait(45s)
    expect ann.send(Server.trades.ledger()).size == 1
  })
}

test "a trade is saved once, even if the server crashes or its disk fails" {
  play_stocked(() => {
    (ann, bo, cy) = (joined("ann"), joined("bo"), joined("cy"))
    accept = Server.trades.accept_offer(post(ann, 3, "chocolate", 1, "coffee"))
    same_call = bo.with_header("idempotency-key", "first-try")
    _ = simulate(() => same_call.post_call(accept))
    same_call.send(accept)
    kill()
    start([])
    expect cy.send(accept) fails e and e.message == "That offer has already been traded."
    expect ann.send(Server.trades.ledger()).map(trade => trade.taker) == ["bo"]
  })
}

test "the ledger keeps every trade, and marks those that are corrected or called off"
    with test_tabs {
  play_stocked(() => {
    (ann, bo) = (joined("ann"), joined("bo"))
    ids = [30, 4, 5].map(bars => trade_bars(ann, bo, bars))
    wait(24h)
    amend(ann, bo, ids[0], correct_to(3, 2))
    tab = joined("cy").open_tab("/ledger")
    expect tab.is_visible("3 trades so far. Every rate comes from these.")

    amend(ann, bo, ids[1], correct_to(6))
    for id in ids[1..] { amend(ann, bo, id, :call_off) }
    wait(5s)
    expect tab.is_visible(
      "1 trade so far, and 2 called off. Every rate comes from those that stand."
    )
    expect tab.texts(css("tbody tr")) == [
      "Mar 1, 2027, 9:00 AM Called off ann 🍫 5 bars of chocolate bo ☕ 1 bag of coffee",
      "Mar 1, 2027, 9:00 AM Called off ann 🍫 6 bars of chocolate First agreed: 4 bars bo ☕ 1 bag of coffee First agreed: 1 bag",
      "Mar 1, 2027, 9:00 AM Corrected ann 🍫 3 bars of chocolate First agreed: 30 bars bo ☕ 2 bags of coffee First agreed: 1 bag",
    ]
    expect tab.texts(css("td:nth-child(3) s"))
      == ["🍫 5 bars of chocolate", "🍫 6 bars of chocolate"]

    tab.type("Search people and goods", "corrected")
    expect becomes_true(2s, () => tab.count(css("tbody tr")) == 1)
    tab.click(css("tbody a"))
    expect tab.address() == "/trades/{ids[0]}"
  })
}

test "a trade's screen shows the whole crew each agreed change, in order, with its date"
    with test_tabs {
  play_stocked(() => {
    (ann, bo) = (joined("ann"), joined("bo"))
    id = trade_bars(ann, bo, 30)
    for bars in [3, 4] {
      wait(24h)
      amend(ann, bo, id, correct_to(bars))
    }

    tab = joined("cy").open_tab("/offers/{id}")
    deal = "ann traded 4 bars of chocolate for 1 bag of coffee with bo on Mar 1, 2027."
    expect tab.texts(css(".alert"))
      == ["{deal} Corrected from 30 bars of chocolate for 1 bag of coffee. See the trade"]
    tab.click("See the trade")

    wait(24h)
    amend(bo, ann, id, :call_off)
    kill()
    start([])
    tab.reload()
    expect tab.texts(css(".alert")) == ["{deal} Called off."] and tab.texts(css("s")) == [deal]
    expect tab.texts(css(".record li")) == [
      "First agreed: 30 bars of chocolate for 1 bag of coffee Mar 1, 2027, 9:00 AM",
      "Corrected to 3 bars of chocolate for 1 bag of coffee Mar 2, 2027, 9:00 AM",
      "Corrected to 4 bars of chocolate for 1 bag of coffee Mar 3, 2027, 9:00 AM",
      "Called off Mar 4, 2027, 9:00 AM",
    ]

    tab.visit("/trades/made-up")
    expect tab.is_visible("There's no such trade.")
  })
}

test "an offer's card says that its trade was called off, but not that it was corrected"
    with test_tabs {
  play_stocked(() => {
    (ann, bo, cy) = (joined("ann"), joined("bo"), joined("cy"))
    id = post(ann, 3, "chocolate", 1, "coffee")
    counter(cy, id, 5, 1)
    bo.send(Server.trades.accept_offer(id))
    (tab, swaps) = (ann.open_tab("/offers/{id}"), cy.open_tab("/swaps"))
    for (change, label) in [(correct_to(4), "Traded"), (:call_off, "Called off")] {
      amend(ann, bo, id, change)
      wait(5s)
      expect tab.texts(css(".offer header small")) == [label]
      expect swaps.texts(css(".missed small")) == ["ann's offer · {label}"]
    }
  })
}
