import test_tabs { css }
import server/scenarios { wait }
import ./haggles
import ./helpers {
  amend, correct_to, counter, errands, joined, play_stocked, position, post, tick, trade,
  trade_bars,
}
import ./swaps

with scenarios, test_tabs

test "each person is told what to hand over, and ticks off only their own half" {
  play_stocked(() => {
    (ann, bo) = (joined("ann"), joined("bo"))
    id = post(ann, 3, "chocolate", 1, "coffee")
    counter(bo, id, 5, 2)
    ann.send(Server.haggles.accept(position(ann, id)))
    (anns, bos) = (ann.open_tab("/swaps"), bo.open_tab("/swaps"))
    expect anns.texts(css(".handovers label"))
      == ["Give bo 5 bars of chocolate For 2 bags of coffee, agreed Mar 1"]
    expect bos.texts(css(".handovers label"))
      == ["Give ann 2 bags of coffee For 5 bars of chocolate, agreed Mar 1"]

    anns.click("Give bo 5 bars of chocolate")
    wait(5s)
    expect anns.count(css(".to-do")) == 0 and bos.texts(css(".to-do")) == ["1"]
    anns.click("Give bo 5 bars of chocolate")
    expect anns.texts(css(".to-do")) == ["1"]
    expect joined("cy").send(Server.swaps.set_handed_over(id, Seen.of(5), true)) fails e
      and e.message == "That isn't one of your trades."
  })
}

test "a reminder is for the difference between what's been given and what's now owed" {
  play_stocked(() => {
    (ann, bo) = (joined("ann"), joined("bo"))
    id = trade_bars(ann, bo, 3)
    (anns, bos) = (ann.open_tab("/swaps"), bo.open_tab("/swaps"))
    anns.click("Give bo 3 bars of chocolate")
    amend(ann, bo, id, correct_to(4, 2))
    wait(5s)
    expect anns.texts(css(".handovers label"))
      == ["Give bo 1 more bar of chocolate For 2 bags of coffee, agreed Mar 1, and since corrected"]
    expect errands(bo) == ["Give ann 2 bags of coffee"]

    anns.click("Give bo 1 more bar of chocolate")
    expect errands(ann) == ["Done: Give bo 1 more bar of chocolate"]
    amend(ann, bo, id, :call_off)
    wait(5s)
    back = "Get 4 bars of chocolate back from bo"
    expect anns.texts(css(".handovers label")) == ["{back} Agreed Mar 1, and since called off"]
    expect anns.texts(css(".to-do")) == ["1"] and bos.count(css(".to-do, .handovers li")) == 0

    anns.click(back)
    expect anns.is_checked(back) and anns.count(css(".to-do")) == 0
    anns.click(back)
    expect errands(ann) == [back] and anns.texts(css(".to-do")) == ["1"]
  })
}

test "a tick from a screen that's out of date settles nothing, and none is undone twice" {
  play_stocked(() => {
    (ann, bo) = (joined("ann"), joined("bo"))
    id = trade_bars(ann, bo, 3)
    [for_three] = ann.send(Server.swaps.handovers()) else never
    tick(ann, for_three, true)
    amend(ann, bo, id, correct_to(5))
    expect tick(ann, for_three, each(true, false)) fails e and e.message.contains("just changed")

    [for_five] = ann.send(Server.swaps.handovers()) else never
    for is_ticked in [true, true, false, false] { tick(ann, for_five, is_ticked) }
    expect errands(ann) == ["Give bo 2 more bars of chocolate"]
    amend(ann, bo, id, correct_to(3))
    expect errands(ann) == ["Done: Give bo 3 bars of chocolate"]
  })
}

test "an old trade that was done comes back on the list when it changes" {
  play_stocked(() => {
    (ann, bo) = (joined("ann"), joined("bo"))
    oldest = trade_bars(ann, bo, 9)
    tick(ann, ann.send(Server.swaps.handovers())[0], true)
    ids = [1, 2, 3, 4, 5, 6].map(bars => trade_bars(ann, bo, bars))
    expect errands(ann).size == 6
    amend(bo, ann, oldest, correct_to(8))
    expect errands(ann)[6] == "Get 1 bar of chocolate back from bo"
    expect ann.send(Server.swaps.to_do_count()) == 7

    // One that's called off with no tick leaves room among the last six.
    tick(ann, ann.send(Server.swaps.handovers())[6], true)
    amend(bo, ann, ids[0], :call_off)
    expect errands(ann)[5..] == ["Done: Get 1 bar of chocolate back from bo"]
  })
}

test "an old trade stays on the list until it's ticked off" {
  play_stocked(() => {
    (ann, bo) = (joined("ann"), joined("bo"))
    for bars in 1..=8 { trade(ann, bo, bars, "chocolate", 1, "coffee") }
    tick(ann, ann.send(Server.swaps.handovers())[6], true)
    listed = ann.send(Server.swaps.handovers())
    expect listed.map(it => "{it.owed}").join(" ") == "8 7 6 5 4 3 1"
  })
}
