import test_tabs { BrowserTab, css }
import server/scenarios { TestClient, becomes_true, kill, move_clock, start, wait }
import ../share/amounts { Amount }
import ../share/good { Details }
import ./goods
import ./haggles
import ./helpers {
  amend, correct_to, counter, good_named, joined, play, play_stocked, position, post, signed_in,
  trade, trade_bars,
}
import ./offers
import ./requests
import ./swaps
import ./trades

with scenarios

// One trade a day. The last five of chocolate for coffee are at 2, 6, 4, 3 and 5 bars a bag, so the
// middle one is neither the latest, the third nor the middle of all six.
fn trade_for_a_while(ann: TestClient, bo: TestClient) {
  for bars in [1, 2, 6, 4, 3] {
    trade(ann, bo, bars, "chocolate", 1, "coffee")
    wait(24h)
  }

  trade(bo, ann, 2, "coffee", 10, "chocolate")
  wait(24h)
  trade(ann, bo, 1, "coffee", 6, "tea")
  wait(24h)
  trade(ann, bo, 1, "chocolate", 3, "noodles")
  wait(24h)
  trade(bo, ann, 5, "noodles", 2, "chocolate")
  wait(25h)
}

test "the rates screen says what the most traded good goes for, and on what basis" with test_tabs {
  play_stocked(() => {
    ann = joined("ann")
    trade_for_a_while(ann, joined("bo"))
    tab = ann.open_tab("/")
    tab.click("Rates")
    expect tab.is_visible("The going rate for chocolate") and tab.is_visible("1 bar goes for")
    expect tab.texts(css("tbody tr"))[..4] == [
      "☕ Coffee 0.25 bags 4 bars of chocolate for 1 bag Middle of the last 5 trades 4 days ago",
      "🍜 Noodles 2.5 cups Latest of 2 trades 1 day ago",
      "🍵 Tea ≈ 1.5 boxes Estimate through coffee Never",
      "🍪 Cookies No trades to go by",
    ]

    // The rate for noodles fell from 3 cups to 2.5.
    expect tab.attribute(css(".sparkline[aria-label='From 3 to 2.5'] polyline"), "points")
      == "0,0 80,20"

    tab.click("Tea")
    expect tab.texts(css("tbody tr"))[..3] == [
      "🍫 Chocolate ≈ 0.67 bars ≈ 1.5 boxes of tea for 1 bar Estimate through coffee Never",
      "☕ Coffee 0.17 bags 6 boxes of tea for 1 bag Only trade so far 3 days ago",
      "🍪 Cookies No trades to go by",
    ]
  })
}

test "a rate moves only once both people agree, and then to the amounts they agreed"
    with test_tabs {
  play_stocked(() => {
    (ann, bo) = (joined("ann"), joined("bo"))
    trade(ann, bo, 1, "chocolate", 2, "tea")
    id = post(ann, 1, "chocolate", 9, "tea")
    counter(bo, id, 1, 4)
    tab = joined("cy").open_tab("/rates")
    expect tab.texts(css(".rate")) == ["2 boxes"]
    ann.send(Server.haggles.accept(position(ann, id)))
    expect becomes_true(5s, () => tab.texts(css(".rate")) == ["4 boxes"])

    kill()
    start([])
    expect bo.open_tab("/rates").texts(css(".rate")) == ["4 boxes"]
  })
}

test "the latest trade is the one agreed last, whenever it was posted and whatever the clock said" {
  play_stocked(() => {
    (ann, bo) = (joined("ann"), joined("bo"))
    first_posted = post(ann, 1, "tea", 7, "noodles")
    wait(3h)
    trade(ann, bo, 1, "tea", 2, "noodles")
    move_clock(-2h)
    bo.send(Server.trades.accept_offer(first_posted))
    (tea, noodles) = (good_named(ann, "tea").id, good_named(ann, "noodles").id)
    story = ann.send(Server.rates.story(tea, noodles))
    expect story.quote?.fetches() == "7 cups"
    expect story.points.map(point => point.rate.figure()) == ["2", "7"]
    expect story.recent.map(it => (it.ratio.get, it.sets_rate)) == [(7, true), (2, false)]
  })
}

test "a retired good keeps the rates that it has, and is otherwise left out" {
  play_stocked(() => {
    ann = joined("ann")
    trade(ann, joined("bo"), 1, "chocolate", 2, "tea")
    for name in ["tea", "honey"] {
      signed_in("admin").send(Server.goods.set_retired(good_named(ann, name).id, true))
    }

    lines = (ann.send(Server.rates.sheet(none)) else never).lines
    expect lines.map(line => line.other.name())
      == ["coffee", "cookies", "hot sauce", "noodles", "tea", "wool socks"]
  })
}

test "a new server has no rates" with test_tabs {
  play(() => {
    expect joined("ann")
      .open_tab("/rates")
      .is_visible("There are no goods yet, so there are no rates.")
  })
}

test "a pair's screen shows the five trades behind its rate, and charts them all" with test_tabs {
  play_stocked(() => {
    ann = joined("ann")
    trade_for_a_while(ann, joined("bo"))
    tab = ann.open_tab("/rates")
    tab.click("☕ Coffee")
    expect tab.texts(css(".headline"))
      == ["🍫 1 bar of chocolate goes for 0.25 bags of coffee Middle of the last 5 trades"]
    tab.click("Coffee in chocolate")
    expect tab.texts(css(".headline"))
      == ["☕ 1 bag of coffee goes for 4 bars of chocolate Middle of the last 5 trades"]
    expect tab.texts(css("aside li")) == [
      "2 bags of coffee for 10 bars of chocolate 5 each, on Mar 6",
      "1 bag of coffee for 3 bars of chocolate 3 each, on Mar 5",
      "1 bag of coffee for 4 bars of chocolate 4 each, on Mar 4 Sets the rate",
      "1 bag of coffee for 6 bars of chocolate 6 each, on Mar 3",
      "1 bag of coffee for 2 bars of chocolate 2 each, on Mar 2",
    ]

    // The rate was 1, 2, 6, 4, 3 and 4, on a scale of 8. A day is 24 of the chart's 217 hours.
    expect tab.texts(css(".tick")) == ["0", "2", "4", "6", "8"]
    expect tab.attribute(css(".direct"), "points")
      == "0.0,87.5 11.1,87.5 11.1,75.0 22.1,75.0 22.1,25.0 33.2,25.0 33.2,50.0 44.2,50.0 44.2,62.5 55.3,62.5 55.3,50.0 100.0,50.0"
    expect tab.texts(css(".dates span")) == ["Mar 1", "Mar 4", "Mar 7", "Mar 10"]
    expect tab.texts(css(".legend li")) == ["Going rate", "Trade"] and tab.count(css(".dot")) == 6
    expect tab.attribute(
      css(".dot[aria-label='2 bags of coffee for 10 bars of chocolate, on Mar 6']"),
      "style",
    ) == "left: 55.3%; top: 37.5%;"

    tab.click("Week")
    expect tab.count(css(".dot")) == 3
  })
}

// Trades two bags of coffee for each of these numbers of bars, a day apart, and opens the chart.
fn chart_after(amounts: [Amount]) -> BrowserTab {
  (ann, bo) = (joined("ann"), joined("bo"))
  for bars in amounts {
    trade(ann, bo, 2, "coffee", bars, "chocolate")
    wait(24h)
  }

  ann.open_tab("/rates/{good_named(ann, "coffee").id}/{good_named(ann, "chocolate").id}")
}

test "a wild trade is marked at the top edge, and leaves the scale to the rate" with test_tabs {
  play_stocked(() => {
    tab = chart_after([6, 5, 4, 8, 60, 4])

    // The rate was 3, 2.5, 2, 4, 3 and 2.5.
    expect tab.texts(css(".tick")) == ["0", "1", "2", "3", "4", "5"]
    expect tab.attribute(css(".direct"), "points")
      == "0.0,40.0 16.7,40.0 16.7,50.0 33.3,50.0 33.3,60.0 50.0,60.0 50.0,20.0 66.7,20.0 66.7,40.0 83.3,40.0 83.3,50.0 100.0,50.0"
    expect tab.attribute(css(".dot.off-scale"), "style") == "left: 66.7%; top: 0%;"
    expect tab.name_of(css(".dot.off-scale"))
      == "2 bags of coffee for 60 bars of chocolate, on Mar 5, off the scale"
    expect tab.texts(css(".figure")) == ["30"] and tab.count(css(".dot")) == 6
    expect tab.texts(css(".legend li")) == ["Going rate", "Trade", "Trade off the scale"]
    expect tab.texts(css("aside li"))[1]
      == "2 bags of coffee for 60 bars of chocolate 30 each, on Mar 5"
  })
}

test "but if that trade sets the rate, the scale holds it" with test_tabs {
  play_stocked(() => {
    tab = chart_after([6, 60])
    expect tab.texts(css(".tick")) == ["0", "10", "20", "30", "40"]
    expect tab.count(css(".off-scale, .figure")) == 0
  })
}

test "a trade from a fast clock is charted with the next, and keeps its date in the ledger"
    with test_tabs {
  play_stocked(() => {
    _ = (joined("ann"), joined("bo"))
    var today = 0
    for day in [0, 30, 2, 5, 20] {
      move_clock(24h * (day - today))
      today = day
      trade(signed_in("ann"), signed_in("bo"), 3, "chocolate", 1, "coffee")
    }

    wait(480h)  // It's now day 40.
    tab = signed_in("ann").open_tab("/rates")
    tab.click("☕ Coffee")
    lefts = [1, 2, 3, 4, 5].map(n => tab.attribute(css(".dot:nth-of-type({n})"), "style"))
    expect lefts == ["0", "5", "5", "12.5", "50"].map(x => some("left: {x}%; top: 16.7%;"))
    tab.click("Ledger")
    expect tab.texts(css("tbody td:first-child")).map(it => Text(it.cut(',').0))
      == ["Mar 21", "Mar 6", "Mar 3", "Mar 31", "Mar 1"]
  })
}

test "an estimate's screen says so in its headline and its chart, and shows its halves"
    with test_tabs {
  play_stocked(() => {
    ann = joined("ann")
    trade_for_a_while(ann, joined("bo"))
    tab = ann.open_tab("/rates")
    tab.click("🍵 Tea")
    expect tab.texts(css(".headline"))
      == ["🍫 1 bar of chocolate goes for ≈ 1.5 boxes of tea Estimate through coffee"]
    expect tab.texts(css("aside li")) == [
      "1 bar of chocolate for 0.25 bags of coffee Middle of the last 5 trades",
      "1 bag of coffee for 6 boxes of tea Only trade so far",
    ]
    expect tab.texts(css(".legend li")) == ["Estimate"]
    expect tab.attribute(css(".estimated"), "points") == "0.0,25.0 100.0,25.0"
    expect tab.attribute(css(".direct"), "points") == ""

    tab.back()
    tab.click("🍪 Cookies")
    expect tab.has_text(css("main"), "no other good links them")
  })
}

test "the board heads with the freshest rates, and sets each offer beside its own" with test_tabs {
  play_stocked(() => {
    (ann, bo) = (joined("ann"), joined("bo"))
    trade_for_a_while(ann, bo)
    _ = post(ann, 1, "honey", 1, "tea")
    _ = post(ann, 3, "tea", 2, "chocolate")
    _ = post(ann, 5, "chocolate", 1, "coffee")
    tab = bo.open_tab("/")
    expect tab.texts(css(".ticker a")) == [
      "🍫 1 bar of chocolate goes for",
      "2.5 cups of noodles 🍜 Latest of 2 trades",
      "0.25 bags of coffee ☕ 4 bars of chocolate for 1 bag Middle of the last 5 trades",
      "≈ 1.5 boxes of tea 🍵 Estimate through coffee",
    ]
    expect tab.texts(css(".rate-note")) == [
      "1 bag of coffee goes for 4 bars of chocolate Middle of the last 5 trades In your favor",
      "1 bar of chocolate goes for ≈ 1.5 boxes of tea Estimate through coffee About even",
      "No going rate yet. This trade would set it.",
    ]
    expect ann.open_tab("/").texts(css(".rate-note .badge")) == ["In their favor", "About even"]
  })
}

test "the strip also gives a figure that's under 1 the other way round" with test_tabs {
  play_stocked(() => {
    (ann, bo) = (joined("ann"), joined("bo"))
    trade(ann, bo, 1, "hot sauce", 6, "chocolate")
    wait(1h)
    trade(ann, bo, 1, "chocolate", 4, "noodles")
    tab = ann.open_tab("/")
    expect tab.texts(css(".ticker .quote")) == [
      "4 cups of noodles 🍜 Only trade so far",
      "0.17 bottles of hot sauce 🌶️ 6 bars of chocolate for 1 bottle Only trade so far",
    ]

    wait(1h)
    trade(ann, bo, 1, "chocolate", 1, "tea")
    trade(ann, bo, 8, "noodles", 1, "honey")
    tab.reload()
    expect tab.texts(css(".ticker .quote"))[0] == "1 box of tea 🍵 Only trade so far"
    expect tab.texts(css(".ticker .quote"))[3]
      == "≈ 0.5 jars of honey 🍯 ≈ 2 bars of chocolate for 1 jar Estimate through noodles"
  })
}

test "the strip has four rates on a wide screen, and the first two on a phone" with test_tabs {
  set_time_limit(5m)
  play_stocked(() => {
    (ann, bo) = (joined("ann"), joined("bo"))
    for name in ["honey", "noodles", "tea", "coffee"] {
      trade(ann, bo, 3, "chocolate", 1, name)
      wait(1h)
    }

    _ = post(ann, 3, "chocolate", 1, "coffee")
    tab = bo.open_tab("/")
    rates = ["of coffee ☕", "of tea 🍵", "of noodles 🍜", "of honey 🍯"]
    for (width, count) in [(1280, 4), (768, 4), (390, 2)] {
      tab.resize(width, 844)
      expect rates.filter(rate => tab.is_visible(rate)) == rates[..count]
    }

    expect tab.bounding_box(css(".ticker")).height < 180.0
  })
}

test "the strip fits on a phone, even with the longest names" with test_tabs {
  set_time_limit(5m)
  play(() => {
    (admin, bo) = (signed_in("admin"), joined("bo"))
    names = ["A", "B", "C", "D", "E"].map(letter => letter + "W".repeat(29))
    for name in names {
      unit = "M".repeat(15)
      _ = admin.send(Server.goods.add(Details { name, unit, units: unit, picture: :parcel }))
    }

    for name in names[1..4] { trade(admin, bo, 999, names[0], 1, name) }
    trade(admin, bo, 999, names[1], 1, names[4])
    tab = bo.open_tab("/")
    expect tab.count(css(".ticker small")) == 4
    for width in [320, 390, 900, 1280] {
      tab.resize(width, 800)
      expect not tab.overflows_horizontally(css("html, .ticker, .ticker a"))
    }
  })
}

test "an offer or a counter is weighed against the rate as it's typed" with test_tabs {
  play_stocked(() => {
    (ann, bo) = (joined("ann"), joined("bo"))
    trade(ann, bo, 3, "chocolate", 1, "coffee")
    posting = ann.open_tab("/")
    posting.click("Post an offer")
    posting.type("You give: good", "🍫 bar of chocolate")
    posting.type("You want: good", "☕ bag of coffee")
    expect posting.texts(css("dialog .rate-note"))
      == ["1 bag of coffee goes for 3 bars of chocolate Only trade so far In your favor"]
    posting.type("You give: amount", "3")
    expect posting.is_visible("About even")

    countering = bo.open_tab("/offers/{post(ann, 3, "chocolate", 1, "coffee")}")
    countering.type("You give coffee", "2")
    expect countering.texts(css("form .badge")) == ["In their favor"]
    countering.type("You get chocolate", "9")
    expect countering.texts(css("form .badge")) == ["In your favor"]

    // Once it's sent, the offer's card and the haggle's each weigh their own amounts.
    countering.click("Send counter")
    expect countering.texts(css(".rate-note .badge")) == ["About even", "In your favor"]
  })
}

test "the fifth trade is the first to make a middle, and its goods are then the most traded" {
  play_stocked(() => {
    (ann, bo) = (joined("ann"), joined("bo"))
    trade(ann, bo, 1, "chocolate", 1, "tea")
    for cups in [2, 9, 4, 8] { trade(ann, bo, 1, "tea", cups, "noodles") }
    expect tea_in_noodles(ann) == "8 cups, Latest of 4 trades"
    trade(ann, bo, 1, "tea", 1, "noodles")
    expect tea_in_noodles(ann) == "4 cups, Middle of the last 5 trades"
  })
}

fn tea_in_noodles(viewer: TestClient) -> Text {
  shown = viewer.send(Server.rates.sheet(none)) else never
  expect shown.good.name() == "tea"
  found = shown.lines.first_where(line => line.other.name() == "noodles")?.quote else never
  "{found.fetches()}, {found.basis.label()}"
}

// ## Once a trade is corrected or called off

fn story_of(viewer: TestClient, from: Str, to: Str) -> Story {
  viewer.send(Server.rates.story(good_named(viewer, from).id, good_named(viewer, to).id))
}

// As in "3 bars, Only trade so far: 3", which ends with the chart's line.
fn rate_and_line(viewer: TestClient, from: Str, to: Str) -> Text {
  told = story_of(viewer, from, to)
  going = told.quote else return "none"
  "{going.fetches()}, {going.basis.label()}: {told.points.map(it => it.rate.figure()).join(" ")}"
}

test "a request moves no rate, and once it's agreed no chart has a trace of the mistake" {
  play_stocked(() => {
    (ann, bo, cy) = (joined("ann"), joined("bo"), joined("cy"))
    id = trade_bars(ann, bo, 30)
    trade(cy, joined("di"), 1, "coffee", 2, "tea")
    expect bo.send(Server.swaps.to_do_count()) == 1
    helpers.ask(ann, id, correct_to(3))
    expect bo.send(Server.swaps.to_do_count()) == 2
    expect rate_and_line(cy, "coffee", "chocolate") == "30 bars, Only trade so far: 30"
    expect rate_and_line(cy, "tea", "chocolate") == "≈ 15 bars, Estimate through coffee: 15"

    bo.send(Server.requests.agree(helpers.seen_request(bo, id)))
    expect rate_and_line(cy, "coffee", "chocolate") == "3 bars, Only trade so far: 3"
    expect rate_and_line(cy, "tea", "chocolate") == "≈ 1.5 bars, Estimate through coffee: 1.5"
    expect story_of(cy, "coffee", "chocolate").points.map(it => it.traded?.get) == [3]
  })
}

test "a rate and its whole line follow each call-off and correction" {
  play_stocked(() => {
    (ann, bo) = (joined("ann"), joined("bo"))
    ids = [1, 2, 3, 6, 30, 5].map(bars => trade_bars(ann, bo, bars))
    expect rate_and_line(ann, "coffee", "chocolate")
      == "5 bars, Middle of the last 5 trades: 1 2 3 6 3 5"
    amend(ann, bo, ids[4], :call_off)
    expect rate_and_line(ann, "coffee", "chocolate")
      == "3 bars, Middle of the last 5 trades: 1 2 3 6 3"
    amend(bo, ann, ids[0], :call_off)
    expect rate_and_line(ann, "coffee", "chocolate") == "5 bars, Latest of 4 trades: 2 3 6 5"
    amend(ann, bo, ids[1], correct_to(4))
    expect rate_and_line(ann, "coffee", "chocolate") == "5 bars, Latest of 4 trades: 4 3 6 5"

    expect story_of(ann, "coffee", "chocolate").recent.map(it => it.ratio.get) == [5, 6, 3, 4]
    lines = (ann.send(Server.rates.sheet(good_named(ann, "coffee").id)) else never).lines
    expect lines.flat_map(line => line.trend).map(it => it.get) == [4, 3, 6, 5]
  })
}

test "a pair whose trades are called off goes back to an estimate, and then to no rate" {
  play_stocked(() => {
    (ann, bo, cy) = (joined("ann"), joined("bo"), joined("cy"))
    _ = trade_bars(ann, bo, 3)
    (second, third) = (post(ann, 1, "coffee", 2, "tea"), post(ann, 1, "tea", 4, "chocolate"))
    counter(cy, third, 1, 3)
    for id in [second, third] { bo.send(Server.trades.accept_offer(id)) }
    expect rate_and_line(cy, "tea", "chocolate") == "4 bars, Only trade so far: 1.5 4"

    amend(ann, bo, third, :call_off)
    expect rate_and_line(cy, "tea", "chocolate") == "≈ 1.5 bars, Estimate through coffee: 1.5"
    expect cy.send(Server.offers.board()).is_empty()
    over = "That offer has already been traded."
    expect cy.send(Server.trades.accept_offer(third)) fails e and e.message == over
    expect ann.send(Server.haggles.accept(position(ann, third))) fails e and e.message == over

    amend(ann, bo, second, :call_off)
    lines = (cy.send(Server.rates.sheet(good_named(cy, "tea").id)) else never).lines
    expect lines.all(line => line.quote is none and line.trend.is_empty())
  })
}

test "a called-off trade doesn't count toward the most traded good, or as the last traded" {
  play_stocked(() => {
    (ann, bo) = (joined("ann"), joined("bo"))
    trade(ann, bo, 1, "tea", 1, "honey")
    trade(ann, bo, 1, "tea", 1, "noodles")
    ids = [3, 4, 5].map(bars => {
      wait(24h)
      trade_bars(ann, bo, bars)
    })

    first_at = ann.send(Server.trades.of_offer(ids[0]))?.at
    expect ann.send(Server.rates.sheet(none))?.good.name() == "chocolate"
    amend(ann, bo, ids[0], correct_to(2))
    for id in ids[1..] { amend(ann, bo, id, :call_off) }
    expect ann.send(Server.rates.sheet(none))?.good.name() == "tea"
    expect story_of(ann, "coffee", "chocolate").quote?.last_traded == first_at
  })
}
