import ../share/amounts { Amount, Amounts }

// Each deal is what its poster gave and got, as in (3, "chocolate", 1, "coffee").
pub type Deal = (Amount, Text, Amount, Text)

pub fn trades_of(deals: List<Deal>) -> List<Trade> {
  var trades = List<Trade>()
  for i, (offered, offered_id, wanted, wanted_id) in deals {
    trades.push(Trade {
      number: i + 1,
      poster_id: "ann",
      taker_id: "bo",
      offered_id,
      wanted_id,
      amounts: Amounts { offered, wanted },
      at: Moment.epoch() + 1h * i,
    })
  }

  trades
}

fn market_of(deals: List<Deal>) -> Market {
  var market = Market()
  for trade in trades_of(deals) { market.add(trade) }
  market
}

// As in "3:1", "6:5 through tea" or "none".
fn rate_text(deals: List<Deal>, from_id: Str, to_id: Str) -> Text {
  rate = market_of(deals).rate(from_id, to_id) else return "none"
  text = "{rate.ratio().give}:{rate.ratio().get}"
  if rate is :estimate(route) { "{text} through {route.via_id}" } else { text }
}

fn bars_for_a_bag(amounts: List<Amount>) -> Text {
  rate_text(amounts.map(bars => (bars, "chocolate", 1, "coffee")), "chocolate", "coffee")
}

test "with fewer than five trades, the latest is the rate" {
  expect bars_for_a_bag([]) == "none"
  expect bars_for_a_bag([3]) == "3:1"
  expect bars_for_a_bag([2, 3, 4, 9]) == "9:1"
}

test "with five or more, the rate is the middle of the last five" {
  expect bars_for_a_bag([4, 2, 3, 9, 8]) == "4:1"
  expect bars_for_a_bag([1, 1, 1, 6, 2, 9, 8, 7]) == "7:1"
  expect bars_for_a_bag([3, 3, 3, 3, 3]) == "3:1"
}

test "two wild trades among five don't move a settled rate" {
  expect bars_for_a_bag([3, 3, 3, 999, 999]) == "3:1"
}

test "trades count by their ratio and not their size, whichever good was offered" {
  deals: List<Deal> = [
    (1, "coffee", 2, "chocolate"),
    (30, "chocolate", 10, "coffee"),
    (2, "coffee", 7, "chocolate"),
    (4, "chocolate", 1, "coffee"),
    (1, "coffee", 5, "chocolate"),
  ]

  expect rate_text(deals, "chocolate", "coffee") == "7:2"
  expect rate_text(deals, "coffee", "chocolate") == "2:7"
}

test "goods that have never been swapped are estimated through one other good, but not two" {
  deals: List<Deal> = [
    (3, "chocolate", 1, "coffee"), (5, "tea", 2, "coffee"), (4, "tea", 1, "honey"),
  ]
  expect rate_text(deals, "chocolate", "tea") == "6:5 through coffee"
  expect rate_text(deals, "tea", "chocolate") == "5:6 through coffee"
  expect rate_text(deals, "chocolate", "honey") == "none"
  expect rate_text(deals, "chocolate", "chocolate") == "none"
}

test "one real trade replaces an estimate, however old it is" {
  deals: List<Deal> = [
    (1, "chocolate", 9, "tea"), (3, "chocolate", 1, "coffee"), (5, "tea", 2, "coffee"),
  ]
  expect rate_text(deals, "chocolate", "tea") == "1:9"
}

test "an estimate takes the route with more trades behind it, and then the fresher one" {
  coffee: List<Deal> = [(3, "chocolate", 1, "coffee"), (1, "coffee", 2, "tea")]
  honey: List<Deal> = [(5, "chocolate", 1, "honey"), (1, "honey", 4, "tea")]
  expect rate_text(coffee + honey, "chocolate", "tea") == "5:4 through honey"
  expect rate_text(honey + coffee, "chocolate", "tea") == "3:2 through coffee"
  expect rate_text(coffee + coffee + honey, "chocolate", "tea") == "3:2 through coffee"
}

test "a route is judged by its weaker half" {
  (to_coffee, from_coffee): (List<Deal>, List<Deal>) =
    ([(3, "chocolate", 1, "coffee")], [(1, "coffee", 2, "tea")])
  honey: List<Deal> = [(5, "chocolate", 1, "honey"), (1, "honey", 4, "tea")]

  // The coffee route has the busiest half and the freshest, but also the stalest.
  deals = from_coffee + honey + to_coffee + to_coffee + to_coffee
  expect rate_text(deals, "chocolate", "tea") == "5:4 through honey"
}

// ## Against a slow, plain model

type Treat = chocolate | coffee | tea | honey
type Few = Int where 1 <= it <= 9

fn plain_direct(deals: List<Deal>, from_id: Str, to_id: Str) -> F64? {
  var prices = List<F64>()
  for (give, offered_id, get, wanted_id) in deals {
    if offered_id == from_id and wanted_id == to_id { prices.push(F64(get) / F64(give)) }
    if offered_id == to_id and wanted_id == from_id { prices.push(F64(give) / F64(get)) }
  }

  if prices.size < 5 { return prices.last() }
  var last_five = prices[prices.size - 5..].list()
  last_five.sort_with((a, b) => a < b)
  last_five[2]
}

fn is_close(ratio: Ratio, price: F64) -> Bool {
  (F64(ratio.get) / F64(ratio.give) - price).abs() < 1e-9
}

test "every rate matches the model, and is the reverse of the opposite one" (
  drawn: List<(Few, Treat, Few, Treat)>,
) {
  deals: List<Deal> = drawn.filter(it => it.1 != it.3).map(it => (it.0, it.1.name, it.2, it.3.name))
  market = market_of(deals)
  names = Treat.all.map(treat => Text(treat.name))
  for from in names {
    for to in names {
      if from == to { continue }
      vias = names.filter(
        via => plain_direct(deals, from, via) is not none
          and plain_direct(deals, via, to) is not none
      )
      rate = market.rate(from, to) else {
        expect plain_direct(deals, from, to) is none and vias.is_empty()
        continue
      }

      price = if rate is :estimate(route) {
        expect plain_direct(deals, from, to) is none and vias.has(route.via_id)
        (plain_direct(deals, from, route.via_id) else never)
          * (plain_direct(deals, route.via_id, to) else never)
      } else {
        plain_direct(deals, from, to) else never
      }

      expect is_close(rate.ratio(), price)
      expect is_close((market.rate(to, from) else never).ratio(), 1.0 / price)
    }
  }
}

test "a pair's history has each rate that it has had, and ends on today's" {
  deals: List<Deal> = [
    (3, "chocolate", 1, "coffee"),
    (1, "coffee", 6, "tea"),
    (1, "honey", 9, "chocolate"),
    (2, "chocolate", 1, "coffee"),
    (5, "tea", 2, "chocolate"),
    (9, "chocolate", 1, "coffee"),
  ]

  points = history(trades_of(deals), "chocolate", "tea")
  expect points.map(point => point.rate.figure()) == ["2", "3", "2.5"]
  expect points.map(point => point.is_estimate) == [true, true, false]
  expect points.map(point => point.at) == [1, 3, 4].map(hour => Moment.epoch() + 1h * hour)
  expect points.last()?.rate == market_of(deals).rate("chocolate", "tea")?.ratio()
}

test "a chart has the rate as it stood after every trade, and a dot for each of the pair's own" (
  drawn: List<(Few, Treat, Few, Treat)>,
) {
  deals: List<Deal> = drawn.filter(it => it.1 != it.3).map(it => (it.0, it.1.name, it.2, it.3.name))
  trades = trades_of(deals)
  points = history(trades, "chocolate", "tea")
  var direct_prices = List<F64>()
  for i, trade in trades {
    so_far = deals[..i + 1].list()
    charted = points.last_where(point => point.at <= trade.at)
    rate = market_of(so_far).rate("chocolate", "tea")
    price = plain_direct(so_far, "chocolate", "tea")
    expect charted?.rate == rate?.ratio()
    expect (charted?.is_estimate == false) == (price is not none)

    dot = points.first_where(point => point.at == trade.at)?.traded
    if plain_direct([deals[i]], "chocolate", "tea") is some(paid) {
      expect dot is some(ratio) and is_close(ratio, paid)
      direct_prices.push(price else never)
    } else {
      expect dot is none
    }
  }

  // The small line on the Rates screen has the last few of the direct rates.
  trend = market_of(deals).trend("chocolate", "tea", 3)
  expect trend.size == min(3, direct_prices.size)
  for i, ratio in trend {
    expect is_close(ratio, direct_prices[direct_prices.size - trend.size + i])
  }
}
