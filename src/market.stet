// Works out going rates from trades. It knows nothing of offers or counters, so they can't move
// one.
import ../share/quote { Point }
import ../share/ratio { Ratio }
import ./direct_rate { Swap, sets_rate, setter, window }
import ./going_rate
import ./rows { Trade }

// The rate of two goods that have been swapped for each other. `setter` is the trade that sets it.
pub data Direct { setter: Swap, latest: Swap, trade_count: Size }

// A way from one good to another through a third.
pub data Route { via_id: Text, first: Direct, second: Direct }

pub type Rate = direct(Direct) | estimate(Route)

pub fn Rate.ratio(self) -> Ratio {
  match self {
    :direct(direct) => direct.setter.ratio
    :estimate(route) => route.first.setter.ratio.then(route.second.setter.ratio)
  }
}

// Each trade is kept twice, under (from, to) and flipped under (to, from).
pub type Market { pairs: Map<(Text, Text), List<Swap>> = Map() }

pub fn Market.new() -> Market { Market {} }

// The trades between two goods, oldest first.
pub fn Market.swaps(self, from_id: Str, to_id: Str) -> List<Swap> {
  @pairs.get((from_id, to_id)) else []
}

// Trades have to be added in the order that they were agreed.
pub fn Market.add(edit self, trade: Trade) {
  // Its own pair gains one swap each way, and no other pair changes.
  claim every x: Text, y: Text {
    @swaps(x, y) == (old self).swaps(x, y) + going_rate.as_swaps(trade, x, y)
  }

  ratio = Ratio { give: trade.amounts.offered, get: trade.amounts.wanted }
  swap = Swap { number: trade.number, at: trade.at, ratio }
  @pairs.get_or_insert((trade.offered_id, trade.wanted_id), []).push(swap)
  @pairs.get_or_insert((trade.wanted_id, trade.offered_id), [])
    .push(Swap { ..swap, ratio: ratio.flipped() })
}

spec fn Market.has_swapped(self, from_id: Str, to_id: Str) -> Bool {
  not @swaps(from_id, to_id).is_empty()
}

fn Market.direct(self, from_id: Str, to_id: Str) -> Direct? {
  claim (result is not none) == @has_swapped(from_id, to_id)
  claim if result is some(direct) { sets_rate(direct.setter, @swaps(from_id, to_id)) }

  swaps = try @pairs.get((from_id, to_id))
  latest = try swaps.last()
  Direct { setter: setter(swaps), latest, trade_count: swaps.size }
}

// What one unit of a good goes for in another, if there's anything to go by.
pub fn Market.rate(self, from_id: Str, to_id: Str) -> Rate? {
  claim if result is some(:direct(direct)) { sets_rate(direct.setter, @swaps(from_id, to_id)) }
  claim if result is some(:estimate(route)) {
    sets_rate(route.first.setter, @swaps(from_id, route.via_id))
      and sets_rate(route.second.setter, @swaps(route.via_id, to_id))
  }

  // A guess never passes for a real rate, and never hides one.
  claim if from_id != to_id { (result is some(:direct(_))) == @has_swapped(from_id, to_id) }

  // There's an estimate whenever one could be made.
  claim if result is none and from_id != to_id {
    every via_id: Text {
      not (@has_swapped(from_id, via_id) and @has_swapped(via_id, to_id))
    }
  }

  claim if result is some(:estimate(route)) {
    every via_id: Text {
      if @has_swapped(from_id, via_id) and @has_swapped(via_id, to_id) {
        going_rate.backing(@swaps(from_id, via_id), @swaps(via_id, to_id))
          <= going_rate.backing(@swaps(from_id, route.via_id), @swaps(route.via_id, to_id))
      }
    }
  }

  if from_id == to_id { return none }
  if @direct(from_id, to_id) is some(direct) { return :direct(direct) }
  routes = @pairs.keys()
    .filter(pair => pair.0 == from_id)
    .filter_map(pair => @route(from_id, pair.1, to_id))
  best = try routes.max_by(route => route.support())
  prove every route in routes { route.support() <= best.support() }
  prove every via_id: Text {
    if @route(from_id, via_id, to_id) is some(route) { routes.has(route) }
  }

  prove @route(from_id, best.via_id, to_id) == best
  :estimate(best)
}

fn Market.route(self, from_id: Str, via_id: Str, to_id: Str) -> Route? {
  claim (result is not none) == (@has_swapped(from_id, via_id) and @has_swapped(via_id, to_id))
  claim if result is some(route) {
    route.support() == going_rate.backing(@swaps(from_id, via_id), @swaps(via_id, to_id))
  }

  Route { via_id, first: try @direct(from_id, via_id), second: try @direct(via_id, to_id) }
}

// A route is only as good as its weaker half: first by how many trades are behind that, and then by
// how recent they are. No two routes share a trade, so none tie, and both directions pick the same.
fn Route.support(self) -> (Int, Int) {
  (
    min(min(@first.trade_count, @second.trade_count), window),
    min(@first.latest.number, @second.latest.number),
  )
}

// The direct rate after each of a pair's last `count` trades.
pub fn Market.trend(self, from_id: Str, to_id: Str, count: Size) -> List<Ratio> {
  swaps = @swaps(from_id, to_id)
  var ratios = List<Ratio>()
  for last in max(0, swaps.size - count)..swaps.size {
    ratios.push(setter(swaps[..last + 1]).ratio)
  }

  ratios
}

// Replays the trades, and gives a point for each one of this pair, and for each other that moved
// its estimate.
pub fn history(trades: [Trade], from_id: Str, to_id: Str) -> List<Point> {
  var replay = Market(), points = List<Point>()
  for trade in trades {
    ends = [trade.offered_id, trade.wanted_id].count(id => id == from_id or id == to_id)
    if ends == 0 { continue }
    replay.add(trade)
    rate = replay.rate(from_id, to_id) else continue
    traded = if rate is :direct(direct) and ends == 2 { some(direct.latest.ratio) } else { none }
    if traded is none and points.last()?.rate == rate.ratio() { continue }
    points.push(Point {
      at: trade.at,
      rate: rate.ratio(),
      is_estimate: rate is :estimate(_),
      traded,
    })
  }

  points
}
