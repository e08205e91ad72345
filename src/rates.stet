// The going rates. They're worked out from the ledger each time, so they can't fall behind it.
import server/backend { User }
import ../share/good { Good }
import ../share/quote { Basis, Point, Quote }
import ../share/ratio { Ratio }
import ./dealing
import ./direct_rate { Swap, window }
import ./going_rate
import ./goods
import ./market { Market, Rate }
import ./rows { Trade }
import ./state { State }
import ./trades { standing_amounts }

// The trades that stand, at their latest amounts, in the order that they were first agreed. All
// that's worked out from trades starts here.
//
// This sorts in place of walking the index, since a proof doesn't know that such a walk gives each
// row just once. Trades are saved nearly in order, so it costs little.
fn in_order(db: State) -> List<Trade> {
  claim is_permutation(
    result,
    db.trades.entries().filter_map(row => dealing.as_it_stands(db, row.0, row.1)),
  )
  claim every i in 1..result.size { result[i - 1].number <= result[i].number }

  var trades = db.trades.all().to_list().filter_map(((id, saved)) => {
    Trade { ..saved, amounts: try standing_amounts(db, id, saved) }
  })

  trades.sort_by(trade => trade.number)
  trades
}

// The market has the trades that stand, and no others.
pub spec fn is_current(current: Market, db: State) -> Bool {
  every a: Text, b: Text {
    current.swaps(a, b) == going_rate.swaps_in(in_order(db), a, b)
  }
}

// It's what those trades give for this pair.
pub spec fn is_going(quoted: Quote?, db: State, from_id: Str, to_id: Str) -> Bool {
  going_rate.is_right(quoted, in_order(db), from_id, to_id)
}

pub fn current_market(db: State) -> Market {
  claim is_current(result, db)

  var current = Market()
  trades = in_order(db)
  for at, trade in trades {
    invariant every a: Text, b: Text {
      current.swaps(a, b) == going_rate.swaps_in(trades[..at], a, b)
    }

    current.add(trade)
  }

  current
}

pub fn quote(db: State, current: Market, from: Good, to: Good) -> Quote? {
  proved require is_current(current, db)
  claim if succeeds { is_going(result, db, from.id, to.id) }

  rate = try current.rate(from.id, to.id)
  last_traded = if rate is :direct(direct) { some(direct.latest.at) } else { none }
  Quote { from, to, ratio: rate.ratio(), basis: basis(db, rate), last_traded }
}

fn basis(db: State, rate: Rate) -> Basis {
  claim if succeeds { (result is :estimate(_)) == (rate is :estimate(_)) }

  match rate {
    :direct(direct) if direct.trade_count < window => :latest(direct.trade_count)
    :direct(_) => :middle
    :estimate(route) => :estimate(goods.find(db, route.via_id))
  }
}

export query between(_user: User, db: State, from_id: Text, to_id: Text) -> Quote? {
  claim if succeeds and db.goods.has(from_id) and db.goods.has(to_id) {
    is_going(result, db, from_id, to_id)
  }

  if not (db.goods.has(from_id) and db.goods.has(to_id)) { return none }
  quote(db, current_market(db), goods.find(db, from_id), goods.find(db, to_id))
}

// What one good goes for in `other`. `trend` is its last few direct rates, oldest first.
pub data Line { other: Good, quote: Quote?, trend: List<Ratio> }

pub data Sheet { good: Good, lines: List<Line> }

const trend_length = 12

// A good's rates against all the others. With no id it's the most traded good, if there are any. A
// retired good is listed only where it has a rate.
export query sheet(_user: User, db: State, id: Text?) -> Sheet? {
  claim if succeeds and result is some(sent) {
    every line in sent.lines { is_going(line.quote, db, sent.good.id, line.other.id) }
  }

  // It's for the good that was asked for, and has a line for every other that isn't retired.
  claim if succeeds and id is some(asked) { result?.good.id == asked }
  claim if succeeds and result is some(sent) {
    every other_id: Text {
      if db.goods.row(other_id)?.is_retired == false and other_id != sent.good.id {
        sent.lines.any(line => line.other.id == other_id)
      }
    }
  }

  good = if id is some(chosen) { goods.find(db, chosen) } else { try most_traded(db) }
  current = current_market(db)
  lines = goods.all(db).filter(other => other.id != good.id).map(other => Line {
    other,
    quote: quote(db, current, good, other),
    trend: current.trend(good.id, other.id, trend_length),
  })

  prove every line in lines { is_going(line.quote, db, good.id, line.other.id) }
  prove every other_id: Text {
    if db.goods.row(other_id)?.is_retired == false and other_id != good.id {
      lines.any(line => line.other.id == other_id and not line.other.is_retired)
    }
  }

  Sheet { good, lines: lines.filter(line => line.quote is not none or not line.other.is_retired) }
}

fn most_traded(db: State) -> Good? {
  trades = in_order(db)
  listed = goods.all(db).filter(good => not good.is_retired)
  listed.min_by(good => -trades.count(it => it.offered_id == good.id or it.wanted_id == good.id))
}

// One of a pair's last trades, and whether it's the one that sets the rate.
pub data Evidence { key number: Int, at: Moment, ratio: Ratio, sets_rate: Bool }

// A direct rate has `recent` trades, newest first. An estimate has its two `halves` instead.
pub data Story {
  from: Good,
  to: Good,
  quote: Quote?,
  points: List<Point>,
  recent: List<Evidence> = [],
  halves: List<Quote> = [],
}

// A pair's rate, how it's worked out and how it has moved.
export query story(_user: User, db: State, from_id: Text, to_id: Text) -> Story {
  claim if succeeds { is_going(result.quote, db, from_id, to_id) }
  claim if succeeds and result.quote?.basis is some(:estimate(via)) {
    result.halves is [first, second]
      and is_going(first, db, from_id, via.id)
      and is_going(second, db, via.id, to_id)
  }

  claim if succeeds and result.quote?.basis is not some(:estimate(_)) { result.halves.is_empty() }

  (from, to) = (goods.find(db, from_id), goods.find(db, to_id))
  current = current_market(db)
  points = market.history(in_order(db), from_id, to_id)
  var story = Story { from, to, quote: quote(db, current, from, to), points }
  match current.rate(from_id, to_id) {
    some(:direct(direct)) => story.recent = evidence(current.swaps(from_id, to_id), direct.setter)
    some(:estimate(route)) => {
      via = goods.find(db, route.via_id)
      story.halves = [(from, via), (via, to)].filter_map(((a, b)) => quote(db, current, a, b))
    }
    none => {}
  }

  story
}

fn evidence(swaps: [Swap], setter: Swap) -> List<Evidence> {
  swaps[max(0, swaps.size - window)..].reversed().map(swap => {
    Evidence { number: swap.number, at: swap.at, ratio: swap.ratio, sets_rate: swap == setter }
  })
}
