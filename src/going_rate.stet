// The brief's rules for rates, in terms of the trades themselves. The claims about what a person is
// quoted use these, and they share no code with market.stet. None of this runs.
import ../share/ratio { Ratio }
import ./direct_rate { Swap }
import ./rows { Trade }

// The trades between two goods, whichever was offered, each seen from the first good.
pub spec fn swaps_in(trades: [Trade], from_id: Str, to_id: Str) -> [Swap] {
  trades.flat_map(trade => as_swaps(trade, from_id, to_id))
}

pub spec fn as_swaps(trade: Trade, from_id: Str, to_id: Str) -> [Swap] {
  Trade { number, at, amounts, .. } = trade
  if trade.offered_id == from_id and trade.wanted_id == to_id {
    [Swap { number, at, ratio: Ratio { give: amounts.offered, get: amounts.wanted } }]
  } else if trade.wanted_id == from_id and trade.offered_id == to_id {
    [Swap { number, at, ratio: Ratio { give: amounts.wanted, get: amounts.offered } }]
  } else {
    []
  }
}
