// The brief's rules for rates, in terms of the trades themselves. The claims about what a person is
// quoted use these, and they share no code with market.stet. None of this runs.
import ../share/quote { Quote }
import ../share/ratio { Ratio }
import ./direct_rate { Swap, sets_rate }
import ./rows { Trade }

// Whether this is the quote that these trades, oldest first, give for a pair of goods.
pub spec fn is_right(quoted: Quote?, trades: [Trade], from_id: Str, to_id: Str) -> Bool {
  swaps = swaps_in(trades, from_id, to_id)
  quote = quoted
    else return from_id == to_id or (swaps.is_empty() and not is_linked(trades, from_id, to_id))
  (quote.from.id, quote.to.id) == (from_id, to_id)
    and from_id != to_id
    and quote.last_traded == swaps.last()?.at
    and match quote.basis {
      :middle => swaps.size >= 5 and is_direct(quote.ratio, swaps)
      :latest(count) => count == swaps.size and count < 5 and is_direct(quote.ratio, swaps)
      :estimate(via) => swaps.is_empty()
        and is_best_link(trades, from_id, via.id, to_id)
        and is_product(
          quote.ratio,
          swaps_in(trades, from_id, via.id),
          swaps_in(trades, via.id, to_id),
        )
    }
}

// It's the ratio of the trade that sets the rate.
spec fn is_direct(ratio: Ratio, swaps: [Swap]) -> Bool {
  any swap in swaps { sets_rate(swap, swaps) and ratio == swap.ratio }
}

// It's what swapping at one direct rate and then at the other would fetch.
spec fn is_product(ratio: Ratio, first: [Swap], second: [Swap]) -> Bool {
  any a in first {
    any b in second {
      sets_rate(a, first)
        and sets_rate(b, second)
        and ratio.give == a.ratio.give * b.ratio.give
        and ratio.get == a.ratio.get * b.ratio.get
    }
  }
}

// Both goods have been swapped for some other one.
spec fn is_linked(trades: [Trade], from_id: Str, to_id: Str) -> Bool {
  any via_id: Text { links(trades, from_id, via_id, to_id) }
}

spec fn links(trades: [Trade], from_id: Str, via_id: Str, to_id: Str) -> Bool {
  not swaps_in(trades, from_id, via_id).is_empty()
    and not swaps_in(trades, via_id, to_id).is_empty()
}

spec fn is_best_link(trades: [Trade], from_id: Str, via_id: Str, to_id: Str) -> Bool {
  every other_id: Text {
    if links(trades, from_id, other_id, to_id) {
      backing(swaps_in(trades, from_id, other_id), swaps_in(trades, other_id, to_id))
        <= backing(swaps_in(trades, from_id, via_id), swaps_in(trades, via_id, to_id))
    }
  }
}

// How many trades the weaker half has, up to five, and then how recent the staler half is.
pub spec fn backing(first: [Swap], second: [Swap]) -> (Int, Int) {
  (
    min(min(first.size, second.size), 5),
    min(first.last()?.number else 0, second.last()?.number else 0),
  )
}

// The trades between two goods, whichever was offered, each seen from the first good.
pub spec fn swaps_in(trades: [Trade], from_id: Str, to_id: Str) -> [Swap] {
  trades.flat_map(trade => as_swaps(trade, from_id, to_id))
}

pub spec fn as_swaps(trade: Trade, from_id: Str, to_id: Str) -> [Swap] {
  Trade { number, at, amounts, .. } = trade
  if trade.offered_id == from_id and trade.wanted_id == to_id {
    [Swap { number, at, ratio: Ratio { give: amounts.offered, get: amounts.wanted } }]
  } else if trade.wanted_id == from_id and trade.offered_id == to_id {
    [Swap { number, at, ratio: Ratio { give: amounts.wanted, get: amounts.offered } }]
  } else {
    []
  }
}
