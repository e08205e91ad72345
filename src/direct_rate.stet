// Picks the trade that sets the rate between two goods that have been swapped for each other.
import ../share/ratio { Ratio }

// How many of a pair's latest trades its rate is the middle of.
pub const window = 5

// A trade, seen from one of its two goods.
pub data Swap { number: Int, at: Moment, ratio: Ratio }

// Returns the trade that sets a pair's rate, given all of its trades with the oldest first.
pub fn setter(swaps: [Swap]) -> Swap {
  require swaps.size > 0
  claim sets_rate(result, swaps)

  if swaps.size < window { return swaps[swaps.size - 1] }
  var recent = swaps[swaps.size - window..].list()
  proof ratios_can_be_sorted(recent)
  recent.sort_with(fetches_less)
  proof third_is_middle(recent)
  recent[window / 2]
}

fn fetches_less(a: Swap, b: Swap) -> Bool { a.ratio.is_below(b.ratio) }

// The brief's rule: the middle ratio of the last five trades, or the latest when there are fewer.
pub spec fn sets_rate(swap: Swap, swaps: [Swap]) -> Bool {
  if swaps.size < 5 { swaps.last() == swap } else { is_middle(swap, swaps[swaps.size - 5..]) }
}

// It's one of the five, and at most two of them lie on either side of it.
spec fn is_middle(middle: Swap, five: [Swap]) -> Bool {
  Ratio { give, get } = middle.ratio
  five.has(middle)
    and five.count(swap => swap.ratio.get * give < get * swap.ratio.give) <= 2
    and five.count(swap => swap.ratio.get * give > get * swap.ratio.give) <= 2
}

// ## Why sorting finds the middle

proof fn ratios_can_be_sorted(swaps: [Swap]) {
  claim is_strict_weak_order(swaps, fetches_less)

  prove every a in swaps {
    every b in swaps {
      every c in swaps {
        not fetches_less(a, c) or fetches_less(a, b) or fetches_less(b, c)
      }
    }
  } by {
    lies_between(a.ratio, b.ratio, c.ratio)
  }
}

proof fn lies_between(a: Ratio, b: Ratio, c: Ratio) {
  claim if a.is_below(c) { a.is_below(b) or b.is_below(c) }
}

proof fn third_is_middle(five: [Swap]) {
  require five.size == 5, five.sorted(fetches_less)
  claim is_middle(five[2], five)

  prove five == [five[0], five[1], five[2], five[3], five[4]]
}
