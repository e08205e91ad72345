import ./good { sample }

// Ten bars go for ten bags.
fn lean_of(offered: Amount, wanted: Amount) -> Lean {
  quote = Quote {
    from: sample("chocolate"),
    to: sample("coffee", "bag"),
    ratio: Ratio { give: 10, get: 10 },
    basis: :middle,
    last_traded: Moment.epoch(),
  }

  quote.lean(Amounts { offered, wanted })
}

test "amounts are even within a tenth of the rate, either way" {
  expect lean_of(100, 110) is :even and lean_of(110, 100) is :even
  expect lean_of(100, 111) is :poster and lean_of(111, 100) is :taker
}
