fn figure_of(get: Count, give: Count) -> Text { Ratio { give, get }.figure() }

test "a figure has up to two decimals, and is rounded to the nearest" {
  expect figure_of(6, 2) == "3" and figure_of(5, 2) == "2.5" and figure_of(21, 20) == "1.05"
  expect figure_of(1, 3) == "0.33" and figure_of(2, 3) == "0.67" and figure_of(1, 8) == "0.13"
  expect figure_of(998, 999) == "1" and figure_of(998_001, 1) == "998,001"
  expect Ratio { give: 3, get: 1 }.figure(6) == "2"
}

test "a small rate keeps two digits, and never reads as nothing" {
  expect figure_of(1, 12) == "0.083" and figure_of(1, 100) == "0.01"
  expect figure_of(1, 998_001) == "0.000001"
}

test "a figure is within 5% of the true one" (ratio: Ratio, amount: Amount) {
  shown = ratio.figure(amount).replace(",", "").to_float() else never
  expect (shown / (ratio.value() * F64(amount)) - 1.0).abs() <= 0.05
}
