pub fn sample(name: GoodName, unit: Unit = "bar") -> Good {
  details = Details { name, unit, units: "{unit}s", picture: :parcel }
  Good { id: name, details, is_retired: false }
}

test "a title begins with a capital, and keeps the rest as it was typed" {
  expect sample("chocolate").title() == "Chocolate"
  expect sample("Tim Tams").title() == "Tim Tams"
  expect sample("抹茶").title() == "抹茶"
}
