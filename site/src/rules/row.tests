test "what's left of a block gets no part of a tree, and no water" {
  row = plant(:wadi_parasol, Street { block: 39.9 })
  expect row.trunks() == [9.9, 19.9, 29.9]
  expect row.daily_liters(:wadi_parasol, 30) == 210
  expect plant(:wadi_parasol, Street { block: 40.0 }).trunks() == [5.0, 15.0, 25.0, 35.0]
}

test "a fixed spacing takes the place of the crown's width" {
  street = Street { block: 20.0, is_spacing_fixed: true, spacing: 6.0 }
  expect plant(:wadi_parasol, street).trunks() == [4.0, 10.0, 16.0]
}

test "a block that's shorter than one plot has no trees" {
  row = plant(:caravan_giant, Street { block: 15.9 })
  expect row.count == 0 and row.daily_liters(:caravan_giant, 10) == 0
}
