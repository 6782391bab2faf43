import ../words

// Makes up an assessment of one tree at one sun, for tests of what's done with its figures.
pub fn giving(added: Int, daily_liters: Int, possible: Int = 1000) -> Assessment {
  Assessment {
    species: :oryx_thorn,
    trees: 1,
    liters_each: daily_liters,
    daily_liters,
    added,
    by_buildings: 0,
    possible,
    samples: 1,
  }
}

test "each figure is worked out from the squares and the liters" {
  found = Assessment { ..giving(9000, 600), possible: 36000, samples: 3 }
  expect found.percent() == 25.0 and found.square_meters() == 30.0
  expect found.yearly_cubic_meters() == 219.0 and found.liters_per_square_meter() == 20.0
}

test "the total is the buildings' share and the trees' together" {
  found = Assessment { ..giving(250, 600), by_buildings: 500 }
  expect found.percent() == 25.0 and found.buildings_percent() == 50.0
  expect found.total_percent() == 75.0
}

test "a sun that leaves the sidewalk bare halves the average" {
  (west, east) = (Sun { altitude: 45.0, azimuth: 270.0 }, Sun { altitude: 20.0, azimuth: 90.0 })
  alone = assess(:wadi_parasol, Street {}, 15, [west]) else panic("it fits")
  both = assess(:wadi_parasol, Street {}, 15, [west, east]) else panic("it fits")
  expect alone.added > 0 and both.added == alone.added
  expect both.percent() == alone.percent().map(it => it / 2.0)
  expect both.square_meters() == alone.square_meters().map(it => it / 2.0)
}

// The last is the largest sidewalk, at every moment of the day.
test "a tree gives shade exactly when its figure shows as more than 0.0%" {
  possible = each(1000, 1999, 2000, 2001, 6000, 324000, 324001, 80 * 3000 * 39)
  for added in max(0, possible / 2000 - 2)..=possible / 2000 + 2 {
    found = giving(added, 1, possible: possible)
    expect found.gives_shade() == (words.percent(found.percent()) != "0.0%")
  }
}
