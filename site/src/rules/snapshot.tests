import ./ray_tracer { Altitude, closest_in_row, depth_below_roofs, rounding }

// The one tree stands 5 m along, and its shadow is centered 10 m beyond that.
test "a shadow that falls ahead of a tree leaves the ground behind it in the sun" {
  moment =
    Snapshot(:wadi_parasol, Street { block: 10.0 }, 40, Sun { altitude: 26.565, azimuth: 180.0 })
  expect not moment.is_sunny_at(15.0, 2.0)
  expect moment.is_sunny_at(-5.0, 2.0) and moment.is_sunny_at(5.0, 2.0)
  expect moment.is_sunny_at(15.0, 5.1)
}

test "nobody is in the sun at night, even on a street with no trees" {
  expect not Snapshot(:caravan_giant, Street { block: 10.0 }, 40, none).is_sunny_at(5.0, 2.0)
}

test "a point is sunny exactly when its ray misses every crown and both walls" (
  species: Species,
  age: Age,
  site: Street,
  altitude: Altitude,
  azimuth: street.Heading,
) {
  sun = Sun { altitude: F64(altitude), azimuth: F64(azimuth) }
  moment = Snapshot(species, site, age, sun)
  bare = Snapshot(species, Street { ..site, near_height: 0.0, far_height: 0.0 }, age, sun)
  for step in 0..=40 {
    for across in -4..=10 {
      (x, y) = (to_float(site.block) * F64(step) / 40.0, F64(across))
      closest = closest_in_row(x, y, sun, moment.crown, moment.trees.trunks(), site)
      if (closest - 1.0).abs() <= rounding { continue }
      expect bare.is_sunny_at(x, y) == (closest > 1.0)

      // A point at the very foot of a wall may count either way.
      depth = depth_below_roofs(y, sun, site)
      is_at_wall = y * 2.0 == to_float(site.strip + (site.sidewalk + site.setback) * 2)
      if depth.abs() > rounding and not is_at_wall {
        expect moment.is_sunny_at(x, y) == (closest > 1.0 and depth < 0.0)
      }
    }
  }
}
