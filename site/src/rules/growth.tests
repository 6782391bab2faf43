// The Wadi Parasol takes 22 years, so at 11 it has done three quarters of its growing.
test crown_at {
  :wadi_parasol, 0  => Crown { width: 1.2, base: 1.8, top: 3.0 }
  :wadi_parasol, 11 => Crown { width: 7.8, base: 2.7, top: 6.0 }
  :wadi_parasol, 40 => Crown { width: 10.0, base: 3.0, top: 7.0 }
}

test daily_liters {
  :wadi_parasol, 0  => 18
  :wadi_parasol, 11 => 57
  :wadi_parasol, 22 => 70
}

test "no tree shrinks, drinks less or loses its crown from one year to the next" {
  for species in Species.all {
    for age in 1..=max_age {
      (before, after) = (crown_at(species, age - 1), crown_at(species, age))
      expect before.width <= after.width and before.top <= after.top
      expect after.base < after.top
      expect daily_liters(species, age - 1) <= daily_liters(species, age)
    }
  }
}

test "every species follows the same curve, over its own years" {
  (species, age) = (each(Species.all), each(0..=max_age))
  years_left = max(0.0, 1.0 - F64(age) / F64(species.years))
  grown = 1.0 - years_left * years_left

  // Lengths are rounded to a tenth of a meter, and water up to a liter.
  crown = crown_at(species, age)
  for (found, young, mature) in [
    (crown.width, 1.2, species.width),
    (crown.base, 1.8, species.base),
    (crown.top, 3.0, species.top),
  ] {
    exact = young + (meters.to_float(mature) - young) * grown
    expect -0.1 < meters.to_float(found) - exact < 0.02
  }

  expect -0.001
    < F64(daily_liters(species, age)) - F64(species.liters) * (0.25 + 0.75 * grown)
    < 1.2
}
