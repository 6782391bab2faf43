// What one species would do for one block. Every figure of shade or water on the page comes from
// here.
import ./clearance
import ./growth { Age }
import ./row
import ./shade
import ./shadow
import ./species { Species }
import ./street { Street }
import ./sun { Sun }

// `shaded` and `possible` count the sidewalk's squares, once for each of the `samples` of the sun.
pub data Assessment {
  species: Species,
  trees: Size,
  daily_liters: Int,
  shaded: Int,
  possible: Int,
  samples: Size,
}

// Returns none for a tree that's excluded, so that it has no figures to rank or compare.
pub fn assess(species: Species, street: Street, age: Age, suns: [Sun]) -> Assessment? {
  claim (result is not none) == clearance.fits(species, street)
  claim if result is some(found) {
    spec trees = row.plant(species, street)
    spec crown = growth.crown_at(species, age)
    found.species == species
      and found.trees == trees.count
      and found.daily_liters == trees.count * growth.daily_liters(species, age)
      and found.shaded == suns.sum(
        sun => shade.on_sidewalk(shadow.cast(crown, sun, street.heading), trees, street)
      )
  }

  claim if result is some(found) { 0 <= found.shaded <= found.possible }

  if not clearance.fits(species, street) { return none }
  (trees, crown) = (row.plant(species, street), growth.crown_at(species, age))
  Assessment {
    species,
    trees: trees.count,
    daily_liters: trees.daily_liters(species, age),
    shaded: suns.sum(
      sun => shade.on_sidewalk(shadow.cast(crown, sun, street.heading), trees, street)
    ),
    possible: suns.size * shade.sidewalk_squares(street),
    samples: suns.size,
  }
}

// The share of the sidewalk that's in shade, on average, or none if the sun is never up.
pub fn Assessment.percent(self) -> F64? {
  if @samples == 0 { return none }
  100.0 * F64(@shaded) / F64(@possible)
}

pub fn Assessment.square_meters(self) -> F64? {
  if @samples == 0 { return none }
  F64(@shaded) / F64(@samples * shade.squares_per_square_meter)
}

pub fn Assessment.yearly_cubic_meters(self) -> F64 { F64(@daily_liters * 365) / 1000.0 }

// The water that each square meter of shade takes a day, or none if there's no shade.
pub fn Assessment.liters_per_square_meter(self) -> F64? {
  if @shaded == 0 { return none }
  F64(@daily_liters) / try @square_meters()
}
