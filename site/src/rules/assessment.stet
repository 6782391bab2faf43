// What one species would do for one block: the shade that it adds, and the water that it needs.
import ./baseline { by_buildings_at }
import ./buildings
import ./clearance
import ./growth { Age, Crown }
import ./percent { as_percent, is_percent }
import ./row { Row }
import ./shade
import ./shadow
import ./species { Species }
import ./street { Street }
import ./sun { Sun }

// `added`, `by_buildings` and `possible` count the sidewalk's squares, once for each of the
// `samples` of the sun. The trees have only `added` those that no building shades.
// Other files can't make or change one, so each is what `assess` gave.
pub type Assessment {
  pub readonly species: Species,
  pub readonly trees: Size,
  pub readonly liters_each: Int,
  pub readonly daily_liters: Int,
  pub readonly added: Int,
  pub readonly by_buildings: Int,
  pub readonly possible: Int,
  pub readonly samples: Size,
}
  // The sum on a finalist's card multiplies out to its total.
  claim @trees * @liters_each == @daily_liters
  // The shade is never more than the sidewalk, and a share is never divided by zero.
  claim 0 <= @added and 0 <= @by_buildings and @added + @by_buildings <= @possible
  claim (@possible == 0) == (@samples == 0)

pub spec fn any_shade_at(sun: Sun, crown: Crown, trees: Row, street: Street) -> Int {
  slant = buildings.slant_of(sun, street.heading)
  shade.in_any_shade(shadow.cast(crown, sun, street.heading), slant, trees, street)
}

pub fn added_at(sun: Sun, crown: Crown, trees: Row, street: Street) -> Int {
  claim 0 <= result and result + by_buildings_at(sun, street) <= shade.sidewalk_squares(street)
  claim result + by_buildings_at(sun, street) == any_shade_at(sun, crown, trees, street)
  spec cast = shadow.cast(crown, sun, street.heading)
  claim if not street.has_buildings() { result == shade.under_crowns(cast, trees, street) }
  claim shade.can_count_all(cast, buildings.slant_of(sun, street.heading), trees, street)

  slant = buildings.slant_of(sun, street.heading)
  shade.added(shadow.cast(crown, sun, street.heading), slant, trees, street)
}

// Returns none for a tree that's excluded, so that it has no figures to rank or compare.
pub fn assess(species: Species, street: Street, age: Age, suns: [Sun]) -> Assessment? {
  claim (result is not none) == clearance.fits(species, street)
  claim if result is some(found) {
    spec trees = row.plant(species, street)
    spec crown = growth.crown_at(species, age)
    found.species == species
      and found.trees == trees.count
      and found.liters_each == growth.daily_liters(species, age)
      and found.daily_liters == trees.count * growth.daily_liters(species, age)
      and found.added == suns.sum(sun => added_at(sun, crown, trees, street))
      and found.by_buildings == suns.sum(sun => by_buildings_at(sun, street))
  }

  // Every square counts once, so the two shares add up to the squares that are in any shade. With
  // no buildings, a tree is credited with all that its crowns shade.
  claim if result is some(found) {
    spec trees = row.plant(species, street)
    spec crown = growth.crown_at(species, age)
    found.added + found.by_buildings == suns.sum(sun => any_shade_at(sun, crown, trees, street))
  }

  claim if result is some(found) and not street.has_buildings() {
    spec trees = row.plant(species, street)
    spec crown = growth.crown_at(species, age)
    found.by_buildings == 0
      and found.added == suns.sum(
        sun => shade.under_crowns(shadow.cast(crown, sun, street.heading), trees, street)
      )
  }

  // Shade is out of the whole sidewalk at every sun, including the suns that leave it bare.
  claim if result is some(found) {
    found.samples == suns.size
      and found.possible == suns.size * street.sidewalk.units * street.block.units
  }

  if not clearance.fits(species, street) { return none }
  (trees, crown) = (row.plant(species, street), growth.crown_at(species, age))
  Assessment {
    species,
    trees: trees.count,
    liters_each: growth.daily_liters(species, age),
    daily_liters: trees.daily_liters(species, age),
    added: suns.sum(sun => added_at(sun, crown, trees, street)),
    by_buildings: suns.sum(sun => by_buildings_at(sun, street)),
    possible: suns.size * shade.sidewalk_squares(street),
    samples: suns.size,
  }
}

// The share of the sidewalk that the trees add to the shade, on average, or none if the sun is
// never up.
pub fn Assessment.percent(self) -> F64? {
  claim (result is none) == (@samples == 0)
  claim if result is some(percent) { is_percent(percent, @added, @possible) }

  @share_of(@added)
}

pub fn Assessment.buildings_percent(self) -> F64? {
  claim (result is none) == (@samples == 0)
  claim if result is some(percent) { is_percent(percent, @by_buildings, @possible) }

  @share_of(@by_buildings)
}

// The share that's in any shade, from the trees or the buildings.
pub fn Assessment.total_percent(self) -> F64? {
  claim (result is none) == (@samples == 0)
  claim if result is some(percent) { is_percent(percent, @added + @by_buildings, @possible) }

  @share_of(@added + @by_buildings)
}

fn Assessment.share_of(self, squares: Int) -> F64? {
  proved require 0 <= squares <= @possible

  if @samples == 0 { return none }
  as_percent(squares, @possible)
}

// Any less than one square in 2,000 shows as 0.0%.
pub fn Assessment.gives_shade(self) -> Bool {
  claim if @percent() is some(percent) {
    if result { percent > 0.049999 } else { percent < 0.050001 }
  } else {
    not result
  }

  @added > 0 and @added * 2000 >= @possible
}

pub fn Assessment.square_meters(self) -> F64? {
  claim (result is none) == (@samples == 0)
  claim if result is some(area) {
    (area * 100.0 * F64(@samples) - F64(@added)).abs() <= 1e-14 * F64(@added)
  }

  if @samples == 0 { return none }
  F64(@added) / F64(@samples * shade.squares_per_square_meter)
}

pub fn Assessment.yearly_cubic_meters(self) -> F64 { F64(@daily_liters * 365) / 1000.0 }

// The water that each square meter of shade takes a day, or none if there's no shade.
pub fn Assessment.liters_per_square_meter(self) -> F64? {
  claim (result is none) == (@added == 0)

  if @added == 0 { return none }
  F64(@daily_liters) / try @square_meters()
}
