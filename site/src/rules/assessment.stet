// What one species would do for one block. Every figure of shade or water on the page comes from
// here.
import ./buildings
import ./clearance
import ./growth { Age, Crown }
import ./row { Row }
import ./shade
import ./shadow
import ./species { Species }
import ./street { Street, Trunks }
import ./sun { Sun }
import ./times { Times }

// `added`, `by_buildings` and `possible` count the sidewalk's squares, once for each of the
// `samples` of the sun. The trees have only `added` those that no building shades.
// Other files can't make or change one, so each is what `assess` gave.
pub type Assessment {
  pub readonly species: Species,
  pub readonly trees: Size,
  pub readonly liters_each: Int,
  pub readonly daily_liters: Int,
  pub readonly added: Int,
  pub readonly by_buildings: Int,
  pub readonly possible: Int,
  pub readonly samples: Size,
}
  // The sum on a finalist's card multiplies out to its total.
  claim @trees * @liters_each == @daily_liters
  // The shade is never more than the sidewalk, and a share is never divided by zero.
  claim 0 <= @added and 0 <= @by_buildings and @added + @by_buildings <= @possible
  claim (@possible == 0) == (@samples == 0)

spec fn any_shade_at(sun: Sun, crown: Crown, trees: Row, street: Street) -> Int {
  slant = buildings.slant_of(sun, street.heading)
  shade.in_any_shade(shadow.cast(crown, sun, street.heading), slant, trees, street)
}

fn added_at(sun: Sun, crown: Crown, trees: Row, street: Street) -> Int {
  claim 0 <= result and result + by_buildings_at(sun, street) <= shade.sidewalk_squares(street)
  claim result + by_buildings_at(sun, street) == any_shade_at(sun, crown, trees, street)
  spec cast = shadow.cast(crown, sun, street.heading)
  claim if not street.has_buildings() { result == shade.under_crowns(cast, trees, street) }
  claim shade.can_count_all(cast, buildings.slant_of(sun, street.heading), trees, street)

  slant = buildings.slant_of(sun, street.heading)
  shade.added(shadow.cast(crown, sun, street.heading), slant, trees, street)
}

fn by_buildings_at(sun: Sun, street: Street) -> Int {
  claim 0 <= result <= shade.sidewalk_squares(street)
  claim if not street.has_buildings() { result == 0 }

  shade.by_buildings(buildings.slant_of(sun, street.heading), street)
}

// Returns none for a tree that's excluded, so that it has no figures to rank or compare.
pub fn assess(species: Species, street: Street, age: Age, suns: [Sun]) -> Assessment? {
  claim (result is not none) == clearance.fits(species, street)
  claim if result is some(found) {
    spec trees = row.plant(species, street)
    spec crown = growth.crown_at(species, age)
    found.species == species
      and found.trees == trees.count
      and found.liters_each == growth.daily_liters(species, age)
      and found.daily_liters == trees.count * growth.daily_liters(species, age)
      and found.added == suns.sum(sun => added_at(sun, crown, trees, street))
      and found.by_buildings == suns.sum(sun => by_buildings_at(sun, street))
  }

  // Every square counts once, so the two shares add up to the squares that are in any shade. With
  // no buildings, a tree is credited with all that its crowns shade.
  claim if result is some(found) {
    spec trees = row.plant(species, street)
    spec crown = growth.crown_at(species, age)
    found.added + found.by_buildings == suns.sum(sun => any_shade_at(sun, crown, trees, street))
  }

  claim if result is some(found) and not street.has_buildings() {
    spec trees = row.plant(species, street)
    spec crown = growth.crown_at(species, age)
    found.by_buildings == 0
      and found.added == suns.sum(
        sun => shade.under_crowns(shadow.cast(crown, sun, street.heading), trees, street)
      )
  }

  // Shade is out of the whole sidewalk at every sun, including the suns that leave it bare.
  claim if result is some(found) {
    found.samples == suns.size
      and found.possible == suns.size * street.sidewalk.units * street.block.units
  }

  if not clearance.fits(species, street) { return none }
  (trees, crown) = (row.plant(species, street), growth.crown_at(species, age))
  Assessment {
    species,
    trees: trees.count,
    liters_each: growth.daily_liters(species, age),
    daily_liters: trees.daily_liters(species, age),
    added: suns.sum(sun => added_at(sun, crown, trees, street)),
    by_buildings: suns.sum(sun => by_buildings_at(sun, street)),
    possible: suns.size * shade.sidewalk_squares(street),
    samples: suns.size,
  }
}

// Raising a building never raises a tree's added shade or lowers the total.
pub proof fn raising_a_building(
  species: Species,
  lower: Street,
  taller: Street,
  age: Age,
  suns: [Sun],
) {
  require taller.is_raised_from(lower)
  claim if assess(species, lower, age, suns) is some(before)
      and assess(species, taller, age, suns) is some(after) {
    after.added <= before.added
      and after.added + after.by_buildings >= before.added + before.by_buildings
      and after.possible == before.possible
  }

  if assess(species, lower, age, suns) is not none
      and assess(species, taller, age, suns) is not none {
    spec trees = row.plant(species, lower)
    spec crown = growth.crown_at(species, age)
    prove row.plant(species, taller) == trees
    raising_at_each(suns, crown, trees, lower, taller)
  }
}

proof fn raising_at_each(suns: [Sun], crown: Crown, trees: Row, lower: Street, taller: Street) {
  require taller.is_raised_from(lower)
  require every sun in suns { added_at(sun, crown, trees, lower) returns _ }
  require every sun in suns { added_at(sun, crown, trees, taller) returns _ }
  claim suns.sum(sun => added_at(sun, crown, trees, taller))
    <= suns.sum(sun => added_at(sun, crown, trees, lower))
  claim suns.sum(sun => any_shade_at(sun, crown, trees, taller))
    >= suns.sum(sun => any_shade_at(sun, crown, trees, lower))

  if suns.size > 0 {
    raising_at(suns[suns.size - 1], crown, trees, lower, taller)
    raising_at_each(suns[..suns.size - 1], crown, trees, lower, taller)
  }
}

proof fn raising_at(sun: Sun, crown: Crown, trees: Row, lower: Street, taller: Street) {
  require taller.is_raised_from(lower)
  require added_at(sun, crown, trees, lower) returns _
    and added_at(sun, crown, trees, taller) returns _
  claim added_at(sun, crown, trees, taller) <= added_at(sun, crown, trees, lower)
  claim any_shade_at(sun, crown, trees, taller) >= any_shade_at(sun, crown, trees, lower)

  spec slant = buildings.slant_of(sun, lower.heading)

  // Naming these calls brings in their claims, which the next lemma requires.
  prove 0 <= added_at(sun, crown, trees, lower) and 0 <= added_at(sun, crown, trees, taller)
  shade.walls_take_over(shadow.cast(crown, sun, lower.heading), slant, trees, lower, taller)
}

// No setting of the buildings changes a count of trees or a water total. Their heights change no
// exclusion, and the far wall's distance can only make or break the wall's clearance.
pub proof fn plants_the_same(species: Species, one: Street, other: Street, age: Age, suns: [Sun]) {
  require one == Street {
    ..other,
    near_height: one.near_height,
    far_height: one.far_height,
    far_setback: one.far_setback,
  }

  claim if one.far_setback == other.far_setback {
    clearance.broken_by(species, one) == clearance.broken_by(species, other)
  }

  claim every limit: clearance.Clearance {
    limit is :wall or limit.is_broken(species, one) == limit.is_broken(species, other)
  }

  claim if assess(species, one, age, suns) is some(first)
      and assess(species, other, age, suns) is some(second) {
    first.trees == second.trees and first.daily_liters == second.daily_liters
  }
}

// Moving the trunks never changes a row's count, spacing or water, or what buildings alone shade.
// The wall is the only clearance that it can make or break.
pub proof fn moving_the_trunks(
  species: Species,
  street: Street,
  trunks: Trunks,
  age: Age,
  suns: [Sun],
  times: Times,
) {
  spec moved = Street { ..street, trunks }
  claim row.plant(species, moved) == row.plant(species, street)
  claim suns.sum(sun => by_buildings_at(sun, moved))
    == suns.sum(sun => by_buildings_at(sun, street))
  claim identical(baseline_at(moved, suns), baseline_at(street, suns))
  claim identical(baseline(moved, times), baseline(street, times))
  claim if assess(species, street, age, suns) is some(before)
      and assess(species, moved, age, suns) is some(after) {
    after.trees == before.trees
      and after.daily_liters == before.daily_liters
      and after.by_buildings == before.by_buildings
  }

  claim every limit: clearance.Clearance {
    limit is :wall or limit.is_broken(species, moved) == limit.is_broken(species, street)
  }
}

// What the buildings alone do for the sidewalk, whatever is planted.
pub type Baseline = sunless | part(percent: F64) | whole_when_counted | whole

spec fn is_out_of_sun(street: Street, times: Times, minute: Int) -> Bool {
  up = sun.position(times.city, times.month, minute) else return true
  every line in 0..street.sidewalk.units {
    shade.is_walled_off(line, buildings.slant_of(up, street.heading), street)
  }
}

spec fn is_always_out_of_sun(street: Street, times: Times) -> Bool {
  every hour in times.hours {
    every minute in hour * 60..hour * 60 + 60 { is_out_of_sun(street, times, minute) }
  }
}

pub fn baseline(street: Street, times: Times) -> Baseline {
  // Trees are never said to add nothing to a sidewalk that the sun reaches in the chosen hours, and
  // the sun is never said to reach one that it doesn't.
  claim if result is :whole { is_always_out_of_sun(street, times) }
  claim if result is :whole_when_counted { not is_always_out_of_sun(street, times) }
  spec when_counted = baseline_at(street, times.suns())
  claim if when_counted is :whole {
    result is :whole | :whole_when_counted
  } else {
    identical(result, when_counted)
  }

  counted = baseline_at(street, times.suns())
  if counted is :whole and times.minutes().any(minute => is_reached(street, times, minute)) {
    return :whole_when_counted
  }

  counted
}

// Whether the sun gets past the buildings to any of the sidewalk.
fn is_reached(street: Street, times: Times, minute: Int) -> Bool {
  claim result == not is_out_of_sun(street, times, minute)

  up = sun.position(times.city, times.month, minute) else return false
  by_buildings_at(up, street) < shade.sidewalk_squares(street)
}

// This knows of no sun but those that it's given.
fn baseline_at(street: Street, suns: [Sun]) -> Baseline {
  spec shaded = suns.sum(sun => by_buildings_at(sun, street))
  spec whole = suns.size * street.sidewalk.units * street.block.units
  claim result is not :whole_when_counted
  claim (result is :sunless) == suns.is_empty()
  claim (result is :whole) == (not suns.is_empty() and shaded == whole)
  claim if result is :part(percent) { is_percent(percent, shaded, whole) }

  if suns.is_empty() { return :sunless }
  squares = suns.sum(sun => by_buildings_at(sun, street))
  possible = suns.size * shade.sidewalk_squares(street)
  if squares == possible { :whole } else { :part(as_percent(squares, possible)) }
}

fn as_percent(part: Int, whole: Int) -> F64 {
  proved require 0 <= part <= whole and whole > 0
  claim is_percent(result, part, whole)

  100.0 * F64(part) / F64(whole)
}

spec fn is_percent(percent: F64, part: Int, whole: Int) -> Bool {
  (percent * F64(whole) - 100.0 * F64(part)).abs() <= 1e-12 * F64(part)
    and 0.0 <= percent <= 100.000001
}

// The share of the sidewalk that the trees add to the shade, on average, or none if the sun is
// never up.
pub fn Assessment.percent(self) -> F64? {
  claim (result is none) == (@samples == 0)
  claim if result is some(percent) { is_percent(percent, @added, @possible) }

  @share_of(@added)
}

pub fn Assessment.buildings_percent(self) -> F64? {
  claim (result is none) == (@samples == 0)
  claim if result is some(percent) { is_percent(percent, @by_buildings, @possible) }

  @share_of(@by_buildings)
}

// The share that's in any shade, from the trees or the buildings.
pub fn Assessment.total_percent(self) -> F64? {
  claim (result is none) == (@samples == 0)
  claim if result is some(percent) { is_percent(percent, @added + @by_buildings, @possible) }

  @share_of(@added + @by_buildings)
}

fn Assessment.share_of(self, squares: Int) -> F64? {
  proved require 0 <= squares <= @possible

  if @samples == 0 { return none }
  as_percent(squares, @possible)
}

// Any less than one square in 2,000 shows as 0.0%.
pub fn Assessment.gives_shade(self) -> Bool {
  claim if @percent() is some(percent) {
    if result { percent > 0.049999 } else { percent < 0.050001 }
  } else {
    not result
  }

  @added > 0 and @added * 2000 >= @possible
}

pub fn Assessment.square_meters(self) -> F64? {
  claim (result is none) == (@samples == 0)
  claim if result is some(area) {
    (area * 100.0 * F64(@samples) - F64(@added)).abs() <= 1e-14 * F64(@added)
  }

  if @samples == 0 { return none }
  F64(@added) / F64(@samples * shade.squares_per_square_meter)
}

pub fn Assessment.yearly_cubic_meters(self) -> F64 { F64(@daily_liters * 365) / 1000.0 }

// The water that each square meter of shade takes a day, or none if there's no shade.
pub fn Assessment.liters_per_square_meter(self) -> F64? {
  claim (result is none) == (@added == 0)

  if @added == 0 { return none }
  F64(@daily_liters) / try @square_meters()
}
