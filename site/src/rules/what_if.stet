// What changing the street can and cannot do to the figures. Each proof compares two streets.
import ./assessment { added_at, any_shade_at, assess }
import ./baseline { Baseline, by_buildings_at }
import ./buildings
import ./clearance
import ./growth { Age, Crown }
import ./row { Row }
import ./shade
import ./shadow
import ./species { Species }
import ./street { Street, Trunks }
import ./sun { Sun }
import ./times { Times }

// Raising a building never raises a tree's added shade or lowers the total.
pub proof fn raising_a_building(
  species: Species,
  lower: Street,
  taller: Street,
  age: Age,
  suns: [Sun],
) {
  require taller.is_raised_from(lower)
  claim if assess(species, lower, age, suns) is some(before)
      and assess(species, taller, age, suns) is some(after) {
    after.added <= before.added
      and after.added + after.by_buildings >= before.added + before.by_buildings
      and after.possible == before.possible
  }

  if assess(species, lower, age, suns) is not none
      and assess(species, taller, age, suns) is not none {
    spec trees = row.plant(species, lower)
    spec crown = growth.crown_at(species, age)
    prove row.plant(species, taller) == trees
    raising_at_each(suns, crown, trees, lower, taller)
  }
}

proof fn raising_at_each(suns: [Sun], crown: Crown, trees: Row, lower: Street, taller: Street) {
  require taller.is_raised_from(lower)
  require every sun in suns { added_at(sun, crown, trees, lower) returns _ }
  require every sun in suns { added_at(sun, crown, trees, taller) returns _ }
  claim suns.sum(sun => added_at(sun, crown, trees, taller))
    <= suns.sum(sun => added_at(sun, crown, trees, lower))
  claim suns.sum(sun => any_shade_at(sun, crown, trees, taller))
    >= suns.sum(sun => any_shade_at(sun, crown, trees, lower))

  if suns.size > 0 {
    raising_at(suns[suns.size - 1], crown, trees, lower, taller)
    raising_at_each(suns[..suns.size - 1], crown, trees, lower, taller)
  }
}

proof fn raising_at(sun: Sun, crown: Crown, trees: Row, lower: Street, taller: Street) {
  require taller.is_raised_from(lower)
  require added_at(sun, crown, trees, lower) returns _
    and added_at(sun, crown, trees, taller) returns _
  claim added_at(sun, crown, trees, taller) <= added_at(sun, crown, trees, lower)
  claim any_shade_at(sun, crown, trees, taller) >= any_shade_at(sun, crown, trees, lower)

  spec slant = buildings.slant_of(sun, lower.heading)

  // Naming these calls brings in their claims, which the next lemma requires.
  prove 0 <= added_at(sun, crown, trees, lower) and 0 <= added_at(sun, crown, trees, taller)
  shade.walls_take_over(shadow.cast(crown, sun, lower.heading), slant, trees, lower, taller)
}

// No setting of the buildings changes a count of trees or a water total. Their heights change no
// exclusion, and the far wall's distance can only make or break the wall's clearance.
pub proof fn plants_the_same(species: Species, one: Street, other: Street, age: Age, suns: [Sun]) {
  require one == Street {
    ..other,
    near_height: one.near_height,
    far_height: one.far_height,
    far_setback: one.far_setback,
  }

  claim if one.far_setback == other.far_setback {
    clearance.broken_by(species, one) == clearance.broken_by(species, other)
  }

  claim every limit: clearance.Clearance {
    limit is :wall or limit.is_broken(species, one) == limit.is_broken(species, other)
  }

  claim if assess(species, one, age, suns) is some(first)
      and assess(species, other, age, suns) is some(second) {
    first.trees == second.trees and first.daily_liters == second.daily_liters
  }
}

// Moving the trunks never changes a row's count, spacing or water, or what buildings alone shade.
// The wall is the only clearance that it can make or break.
pub proof fn moving_the_trunks(
  species: Species,
  street: Street,
  trunks: Trunks,
  age: Age,
  suns: [Sun],
  times: Times,
) {
  spec moved = Street { ..street, trunks }
  claim row.plant(species, moved) == row.plant(species, street)
  claim suns.sum(sun => by_buildings_at(sun, moved))
    == suns.sum(sun => by_buildings_at(sun, street))
  claim identical(Baseline(moved, times), Baseline(street, times))
  claim if assess(species, street, age, suns) is some(before)
      and assess(species, moved, age, suns) is some(after) {
    after.trees == before.trees
      and after.daily_liters == before.daily_liters
      and after.by_buildings == before.by_buildings
  }

  claim every limit: clearance.Clearance {
    limit is :wall or limit.is_broken(species, moved) == limit.is_broken(species, street)
  }
}
