// One block at one moment, which is all that a drawing of it needs.
import ./assessment
import ./buildings
import ./growth { Age, Crown }
import ./meters { to_float }
import ./row { Row }
import ./shade
import ./shadow { Shadow }
import ./species { Species }
import ./street { Street }
import ./sun { Sun }

// While the sun is up, each crown casts this `shadow`, and the walls' shadows have this `slant`.
pub data Daylight { shadow: Shadow, slant: F64 }

// The last three count shaded squares, and `added` and `by_buildings` are those of the sidewalk.
pub data Snapshot {
  species: Species,
  street: Street,
  crown: Crown,
  trees: Row,
  daylight: Daylight? = none,
  added: Int = 0,
  by_buildings: Int = 0,
  on_road: Int = 0,
}

pub fn Snapshot.new(species: Species, street: Street, age: Age, sun: Sun?) -> Snapshot {
  claim result.species == species and result.street == street
  claim result.crown == growth.crown_at(species, age) and result.trees == row.plant(species, street)
  claim (result.daylight is none) == (sun is none)
  claim if sun is none {
    result.added == 0 and result.by_buildings == 0 and result.on_road == 0
  }

  claim if sun is some(up) and result.daylight is some(drawn) {
    identical(drawn.shadow, shadow.cast(result.crown, up, street.heading))
      and identical(drawn.slant, buildings.slant_of(up, street.heading))
      and result.on_road == shade.on_road(drawn.shadow, result.trees, street)
  }

  // A drawing has the trees and the shade that the ranking counts for the same sun.
  claim if sun is some(up) and assessment.assess(species, street, age, [up]) is some(found) {
    result.added == found.added
      and result.by_buildings == found.by_buildings
      and result.trees.count == found.trees
  }

  (crown, trees) = (growth.crown_at(species, age), row.plant(species, street))
  at_night = Snapshot { species, street, crown, trees }
  up = sun else return at_night

  (cast, slant) = (shadow.cast(crown, up, street.heading), buildings.slant_of(up, street.heading))
  Snapshot {
    ..at_night,
    daylight: Daylight { shadow: cast, slant },
    added: shade.added(cast, slant, trees, street),
    by_buildings: shade.by_buildings(slant, street),
    on_road: shade.on_road(cast, trees, street),
  }
}

pub fn Snapshot.percent(self) -> F64 { 100.0 * F64(@added) / F64(shade.sidewalk_squares(@street)) }

// The point is in meters, from the start of the block and from the middle of the strip.
pub fn Snapshot.is_sunny_at(self, x: F64, y: F64) -> Bool {
  light = @daylight else return false
  if buildings.hide_sun(y, light.slant, @street) { return false }
  (from, to) = light.shadow.chord(y - @street.trunk_y()) else return true
  not @trees.trunks().any(trunk => from < x - to_float(trunk) < to)
}
