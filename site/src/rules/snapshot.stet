// One block at one moment, which is all that a drawing of it needs.
import ./assessment
import ./buildings
import ./growth { Age, Crown }
import ./meters { to_float }
import ./row { Row }
import ./shade
import ./shadow { Shadow }
import ./species { Species }
import ./street { Street }
import ./sun { Sun }

// There's no `shadow` of a crown, or `slant` of the buildings' shadows, while the sun is down. The
// rest count shaded squares, and `added` and `by_buildings` are those of the sidewalk.
pub data Snapshot {
  species: Species,
  street: Street,
  crown: Crown,
  trees: Row,
  shadow: Shadow?,
  slant: F64?,
  added: Int,
  by_buildings: Int,
  on_road: Int,
}

pub fn Snapshot.new(species: Species, street: Street, age: Age, sun: Sun?) -> Snapshot {
  claim result.species == species and result.street == street
  claim result.crown == growth.crown_at(species, age) and result.trees == row.plant(species, street)
  claim (result.shadow is none) == (sun is none)
  claim identical(result.slant, sun.map(up => buildings.slant_of(up, street.heading)))
  claim if sun is none {
    result.added == 0 and result.by_buildings == 0 and result.on_road == 0
  }

  claim if sun is some(up) and result.shadow is some(drawn) {
    identical(drawn, shadow.cast(result.crown, up, street.heading))
      and result.on_road == shade.on_road(drawn, result.trees, street)
  }

  // A drawing has the trees and the shade that the ranking counts for the same sun.
  claim if sun is some(up) and assessment.assess(species, street, age, [up]) is some(found) {
    result.added == found.added
      and result.by_buildings == found.by_buildings
      and result.trees.count == found.trees
  }

  (crown, trees) = (growth.crown_at(species, age), row.plant(species, street))
  cast = sun.map(it => shadow.cast(crown, it, street.heading))
  slant = sun.map(it => buildings.slant_of(it, street.heading))
  Snapshot {
    species,
    street,
    crown,
    trees,
    shadow: cast,
    slant,
    added: if cast is some(crowns) and slant is some(walls) {
      shade.added(crowns, walls, trees, street)
    } else {
      0
    },
    by_buildings: slant.map(it => shade.by_buildings(it, street)) else 0,
    on_road: cast.map(it => shade.on_road(it, trees, street)) else 0,
  }
}

pub fn Snapshot.percent(self) -> F64 { 100.0 * F64(@added) / F64(shade.sidewalk_squares(@street)) }

// The point is in meters, from the start of the block and from the middle of the strip.
pub fn Snapshot.is_sunny_at(self, x: F64, y: F64) -> Bool {
  cast = @shadow else return false
  if @slant is some(slant) and buildings.hide_sun(y, slant, @street) { return false }
  (from, to) = cast.chord(y - @street.trunk_y()) else return true
  not @trees.trunks().any(trunk => from < x - to_float(trunk) < to)
}
