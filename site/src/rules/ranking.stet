// Which trees are listed, and in what order.
import ./assessment { Assessment, assess }
import ./clearance
import ./growth { Age }
import ./species { Salt, Species }
import ./street { Street }
import ./sun { Sun }

// These are as much as any tree in the catalog needs, so a filter that's set to one is off.
pub const most_liters = 240
pub const most_soil = 60

claim every species: Species { Filters {}.allow(species) }

pub type LiterLimit = Int where 0 <= it <= most_liters
pub type SoilLimit = Int where 0 <= it <= most_soil

// The filters go by the mature tree, so that the list doesn't change with the age.
pub data Filters {
  liters: LiterLimit = most_liters,
  salt: Salt = :low,
  soil: SoilLimit = most_soil,
}

// The levels are spelled out, so that the claim doesn't depend on the order of Salt's cases.
spec fn tolerates(tree: Salt, site: Salt) -> Bool {
  match site {
    :low => true
    :moderate => tree is :moderate | :high | :extreme
    :high => tree is :high | :extreme
    :extreme => tree is :extreme
  }
}

pub fn Filters.allow(self, species: Species) -> Bool {
  claim result
    == (species.liters <= @liters and tolerates(species.salt, @salt) and species.soil <= @soil)

  species.liters <= @liters and Int(species.salt) >= Int(@salt) and species.soil <= @soil
}

// A tree that passes the water filter never drinks more than the planner allowed, at any age.
pub proof fn stays_within_water(filters: Filters, species: Species, age: Age) {
  claim if filters.allow(species) { growth.daily_liters(species, age) <= filters.liters }
}

spec fn belongs(species: Species, street: Street, filters: Filters) -> Bool {
  clearance.fits(species, street) and filters.allow(species)
}

pub fn rank(street: Street, age: Age, suns: [Sun], filters: Filters) -> List<Assessment> {
  // A tree is listed once if it fits and passes the filters, and otherwise isn't, whatever its age.
  claim every species: Species {
    result.count(listed => listed.species == species)
      == if belongs(species, street, filters) { 1 } else { 0 }
  }

  claim every listed in result { assess(listed.species, street, age, suns) == listed }

  // More shade comes first, and between equals, less water.
  claim every i in 1..result.size {
    result[i - 1].added > result[i].added
      or (result[i - 1].added == result[i].added
        and result[i - 1].daily_liters <= result[i].daily_liters)
  }

  var listed = List<Assessment>()
  for at, species in Species.all {
    invariant every other: Species {
      listed.count(it => it.species == other)
        == if Int(other) < at and belongs(other, street, filters) { 1 } else { 0 }
    }

    if filters.allow(species) and assess(species, street, age, suns) is some(found) {
      listed.push(found)
    }
  }

  listed.sort_by(found => (-found.added, found.daily_liters))
  listed
}
