// Which trees are listed, and in what order.
import ./assessment { Assessment, assess }
import ./clearance
import ./growth { Age }
import ./species { Salt, Species }
import ./street { Street }
import ./sun { Sun }

// These are as much as any tree in the catalog needs, so a filter that's set to one is off.
pub const most_liters = 240
pub const most_soil = 60

claim every species: Species { Filters {}.allow(species) }

pub type LiterLimit = Int where 0 <= it <= most_liters
pub type SoilLimit = Int where 0 <= it <= most_soil

// The filters go by the mature tree, so that the list doesn't change with the age.
pub data Filters {
  liters: LiterLimit = most_liters,
  salt: Salt = :low,
  soil: SoilLimit = most_soil,
}

pub fn Filters.allow(self, species: Species) -> Bool {
  species.liters <= @liters and Int(species.salt) >= Int(@salt) and species.soil <= @soil
}

spec fn belongs(species: Species, street: Street, filters: Filters) -> Bool {
  clearance.fits(species, street) and filters.allow(species)
}

pub fn rank(street: Street, age: Age, suns: [Sun], filters: Filters) -> List<Assessment> {
  // A tree is listed once if it fits and passes the filters, and otherwise isn't, whatever its age.
  claim every species: Species {
    result.count(listed => listed.species == species)
      == if belongs(species, street, filters) { 1 } else { 0 }
  }

  claim every listed in result { assess(listed.species, street, age, suns) == listed }

  // More shade comes first, and between equals, less water.
  claim every i in 1..result.size {
    result[i - 1].shaded > result[i].shaded
      or (result[i - 1].shaded == result[i].shaded
        and result[i - 1].daily_liters <= result[i].daily_liters)
  }

  var listed = List<Assessment>()
  for at, species in Species.all {
    invariant every other: Species {
      listed.count(it => it.species == other)
        == if Int(other) < at and belongs(other, street, filters) { 1 } else { 0 }
    }

    if filters.allow(species) and assess(species, street, age, suns) is some(found) {
      listed.push(found)
    }
  }

  listed.sort_by(found => (-found.shaded, found.daily_liters))
  listed
}
