// How big a tree is, and how much it drinks, some years after it was planted.
import ./meters { Meters }
import ./species { Species }

pub const max_age = 40

// An age counts the years since planting.
pub type Age = Int where 0 <= it <= max_age

// A crown is a solid spheroid that's `width` across, and reaches from `base` up to `top`.
pub data Crown { width: Meters, base: Meters, top: Meters }

// The nursery delivers every species at this size.
const sapling = Crown { width: 1.2, base: 1.8, top: 3.0 }

type Thousandths = Int where 0 <= it <= 1000

// How much of its growing a tree has done. It grows fastest when it's young.
fn progress(species: Species, age: Age) -> Thousandths {
  years_left = max(species.years - age, 0)
  1000 - 1000 * years_left * years_left / (species.years * species.years)
}

fn between(young: Meters, mature: Meters, part: Thousandths) -> Meters {
  young + Meters.units((mature - young).units * part / 1000)
}

pub fn crown_at(species: Species, age: Age) -> Crown {
  // Clearances are checked on the mature tree, which is only safe if it's never bigger than that.
  claim 0 < result.width <= species.width and result.top <= species.top
  claim 0 < result.base < result.top
  claim if age == 0 { result == Crown { width: 1.2, base: 1.8, top: 3.0 } }
  claim if age >= species.years {
    result == Crown { width: species.width, base: species.base, top: species.top }
  }

  part = progress(species, age)
  Crown {
    width: between(sapling.width, species.width, part),
    base: between(sapling.base, species.base, part),
    top: between(sapling.top, species.top, part),
  }
}

// A sapling needs a quarter of a mature tree's water, and the rest comes as it grows.
pub fn daily_liters(species: Species, age: Age) -> Int {
  claim 0 < result <= species.liters
  claim if age >= species.years { result == species.liters }
  claim if age == 0 { species.liters <= result * 4 < species.liters + 4 }

  (species.liters * (1000 + 3 * progress(species, age))).ceil_div(4000)
}

// An older tree is never smaller, never hangs lower and never drinks less.
pub proof fn never_shrinks(species: Species, younger: Age, older: Age) {
  require younger <= older

  spec before = crown_at(species, younger)
  spec after = crown_at(species, older)
  claim before.width <= after.width and before.base <= after.base and before.top <= after.top
  claim daily_liters(species, younger) <= daily_liters(species, older)
}
