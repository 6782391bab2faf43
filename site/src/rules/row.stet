// The row of trees on one block, and the water that it needs.
import ./growth { Age }
import ./meters { Meters }
import ./species { Species }
import ./street { Street }

// `first` is the distance from the start of the block to the first trunk.
pub data Row { count: Size, spacing: Meters, first: Meters } where spacing > 0

// Each tree gets a plot that's one spacing long, and the plots are centered on the block.
pub fn plant(species: Species, street: Street) -> Row {
  claim result.spacing == if street.is_spacing_fixed { street.spacing } else { species.width }

  // These trees fit the block, and one more wouldn't.
  claim result.spacing * result.count <= street.block < result.spacing * (result.count + 1)

  // The row is centered, to the nearest square.
  claim if result.count > 0 {
    spec after_last = street.block - (result.first + result.spacing * (result.count - 1))
    0 <= after_last - result.first <= 0.1
  }

  // No trunk stands beyond either end of the block.
  claim if result.count > 0 {
    0 < result.first and result.first + result.spacing * (result.count - 1) < street.block
  }

  spacing: Meters = if street.is_spacing_fixed { street.spacing } else { species.width }
  count = street.block.units / spacing.units
  unused = street.block - spacing * count
  Row { count, spacing, first: Meters.units((unused + spacing).units / 2) }
}

pub fn Row.trunks(self) -> List<Meters> {
  claim result.size == @count
  claim every i, trunk in result { trunk == @first + @spacing * i }

  List.filled_by(@count, i => @first + @spacing * i)
}

pub fn Row.daily_liters(self, species: Species, age: Age) -> Int {
  @count * growth.daily_liters(species, age)
}

// The closest that trees can stand, with no mature crown passing the next trunk.
pub fn least_spacing(species: Species) -> Meters {
  claim (result - 0.1) * 2 < species.width <= result * 2

  Meters.units(species.width.units.ceil_div(2))
}

pub fn is_crowded(species: Species, street: Street) -> Bool {
  spec planted = plant(species, street)
  claim result == (planted.count >= 2 and planted.spacing * 2 < species.width)

  // A planner is only warned of a spacing that she chose, and is never told to shorten it.
  claim if result {
    street.is_spacing_fixed and street.spacing < least_spacing(species)
  }

  trees = plant(species, street)
  trees.count >= 2 and trees.spacing < least_spacing(species)
}

// The spacing that's advised for a crowded row can be entered, and ends the warning.
pub proof fn advice_works(species: Species, street: Street) {
  claim if is_crowded(species, street) {
    street.resized(:spacing, least_spacing(species)) is some(wider)
      and not is_crowded(species, wider)
  }
}
