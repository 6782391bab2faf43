// The row of trees on one block, and the water that it needs.
import ./growth { Age }
import ./meters { Meters }
import ./species { Species }
import ./street { Street }

// `first` is the distance from the start of the block to the first trunk.
pub data Row { count: Size, spacing: Meters, first: Meters } where spacing > 0

// Each tree gets a plot that's one spacing long, and the plots are centered on the block.
pub fn plant(species: Species, street: Street) -> Row {
  claim result.spacing == if street.is_spacing_fixed { street.spacing } else { species.width }

  // These trees fit the block, and one more wouldn't.
  claim result.spacing * result.count <= street.block < result.spacing * (result.count + 1)

  // The row is centered, to the nearest square.
  claim if result.count > 0 {
    spec after_last = street.block - (result.first + result.spacing * (result.count - 1))
    0 <= after_last - result.first <= 0.1
  }

  // No trunk stands beyond either end of the block.
  claim if result.count > 0 {
    0 < result.first and result.first + result.spacing * (result.count - 1) < street.block
  }

  spacing: Meters = if street.is_spacing_fixed { street.spacing } else { species.width }
  count = street.block.units / spacing.units
  unused = street.block - spacing * count
  Row { count, spacing, first: Meters.units((unused + spacing).units / 2) }
}

pub fn Row.trunks(self) -> List<Meters> {
  claim result.size == @count
  claim every i, trunk in result { trunk == @first + @spacing * i }

  List.filled_by(@count, i => @first + @spacing * i)
}

pub fn Row.daily_liters(self, species: Species, age: Age) -> Int {
  @count * growth.daily_liters(species, age)
}
