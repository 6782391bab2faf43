// Every length that's entered or listed is exact to a tenth of a meter, so a tree that just fits is
// never turned away by a rounding error.
pub type Meters = Decimal(1)

pub fn to_float(length: Meters) -> F64 { F64(length.units) / 10.0 }

// Returns none unless the number is a whole number of tenths. It goes through text because
// `Meters.from_float` always rounds. A float prints as the shortest decimal that stands for it, so
// 0.1 reads back exactly, and 2.55 doesn't read.
pub fn exactly(number: F64) -> Meters? { Meters.read("{number}") }

expect to_float(2.5) == 2.5
expect exactly(2.55) is none

test "every tenth that can be entered comes back from its float exactly" {
  for tenths in 0..=3000 {
    expect exactly(to_float(Meters.units(tenths))) == Meters.units(tenths)
  }
}
