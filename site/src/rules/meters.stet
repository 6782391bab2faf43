// Every length that's entered or listed is exact to a tenth of a meter, so a tree that just fits is
// never turned away by a rounding error.
pub type Meters = Decimal(1)

pub fn to_float(length: Meters) -> F64 { F64(length.units) / 10.0 }

expect to_float(2.5) == 2.5
