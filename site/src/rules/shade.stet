// How much ground the buildings and a row of trees shade. The ground is divided into squares of a
// tenth of a meter, and a square is in shade if its center is.
import ./buildings
import ./coverage { Stripes }
import ./meters { to_float }
import ./row { Row }
import ./shadow { Shadow }
import ./street { Street, road_width }

pub const squares_per_square_meter = 100

// Lines of squares run along the street, and are numbered from the edge where the strip meets the
// sidewalk, so the strip's and the road's are negative.
fn middle_of(line: Int, street: Street) -> F64 {
  to_float(street.strip) / 2.0 + (F64(line) + 0.5) / 10.0
}

// Buildings shade either all of a line or none of it.
pub fn is_walled_off(line: Int, slant: F64, street: Street) -> Bool {
  buildings.hide_sun(middle_of(line, street), slant, street)
}

// Returns the squares that the row shades in one line.
pub fn stripes_in(line: Int, shadow: Shadow, row: Row, street: Street) -> Stripes {
  // Every tree of the row casts its shadow, and no other does.
  claim result.count == row.count and result.spacing == row.spacing.units

  (from, to) = shadow.chord(middle_of(line, street)) else (0.0, 0.0)
  Stripes {
    from: row.first.units + nearest_edge(from),
    to: row.first.units + nearest_edge(to),
    count: row.count,
    spacing: row.spacing.units,
  }
}

// Returns the number of the edge between squares that's nearest to a point.
fn nearest_edge(x: F64) -> Int {
  (x * 10.0).round().to_int() else panic("no shadow is that long")
}

pub fn sidewalk_squares(street: Street) -> Int { street.sidewalk.units * street.block.units }

pub fn by_buildings(slant: F64, street: Street) -> Int {
  claim result
    == range_list(0, street.sidewalk.units).count(line => is_walled_off(line, slant, street))
      * street.block.units

  var total = 0
  for line in 0..street.sidewalk.units {
    if is_walled_off(line, slant, street) { total += street.block.units }
  }

  total
}

spec fn added_in(line: Int, shadow: Shadow, slant: F64, row: Row, street: Street) -> Int {
  if is_walled_off(line, slant, street) { return 0 }
  coverage.one_by_one(stripes_in(line, shadow, row, street), street.block.units)
}

// Counts the squares of sidewalk that a crown shades and no building does.
pub fn added(shadow: Shadow, slant: F64, row: Row, street: Street) -> Int {
  // Only the sidewalk's own squares count, and each counts once however many trees shade it.
  claim result
    == range_list(0, street.sidewalk.units).sum(line => added_in(line, shadow, slant, row, street))

  claim 0 <= result <= sidewalk_squares(street)

  var total = 0
  for line in 0..street.sidewalk.units {
    invariant 0 <= total <= line * street.block.units
    invariant total == range_list(0, line).sum(done => added_in(done, shadow, slant, row, street))

    if is_walled_off(line, slant, street) { continue }
    total += coverage.count_shaded(stripes_in(line, shadow, row, street), street.block.units)
  }

  total
}

// This is only shown as a warning, and has no part in the ranking. It ignores the buildings.
pub fn on_road(shadow: Shadow, row: Row, street: Street) -> Int {
  curb = -street.strip.units
  var total = 0
  for line in curb - road_width.units..curb {
    total += coverage.count_shaded(stripes_in(line, shadow, row, street), street.block.units)
  }

  total
}
