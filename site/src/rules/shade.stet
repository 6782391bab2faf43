// How much ground a row of trees shades. The ground is divided into squares of a tenth of a meter,
// and a square is in shade if its center is.
import ./coverage { Stripes }
import ./meters { Meters, to_float }
import ./row { Row }
import ./shadow { Shadow }
import ./street { Street }

pub const road_width: Meters = 7.0
pub const squares_per_square_meter = 100

// Returns the squares that the row shades in one line along the street. Lines are numbered from the
// edge where the strip meets the sidewalk, so the strip's and the road's are negative.
pub fn stripes_in(line: Int, shadow: Shadow, row: Row, street: Street) -> Stripes {
  // Every tree of the row casts its shadow, and no other does.
  claim result.count == row.count and result.spacing == row.spacing.units

  y = to_float(street.strip) / 2.0 + (F64(line) + 0.5) / 10.0
  (from, to) = shadow.chord(y) else (0.0, 0.0)
  Stripes {
    from: row.first.units + nearest_edge(from),
    to: row.first.units + nearest_edge(to),
    count: row.count,
    spacing: row.spacing.units,
  }
}

// Returns the number of the edge between squares that's nearest to a point.
fn nearest_edge(x: F64) -> Int {
  (x * 10.0).round().to_int() else panic("no shadow is that long")
}

pub fn sidewalk_squares(street: Street) -> Int { street.sidewalk.units * street.block.units }

pub fn on_sidewalk(shadow: Shadow, row: Row, street: Street) -> Int {
  // Only the sidewalk's own squares count, and each counts once however many trees shade it.
  claim result == range_list(0, street.sidewalk.units).sum(line => {
    coverage.one_by_one(stripes_in(line, shadow, row, street), street.block.units)
  })

  claim 0 <= result <= sidewalk_squares(street)

  var total = 0
  for line in 0..street.sidewalk.units {
    invariant 0 <= total <= line * street.block.units
    invariant total == range_list(0, line).sum(done => {
      coverage.one_by_one(stripes_in(done, shadow, row, street), street.block.units)
    })

    total += coverage.count_shaded(stripes_in(line, shadow, row, street), street.block.units)
  }

  total
}

// This is only shown as a warning, and has no part in the ranking.
pub fn on_road(shadow: Shadow, row: Row, street: Street) -> Int {
  curb = -street.strip.units
  var total = 0
  for line in curb - road_width.units..curb {
    total += coverage.count_shaded(stripes_in(line, shadow, row, street), street.block.units)
  }

  total
}
