// How much ground the buildings and a row of trees shade. The ground is divided into squares of a
// tenth of a meter, and a square is in shade if its center is.
import ./buildings
import ./coverage { Stripes }
import ./meters { to_float }
import ./row { Row }
import ./shadow { Shadow }
import ./street { Street, road_width }

pub const squares_per_square_meter = 100

// Lines of squares run along the street, and are numbered from the edge where the strip meets the
// sidewalk, so the strip's and the road's are negative.
fn middle_of(line: Int, street: Street) -> F64 {
  to_float(street.strip) / 2.0 + (F64(line) + 0.5) / 10.0
}

// Buildings shade either all of a line or none of it.
pub fn is_walled_off(line: Int, slant: F64, street: Street) -> Bool {
  buildings.hide_sun(middle_of(line, street), slant, street)
}

// Returns the squares that the row shades in one line.
pub fn stripes_in(line: Int, shadow: Shadow, row: Row, street: Street) -> Stripes {
  // Every tree of the row casts its shadow, and no other does.
  claim result.count == row.count and result.spacing == row.spacing.units

  (from, to) = shadow.chord(middle_of(line, street) - street.trunk_y()) else (0.0, 0.0)
  Stripes {
    from: row.first.units + nearest_edge(from),
    to: row.first.units + nearest_edge(to),
    count: row.count,
    spacing: row.spacing.units,
  }
}

// Returns the number of the edge between squares that's nearest to a point.
fn nearest_edge(x: F64) -> Int {
  (x * 10.0).round().to_int() else panic("no shadow is that long")
}

pub fn sidewalk_squares(street: Street) -> Int { street.sidewalk.units * street.block.units }

pub fn by_buildings(slant: F64, street: Street) -> Int {
  claim result
    == range_list(0, street.sidewalk.units).count(line => is_walled_off(line, slant, street))
      * street.block.units

  var total = 0
  for line in 0..street.sidewalk.units {
    if is_walled_off(line, slant, street) { total += street.block.units }
  }

  total
}

spec fn added_in(line: Int, shadow: Shadow, slant: F64, row: Row, street: Street) -> Int {
  if is_walled_off(line, slant, street) { return 0 }
  coverage.one_by_one(stripes_in(line, shadow, row, street), street.block.units)
}

pub spec fn only_under_crowns(shadow: Shadow, slant: F64, row: Row, street: Street) -> Int {
  range_list(0, street.sidewalk.units).sum(line => added_in(line, shadow, slant, row, street))
}

// A square counts once, whether a wall shades it, or a crown, or both.
spec fn any_shade_in(line: Int, shadow: Shadow, slant: F64, row: Row, street: Street) -> Int {
  if is_walled_off(line, slant, street) { return street.block.units }
  coverage.one_by_one(stripes_in(line, shadow, row, street), street.block.units)
}

pub spec fn in_any_shade(shadow: Shadow, slant: F64, row: Row, street: Street) -> Int {
  range_list(0, street.sidewalk.units).sum(line => any_shade_in(line, shadow, slant, row, street))
}

// Counts the squares of sidewalk that a crown shades, whatever the buildings do.
pub spec fn under_crowns(shadow: Shadow, row: Row, street: Street) -> Int {
  range_list(0, street.sidewalk.units).sum(line => {
    coverage.one_by_one(stripes_in(line, shadow, row, street), street.block.units)
  })
}

// Finding a line's stripes would panic if a shadow had no end.
spec fn can_count(line: Int, shadow: Shadow, slant: F64, row: Row, street: Street) -> Bool {
  is_walled_off(line, slant, street) or stripes_in(line, shadow, row, street) returns _
}

pub spec fn can_count_all(shadow: Shadow, slant: F64, row: Row, street: Street) -> Bool {
  opaque

  every line in 0..street.sidewalk.units { can_count(line, shadow, slant, row, street) }
}

// Counts the squares of sidewalk that a crown shades and no building does.
pub fn added(shadow: Shadow, slant: F64, row: Row, street: Street) -> Int {
  // Only the sidewalk's own squares count, and each counts once however many trees shade it.
  claim result == only_under_crowns(shadow, slant, row, street)
  claim result + by_buildings(slant, street) == in_any_shade(shadow, slant, row, street)
  claim 0 <= result and result + by_buildings(slant, street) <= sidewalk_squares(street)
  claim if not street.has_buildings() { result == under_crowns(shadow, row, street) }
  claim can_count_all(shadow, slant, row, street)

  var total = 0
  for line in 0..street.sidewalk.units {
    spec done = range_list(0, line)
    spec walled = done.count(it => is_walled_off(it, slant, street)) * street.block.units

    invariant 0 <= total and total + walled <= line * street.block.units
    invariant total == done.sum(it => added_in(it, shadow, slant, row, street))
    invariant total + walled == done.sum(it => any_shade_in(it, shadow, slant, row, street))
    invariant every it in 0..line { can_count(it, shadow, slant, row, street) }

    if is_walled_off(line, slant, street) { continue }
    total += coverage.count_shaded(stripes_in(line, shadow, row, street), street.block.units)
  }

  total
}

pub proof fn walls_take_over(shadow: Shadow, slant: F64, row: Row, lower: Street, taller: Street) {
  require taller.is_raised_from(lower)
  require can_count_all(shadow, slant, row, lower) and can_count_all(shadow, slant, row, taller)
  claim only_under_crowns(shadow, slant, row, taller)
    <= only_under_crowns(shadow, slant, row, lower)
  claim in_any_shade(shadow, slant, row, taller) >= in_any_shade(shadow, slant, row, lower)

  walls_take_lines(lower.sidewalk.units, shadow, slant, row, lower, taller)
}

proof fn walls_take_lines(
  count: Int,
  shadow: Shadow,
  slant: F64,
  row: Row,
  lower: Street,
  taller: Street,
) {
  require taller.is_raised_from(lower) and 0 <= count <= lower.sidewalk.units
  require every line in 0..count { can_count(line, shadow, slant, row, lower) }
  require every line in 0..count { can_count(line, shadow, slant, row, taller) }

  spec lines = range_list(0, count)
  claim lines.sum(line => added_in(line, shadow, slant, row, taller))
    <= lines.sum(line => added_in(line, shadow, slant, row, lower))
  claim lines.sum(line => any_shade_in(line, shadow, slant, row, taller))
    >= lines.sum(line => any_shade_in(line, shadow, slant, row, lower))

  if count > 0 {
    wall_takes_line(count - 1, shadow, slant, row, lower, taller)
    walls_take_lines(count - 1, shadow, slant, row, lower, taller)
  }
}

proof fn wall_takes_line(
  line: Int,
  shadow: Shadow,
  slant: F64,
  row: Row,
  lower: Street,
  taller: Street,
) {
  require taller.is_raised_from(lower) and 0 <= line < lower.sidewalk.units
  require can_count(line, shadow, slant, row, lower) and can_count(line, shadow, slant, row, taller)
  claim added_in(line, shadow, slant, row, taller) <= added_in(line, shadow, slant, row, lower)
  claim any_shade_in(line, shadow, slant, row, taller)
    >= any_shade_in(line, shadow, slant, row, lower)

  buildings.taller_hides_more(middle_of(line, lower), slant, lower, taller)
}

// This is only shown as a warning, and has no part in the ranking. It ignores the buildings.
pub fn on_road(shadow: Shadow, row: Row, street: Street) -> Int {
  curb = -street.strip.units
  var total = 0
  for line in curb - road_width.units..curb {
    total += coverage.count_shaded(stripes_in(line, shadow, row, street), street.block.units)
  }

  total
}
