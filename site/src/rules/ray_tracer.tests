// A slow, plain way to find shade, for the tests to compare the rules with. It follows rays toward
// the sun, and must share no geometry with the code that it checks.
import ./growth { Crown }
import ./meters { Meters }
import ./row { Row }
import ./street { Street }
import ./sun { Sun }

pub type Altitude = Int where 1 <= it <= 90

// A square whose center is exactly on a shadow's edge may count either way.
pub const rounding = 1e-9

// Returns how many meters to the right of the strip's middle the trunks stand.
pub fn right_of_middle(site: Street) -> F64 {
  half_strip = F64(site.strip.units) / 20.0
  match site.trunks {
    :by_curb if site.strip > 1.0 => -half_strip + 0.5
    :by_sidewalk if site.strip > 1.0 => half_strip - 0.5
    else => 0.0
  }
}

// Follows a ray from a point on the ground toward the sun, past a crown that stands at the origin.
// The result is under one if it meets the crown. It works in east, north and up, and knows nothing
// of ellipses.
fn closest_approach(east: F64, north: F64, sun: Sun, crown: Crown) -> F64 {
  radius = F64(crown.width.units) / 20.0
  half_depth = F64(crown.top.units - crown.base.units) / 20.0
  middle = F64(crown.top.units + crown.base.units) / 20.0
  (altitude, azimuth) = (sun.altitude.to_radians(), sun.azimuth.to_radians())

  // At this scale, the crown is a sphere of radius one.
  (x, y, z) = (east / radius, north / radius, -middle / half_depth)
  dx = altitude.cos() * azimuth.sin() / radius
  dy = altitude.cos() * azimuth.cos() / radius
  dz = altitude.sin() / half_depth
  along = x * dx + y * dy + z * dz
  x * x + y * y + z * z - along * along / (dx * dx + dy * dy + dz * dz)
}

// Returns the closest approach to any crown of a row, from a point that's `along` meters from the
// start of the block and `right` meters to the right of the strip's middle.
pub fn closest_in_row(
  along: F64,
  right: F64,
  sun: Sun,
  crown: Crown,
  trunks: [Meters],
  site: Street,
) -> F64 {
  (sin, cos) = (F64(site.heading).to_radians().sin(), F64(site.heading).to_radians().cos())
  beside = right - right_of_middle(site)
  var closest = F64.infinity()
  for trunk in trunks {
    ahead = along - F64(trunk.units) / 10.0
    (east, north) = (ahead * sin + beside * cos, ahead * cos - beside * sin)
    closest = min(closest, closest_approach(east, north, sun, crown))
  }

  closest
}

// Follows a ray from a point that's `right` meters to the right of the strip's middle, and returns
// how far below the top of a wall it hits one, which is negative if it doesn't. This too works in
// east, north and up, and knows nothing of slants.
pub fn depth_below_roofs(right: F64, sun: Sun, site: Street) -> F64 {
  (altitude, azimuth) = (sun.altitude.to_radians(), sun.azimuth.to_radians())
  (east, north) = (altitude.cos() * azimuth.sin(), altitude.cos() * azimuth.cos())
  heading = F64(site.heading).to_radians()
  rightward = east * heading.cos() - north * heading.sin()
  half_strip = F64(site.strip.units) / 20.0

  var depth = -1.0
  for (wall, height) in [
    (half_strip + F64(site.sidewalk.units + site.setback.units) / 10.0, site.near_height),
    (-half_strip - 7.0 - F64(site.far_setback.units) / 10.0, site.far_height),
  ] {
    distance = (wall - right) / rightward
    if height > 0 and distance > 0.0 {
      depth = max(depth, F64(height.units) / 10.0 - distance * altitude.sin())
    }
  }

  depth
}

// Traces a ray from each square of a band that starts `near` meters to the right of the strip's
// middle. Returns how many are in a crown's shade and no building's, first without those on an edge
// and then with them.
pub fn traced(
  near: F64,
  width: Meters,
  crown: Crown,
  sun: Sun,
  trees: Row,
  street: Street,
) -> (Int, Int) {
  trunks = trees.trunks()
  var inside = 0, touched = 0
  for line in 0..width.units {
    right = near + F64(line) / 10.0 + 0.05
    depth = depth_below_roofs(right, sun, street)
    for square in 0..street.block.units {
      closest = closest_in_row(F64(square) / 10.0 + 0.05, right, sun, crown, trunks, street)
      if closest < 1.0 - rounding and depth < -rounding { inside += 1 }
      if closest < 1.0 + rounding and depth < rounding { touched += 1 }
    }
  }

  (inside, touched)
}
