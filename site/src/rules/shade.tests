import ./growth { Age, Crown }
import ./row
import ./shadow
import ./species { Species }
import ./sun { Sun }

pub type Altitude = Int where 1 <= it <= 90
type ShortBlock = Int where 10 <= it <= 30

// Follows a ray from a point on the ground toward the sun, past a crown that stands at the origin.
// The result is under one if it meets the crown. It works in east, north and up, and knows nothing
// of ellipses.
pub fn closest_approach(east: F64, north: F64, sun: Sun, crown: Crown) -> F64 {
  radius = F64(crown.width.units) / 20.0
  half_depth = F64(crown.top.units - crown.base.units) / 20.0
  middle = F64(crown.top.units + crown.base.units) / 20.0
  (altitude, azimuth) = (sun.altitude.to_radians(), sun.azimuth.to_radians())

  // At this scale, the crown is a sphere of radius one.
  (x, y, z) = (east / radius, north / radius, -middle / half_depth)
  dx = altitude.cos() * azimuth.sin() / radius
  dy = altitude.cos() * azimuth.cos() / radius
  dz = altitude.sin() / half_depth
  along = x * dx + y * dy + z * dz
  x * x + y * y + z * z - along * along / (dx * dx + dy * dy + dz * dz)
}

// A square whose center is exactly on a shadow's edge may count either way.
pub const rounding = 1e-9

// Traces a ray from each square of a band that starts `near` meters to the right of the trunks.
// Returns how many are in shade, first without those on an edge and then with them.
fn traced(
  near: F64,
  width: Meters,
  crown: Crown,
  sun: Sun,
  trees: Row,
  street: Street,
) -> (Int, Int) {
  (sin, cos) = (F64(street.heading).to_radians().sin(), F64(street.heading).to_radians().cos())
  trunks = trees.trunks()
  var inside = 0, touched = 0
  for line in 0..width.units {
    right = near + F64(line) / 10.0 + 0.05
    for square in 0..street.block.units {
      var closest = F64.infinity()
      for trunk in trunks {
        ahead = F64(square - trunk.units) / 10.0 + 0.05
        (east, north) = (ahead * sin + right * cos, ahead * cos - right * sin)
        closest = min(closest, closest_approach(east, north, sun, crown))
      }

      if closest < 1.0 - rounding { inside += 1 }
      if closest < 1.0 + rounding { touched += 1 }
    }
  }

  (inside, touched)
}

fn expect_traced_shade(species: Species, age: Age, site: Street, sun: Sun) {
  (crown, trees) = (growth.crown_at(species, age), row.plant(species, site))
  cast = shadow.cast(crown, sun, site.heading)
  half_strip = F64(site.strip.units) / 20.0

  sidewalk = traced(half_strip, site.sidewalk, crown, sun, trees, site)
  expect sidewalk.0 <= on_sidewalk(cast, trees, site) <= sidewalk.1
  road = traced(-half_strip - 7.0, 7.0, crown, sun, trees, site)
  expect road.0 <= on_road(cast, trees, site) <= road.1
}

test "the shade is what a ray from each square finds" (
  species: Species,
  age: Age,
  any_street: Street,
  block: ShortBlock,
  altitude: Altitude,
  azimuth: street.Heading,
) {
  set_time_limit(120s)
  site = Street { ..any_street, block: Meters.units(block * 10) }
  expect_traced_shade(species, age, site, Sun { altitude: F64(altitude), azimuth: F64(azimuth) })
}

// The shadow's radius is 2.75 m, and there are squares 1.65 m along from the trunk and 2.2 m
// across.
test "a shadow's edge can pass through the very center of a square" {
  site = Street { sidewalk: 2.0, strip: 0.5, block: 10.0 }
  expect_traced_shade(:barjeel_palm, 25, site, Sun { altitude: 90.0, azimuth: 0.0 })
}

const short_street = Street { block: 20.0, strip: 2.0, sidewalk: 4.0 }

test "a round shadow that lies on the sidewalk counts for its area" {
  circle = Shadow { x: 0.0, y: 3.0, reach: 2.0, breadth: 2.0, degrees: 0.0 }
  one_tree = Row { count: 1, spacing: 20.0, first: 10.0 }

  // The circle's area is 12.57 square meters.
  expect 1250 <= on_sidewalk(circle, one_tree, short_street) <= 1265
  expect on_road(circle, one_tree, short_street) == 0
}

test "shade on the road, on the strip or past the sidewalk counts for nothing" {
  trees = Row { count: 2, spacing: 10.0, first: 5.0 }
  for y in [-4.0, 0.0, 6.0] {
    circle = Shadow { x: 0.0, y, reach: 1.0, breadth: 1.0, degrees: 0.0 }
    expect on_sidewalk(circle, trees, short_street) == 0
  }
}

test "however many shadows pile up, they shade no more than the sidewalk" {
  huge = Shadow { x: 0.0, y: 0.0, reach: 30.0, breadth: 30.0, degrees: 0.0 }
  expect on_sidewalk(huge, Row { count: 6, spacing: 3.0, first: 2.5 }, short_street) == 8000
}
