import ./growth { Age }
import ./meters { Meters }
import ./ray_tracer { Altitude, depth_below_roofs, rounding, traced }
import ./row
import ./shadow
import ./species { Species }
import ./street { Trunks }
import ./sun { Sun }

type ShortBlock = Int where 10 <= it <= 30

fn expect_traced_shade(species: Species, age: Age, site: Street, sun: Sun) {
  (crown, trees) = (growth.crown_at(species, age), row.plant(species, site))
  cast = shadow.cast(crown, sun, site.heading)
  half_strip = F64(site.strip.units) / 20.0

  slant = buildings.slant_of(sun, site.heading)

  // Tall buildings would often hide all that the trees do, so the street is tried without them too.
  bare = Street { ..site, near_height: 0.0, far_height: 0.0 }
  for it in [site, bare] {
    sidewalk = traced(half_strip, site.sidewalk, crown, sun, trees, it)
    expect sidewalk.0 <= added(cast, slant, trees, it) <= sidewalk.1
  }

  road = traced(-half_strip - 7.0, 7.0, crown, sun, trees, bare)
  expect road.0 <= on_road(cast, trees, site) <= road.1
}

test "the shade is what a ray from each square finds" (
  species: Species,
  age: Age,
  any_street: Street,
  block: ShortBlock,
  altitude: Altitude,
  azimuth: street.Heading,
) {
  set_time_limit(120s)
  site = Street { ..any_street, block: Meters.units(block * 10) }
  expect_traced_shade(species, age, site, Sun { altitude: F64(altitude), azimuth: F64(azimuth) })
}

test "buildings shade the lines whose rays hit a wall" (site: Street, azimuth: street.Heading) {
  // With every altitude, a shadow's edge sweeps across the sidewalk.
  for altitude in 1..=90 {
    sun = Sun { altitude: F64(altitude), azimuth: F64(azimuth) }
    slant = buildings.slant_of(sun, site.heading)
    for line in 0..site.sidewalk.units {
      depth = depth_below_roofs(F64(site.strip.units + 2 * line + 1) / 20.0, sun, site)
      if depth.abs() > rounding { expect is_walled_off(line, slant, site) == (depth > 0.0) }
    }
  }
}

test "the shadow that's drawn between the walls covers just the points that they shade" (
  site: Street,
  altitude: Altitude,
  azimuth: street.Heading,
) {
  sun = Sun { altitude: F64(altitude), azimuth: F64(azimuth) }
  drawn = buildings.shadow_between(buildings.slant_of(sun, site.heading), site)
  for line in -(site.strip + 7.0 + site.far_setback).units..(site.sidewalk + site.setback).units {
    y = F64(site.strip.units + 2 * line + 1) / 20.0
    depth = depth_below_roofs(y, sun, site)
    if depth.abs() > rounding {
      expect (drawn is some((from, to)) and from < y < to) == (depth > 0.0)
    }
  }
}

test "at 45 degrees, a wall's shadow is as long as the wall is high" {
  site = Street { block: 10.0, near_height: 3.0, far_height: 17.5 }
  for (azimuth, lines) in [(90.0, 10), (270.0, 15), (0.0, 0), (180.0, 0)] {
    sun = Sun { altitude: 45.0, azimuth }
    expect by_buildings(buildings.slant_of(sun, site.heading), site) == lines * 100
    expect_traced_shade(:wadi_parasol, 40, site, sun)
  }
}

test "a sun that's exactly along the street leaves even the foot of a wall in the sun" {
  site = Street { setback: 0.0, far_setback: 0.0, near_height: 200.0, far_height: 200.0 }
  expect by_buildings(0.0, site) == 0 and by_buildings(-0.0, site) == 0
}

// The shadow's radius is 2.75 m, and there are squares 1.65 m along from the trunk and 2.2 m
// across.
test "a shadow's edge can pass through the very center of a square" {
  site = Street { sidewalk: 2.0, strip: 0.5, block: 10.0 }
  expect_traced_shade(:barjeel_palm, 25, site, Sun { altitude: 90.0, azimuth: 0.0 })
}

test "shade is cast from each of the three places, on a strip of any width" {
  (trunks, strip) = (each(Trunks.all), Meters.units(each(5, 9, 10, 11, 25, 50)))
  site = Street { trunks, strip, block: 10.0, far_height: 20.0 }
  for azimuth in [100.0, 250.0] {
    expect_traced_shade(:jebel_silverleaf, 40, site, Sun { altitude: 70.0, azimuth })
  }
}

const short_street = Street { block: 20.0, strip: 2.0, sidewalk: 4.0 }

test "a round shadow that lies on the sidewalk counts for its area" {
  circle = Shadow { x: 0.0, y: 3.0, reach: 2.0, breadth: 2.0, degrees: 0.0 }
  one_tree = Row { count: 1, spacing: 20.0, first: 10.0 }

  // The circle's area is 12.57 square meters.
  expect 1250 <= added(circle, 0.0, one_tree, short_street) <= 1265
  expect on_road(circle, one_tree, short_street) == 0
}

test "shade on the road, on the strip or past the sidewalk counts for nothing" {
  trees = Row { count: 2, spacing: 10.0, first: 5.0 }
  for y in [-4.0, 0.0, 6.0] {
    circle = Shadow { x: 0.0, y, reach: 1.0, breadth: 1.0, degrees: 0.0 }
    expect added(circle, 0.0, trees, short_street) == 0
  }
}

test "however many shadows pile up, they shade no more than the sidewalk" {
  huge = Shadow { x: 0.0, y: 0.0, reach: 30.0, breadth: 30.0, degrees: 0.0 }
  expect added(huge, 0.0, Row { count: 6, spacing: 3.0, first: 2.5 }, short_street) == 8000
}
