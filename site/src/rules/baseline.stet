// What the buildings alone do for the sidewalk, whatever is planted.
import ./buildings
import ./percent { as_percent, is_percent }
import ./shade
import ./street { Street }
import ./sun { Sun }
import ./times { Times }

pub type Baseline =
  // The sun is up at none of the moments that are counted.
  | sunless
  // They shade this much at those moments, on average, and miss at least one square.
  | part(percent: F64)
  // They shade every square at those moments, but miss one at some minute in between.
  | whole_when_counted
  // They shade every square at every minute of the chosen hours when the sun is up.
  | whole

pub fn Baseline.new(street: Street, times: Times) -> Baseline {
  spec counted = times.suns()
  spec shaded = counted.sum(sun => by_buildings_at(sun, street))
  spec whole = counted.size * street.sidewalk.units * street.block.units
  claim (result is :sunless) == counted.is_empty()
  claim (result is :whole | :whole_when_counted) == (not counted.is_empty() and shaded == whole)
  claim if result is :part(percent) { is_percent(percent, shaded, whole) }

  // Trees are never said to add nothing to a sidewalk that the sun reaches in the chosen hours, and
  // the sun is never said to reach one that it doesn't.
  claim if result is :whole { is_always_out_of_sun(street, times) }
  claim if result is :whole_when_counted { not is_always_out_of_sun(street, times) }

  suns = times.suns()
  if suns.is_empty() { return :sunless }
  squares = suns.sum(sun => by_buildings_at(sun, street))
  possible = suns.size * shade.sidewalk_squares(street)
  if squares != possible { return :part(as_percent(squares, possible)) }
  if times.minutes().any(minute => is_reached(street, times, minute)) { return :whole_when_counted }
  :whole
}

pub fn by_buildings_at(sun: Sun, street: Street) -> Int {
  claim 0 <= result <= shade.sidewalk_squares(street)
  claim if not street.has_buildings() { result == 0 }

  shade.by_buildings(buildings.slant_of(sun, street.heading), street)
}

// Whether the sun gets past the buildings to any of the sidewalk.
fn is_reached(street: Street, times: Times, minute: Int) -> Bool {
  claim result == not is_out_of_sun(street, times, minute)

  up = sun.position(times.city, times.month, minute) else return false
  by_buildings_at(up, street) < shade.sidewalk_squares(street)
}

spec fn is_out_of_sun(street: Street, times: Times, minute: Int) -> Bool {
  up = sun.position(times.city, times.month, minute) else return true
  every line in 0..street.sidewalk.units {
    shade.is_walled_off(line, buildings.slant_of(up, street.heading), street)
  }
}

spec fn is_always_out_of_sun(street: Street, times: Times) -> Bool {
  every hour in times.hours {
    every minute in hour * 60..hour * 60 + 60 { is_out_of_sun(street, times, minute) }
  }
}
