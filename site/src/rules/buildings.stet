// The shadows of the buildings. Each side of the road is one endless wall, so all that matters of a
// point is its y, which is in meters from the middle of the strip toward this side's wall.
import ./meters { Meters, to_float }
import ./street { BuildingHeight, Heading, Street }
import ./sun { Sun }
import ./walls { Wall }

// Each meter of height throws a shadow this far along y. It's negative when the sun is behind this
// side's wall.
pub fn slant_of(sun: Sun, heading: Heading) -> F64 {
  (sun.azimuth + 180.0 - F64(heading)).to_radians().sin() / sun.altitude.to_radians().tan()
}

// Whether the line from a point to the sun meets either wall below its top.
pub fn hide_sun(y: F64, slant: F64, street: Street) -> Bool {
  claim if not street.has_buildings() { not result }

  is_below_top((y - Wall.near.y(street)) / slant, street.near_height)
    or is_below_top((y - Wall.far.y(street)) / slant, street.far_height)
}

// `rise` is how high the line is where it meets a wall. That's negative if it leads away from the
// wall, and isn't finite if it runs along the street.
fn is_below_top(rise: F64, height: Meters) -> Bool { 0.0 <= rise < to_float(height) }

pub proof fn taller_hides_more(y: F64, slant: F64, lower: Street, taller: Street) {
  require taller.is_raised_from(lower)
  claim if hide_sun(y, slant, lower) { hide_sun(y, slant, taller) }

  stays_below_top((y - Wall.near.y(lower)) / slant, lower.near_height, taller.near_height)
  stays_below_top((y - Wall.far.y(lower)) / slant, lower.far_height, taller.far_height)
}

proof fn stays_below_top(rise: F64, lower: BuildingHeight, taller: BuildingHeight) {
  require lower <= taller
  claim if is_below_top(rise, lower) { is_below_top(rise, taller) }
}

// Returns the y at which the shade between the walls starts and the y at which it ends, or none if
// there's no building on the sun's side.
pub fn shadow_between(slant: F64, street: Street) -> (F64, F64)? {
  (far, near) = (Wall.far.y(street), Wall.near.y(street))
  if slant > 0.0 and street.far_height > 0 {
    return (far, min(near, far + slant * to_float(street.far_height)))
  }

  if slant < 0.0 and street.near_height > 0 {
    return (max(far, near + slant * to_float(street.near_height)), near)
  }

  none
}
