// The shadow that one crown casts on level ground. Points are in meters from the foot of its trunk,
// with x along the street's heading, and y across the street toward the sidewalk.
import ./growth { Crown }
import ./meters { to_float }
import ./street { Heading }
import ./sun { Sun }

// A spheroid's shadow is an ellipse. Its `reach` is the radius that points away from the sun, at
// `degrees` from the x axis toward the y axis, and its `breadth` is the other radius.
pub data Shadow { x: F64, y: F64, reach: F64, breadth: F64, degrees: F64 }

pub fn cast(crown: Crown, sun: Sun, heading: Heading) -> Shadow {
  radius = to_float(crown.width) / 2.0
  half_depth = to_float(crown.top - crown.base) / 2.0
  middle = to_float(crown.base) + half_depth

  // Each meter of height throws a shadow this far.
  throw = 1.0 / sun.altitude.to_radians().tan()
  degrees = (sun.azimuth + 180.0 - F64(heading)).floor_mod(360.0)
  Shadow {
    x: middle * throw * degrees.to_radians().cos(),
    y: middle * throw * degrees.to_radians().sin(),
    reach: radius.hypot(half_depth * throw),
    breadth: radius,
    degrees,
  }
}

// Returns the x at which a line along the street enters the shadow and the x at which it leaves, or
// none if it misses.
pub fn Shadow.chord(self, y: F64) -> (F64, F64)? {
  (cos, sin) = (@degrees.to_radians().cos(), @degrees.to_radians().sin())
  half_span = (@reach * sin).hypot(@breadth * cos)
  offset = (y - @y) / half_span
  if offset.abs() >= 1.0 { return none }

  lean = (@reach * @reach - @breadth * @breadth) * sin * cos / half_span
  middle = @x + lean * offset
  half_chord = @reach * @breadth / half_span * (1.0 - offset * offset).sqrt()
  (middle - half_chord, middle + half_chord)
}
