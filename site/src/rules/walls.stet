// Where the two walls stand. Shade, clearances and drawings all take their places from here.
import ./meters { Meters, to_float }
import ./street { Street, road_width }

// The near wall is on the sidewalk's side, and the far wall is across the road. Either one may be
// the nearer to the trunks.
pub type Wall = near | far

// The distance to the wall from the edge of the strip that faces it.
inline fn Wall.from_strip(self, street: Street) -> Meters {
  match self {
    :near => street.sidewalk + street.setback
    :far => road_width + street.far_setback
  }
}

// Where the wall stands, in meters from the middle of the strip toward the sidewalk. It's inline
// because it's asked for every line of squares.
pub inline fn Wall.y(self, street: Street) -> F64 {
  distance = to_float(street.strip) / 2.0 + to_float(@from_strip(street))
  if self is :near { distance } else { -distance }
}

// The width of a crown, or of a spread of roots, that would just touch the wall.
pub fn Wall.room(self, street: Street) -> Meters {
  from_middle = street.strip + @from_strip(street) * 2
  moved_closer = if self is :near { street.twice_trunk_y() } else { -street.twice_trunk_y() }
  from_middle - moved_closer
}

// The wall's clearance goes by this wall, whatever its height. A tie goes to this side's.
pub fn nearer(street: Street) -> Wall {
  if Wall.far.room(street) < Wall.near.room(street) { :far } else { :near }
}
