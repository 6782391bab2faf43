// Where the road, the strip and the sidewalk lie, in meters from the middle of the strip.
import ../rules/meters { to_float }
import ../rules/street { Street, road_width }

pub data Edges { far_curb: F64, curb: F64, sidewalk: F64, back: F64 }

pub fn Edges.new(street: Street) -> Edges {
  half_strip = to_float(street.strip) / 2.0
  Edges {
    far_curb: -half_strip - to_float(road_width),
    curb: -half_strip,
    sidewalk: half_strip,
    back: half_strip + to_float(street.sidewalk),
  }
}

pub fn Edges.road_middle(self) -> F64 { (@far_curb + @curb) / 2.0 }
