// Where the parts of a street lie, in meters from the middle of the strip toward the buildings.
import ../rules/meters { to_float }
import ../rules/street { Street, road_width }

pub data Edges { far_wall: F64, far_curb: F64, curb: F64, sidewalk: F64, back: F64, wall: F64 }

pub fn Edges.new(street: Street) -> Edges {
  half_strip = to_float(street.strip) / 2.0
  Edges {
    far_wall: -half_strip - to_float(road_width + street.far_setback),
    far_curb: -half_strip - to_float(road_width),
    curb: -half_strip,
    sidewalk: half_strip,
    back: half_strip + to_float(street.sidewalk),
    wall: half_strip + to_float(street.sidewalk + street.setback),
  }
}

pub fn Edges.road_middle(self) -> F64 { (@far_curb + @curb) / 2.0 }
