// The street that's being planted. Across it come the road, the planting strip with its row of
// trunks, the sidewalk, an open setback, and then the walls of the buildings. Other buildings stand
// across the road.
import ./meters { Meters, to_float }

pub const road_width: Meters = 7.0

// A compass bearing, in degrees clockwise from north.
pub type Heading = Int where 0 <= it < 360

pub type SidewalkWidth = Meters where 1 <= it <= 8
pub type StripWidth = Meters where 0.5 <= it <= 5
pub type BlockLength = Meters where 10 <= it <= 300
pub type Spacing = Meters where 3 <= it <= 20
pub type Setback = Meters where 0 <= it <= 10
pub type RootRoom = Meters where 0.5 <= it <= 10
pub type HeightLimit = Meters where 4 <= it <= 20
pub type Headroom = Meters where 1.5 <= it <= 5
pub type BuildingHeight = Meters where 0 <= it <= 200
pub type FarSetback = Meters where 0 <= it <= 60

// Where the row stands in the planting strip.
pub table Trunks | label: Str {
  by_curb        | "By the curb"
  middle         | "Middle"
  by_sidewalk    | "By the sidewalk"
}

// Trunks that are by an edge of the strip stand this far from it.
pub const edge_gap: Meters = 0.5

pub data Street {
  // Someone who faces this way has the trees on their left, and the buildings on their right.
  heading: Heading = 0,
  sidewalk: SidewalkWidth = 3.0,
  strip: StripWidth = 2.0,
  trunks: Trunks = :middle,
  block: BlockLength = 120.0,
  // Trees stand a mature crown's width apart, unless the spacing is fixed.
  is_spacing_fixed: Bool = false,
  spacing: Spacing = 8.0,
  setback: Setback = 2.0,
  // This is the distance from a trunk to the nearest buried pipe or cable.
  root_room: RootRoom = 4.5,
  height_limit: HeightLimit = 15.0,
  headroom: Headroom = 2.4,
  // These are the heights of the buildings on this side, and of those across the road.
  near_height: BuildingHeight = 0.0,
  far_height: BuildingHeight = 0.0,
  // This is the distance from the far curb to the far wall.
  far_setback: FarSetback = 7.0,
}

// The lengths that a planner enters. `step` is the slider's, and any tenth can be typed.
pub table Measure | label: Str               | low: Meters | high: Meters | step: Meters {
  sidewalk        | "Sidewalk width"         | 1.0         | 8.0          | 0.1
  strip           | "Planting strip"         | 0.5         | 5.0          | 0.1
  block           | "Block length"           | 10.0        | 300.0        | 1.0
  spacing         | "Tree spacing"           | 3.0         | 20.0         | 0.1
  setback         | "Sidewalk to wall"       | 0.0         | 10.0         | 0.1
  root_room       | "Trunk to buried pipes"  | 0.5         | 10.0         | 0.1
  height_limit    | "Height limit"           | 4.0         | 20.0         | 0.1
  headroom        | "Headroom under crown"   | 1.5         | 5.0          | 0.1
  near_height     | "Height on this side"    | 0.0         | 200.0        | 0.5
  far_height      | "Height across the road" | 0.0         | 200.0        | 0.5
  far_setback     | "Far curb to wall"       | 0.0         | 60.0         | 0.5
}

pub fn Street.length_of(self, measure: Measure) -> Meters {
  match measure {
    :sidewalk => @sidewalk
    :strip => @strip
    :block => @block
    :spacing => @spacing
    :setback => @setback
    :root_room => @root_room
    :height_limit => @height_limit
    :headroom => @headroom
    :near_height => @near_height
    :far_height => @far_height
    :far_setback => @far_setback
  }
}

// Returns the street with one length changed, or none if that length is out of range.
pub fn Street.resized(self, measure: Measure, length: Meters) -> Street? {
  claim (result is not none) == (measure.low <= length <= measure.high)
  claim if result is some(street) {
    every other: Measure {
      street.length_of(other) == if other == measure { length } else { @length_of(other) }
    }
  }

  claim if result is some(street) {
    street.heading == @heading
      and street.is_spacing_fixed == @is_spacing_fixed
      and street.trunks == @trunks
  }

  match measure {
    :sidewalk => Street { ..self, sidewalk: try SidewalkWidth.of(length) }
    :strip => Street { ..self, strip: try StripWidth.of(length) }
    :block => Street { ..self, block: try BlockLength.of(length) }
    :spacing => Street { ..self, spacing: try Spacing.of(length) }
    :setback => Street { ..self, setback: try Setback.of(length) }
    :root_room => Street { ..self, root_room: try RootRoom.of(length) }
    :height_limit => Street { ..self, height_limit: try HeightLimit.of(length) }
    :headroom => Street { ..self, headroom: try Headroom.of(length) }
    :near_height => Street { ..self, near_height: try BuildingHeight.of(length) }
    :far_height => Street { ..self, far_height: try BuildingHeight.of(length) }
    :far_setback => Street { ..self, far_setback: try FarSetback.of(length) }
  }
}

pub fn Street.has_buildings(self) -> Bool { @near_height > 0 or @far_height > 0 }

// Whether this is `lower` with either building raised, or both or neither, and all else the same.
pub spec fn Street.is_raised_from(self, lower: Street) -> Bool {
  @near_height >= lower.near_height
    and @far_height >= lower.far_height
    and self == Street { ..lower, near_height: @near_height, far_height: @far_height }
}

pub fn Street.has_room_to_move(self) -> Bool { @strip > edge_gap * 2 }

// Half of a strip may not be a whole number of tenths, so this is doubled to keep it exact.
pub fn Street.twice_trunk_y(self) -> Meters {
  spec twice_to_curb = @strip + result
  spec twice_to_sidewalk = @strip - result
  claim match @trunks {
    :by_curb if @strip > 1.0 => twice_to_curb == 1.0
    :by_sidewalk if @strip > 1.0 => twice_to_sidewalk == 1.0
    else => twice_to_curb == twice_to_sidewalk
  }

  // No trunk ever stands in the road or on the paving.
  claim twice_to_curb > 0 and twice_to_sidewalk > 0

  if not @has_room_to_move() { return 0.0 }
  spare = @strip - edge_gap * 2
  match @trunks {
    :by_curb => -spare
    :middle => 0.0
    :by_sidewalk => spare
  }
}

// How far the trunks stand from the middle of the strip, in meters toward the sidewalk.
pub fn Street.trunk_y(self) -> F64 { to_float(@twice_trunk_y()) / 2.0 }
