// Moves the sidewalk and its trees to the other side of the road, while the buildings stay put.
import ./meters { Meters }
import ./street { Heading, Setback, Street }

// What a move did with the two distances to the walls, `setback` and `far_setback`.
pub type Distances =
  // They're as they were, and no building has moved.
  | kept
  // Both have changed, to leave each building as far from its own curb.
  | converted
  // They're as they were, and are now wrong, since the right `setback` would be out of range.
  | unconvertible

pub data Move { street: Street, distances: Distances }

pub fn cross(before: Street) -> Move {
  spec after = result.street
  claim (after.heading - before.heading).abs() == 180
  claim after.near_height == before.far_height and after.far_height == before.near_height

  spec back_of_sidewalk = before.strip + before.sidewalk
  spec is_in_range = back_of_sidewalk <= before.far_setback <= back_of_sidewalk + 10.0
  claim (result.distances is :unconvertible) == (before.has_buildings() and not is_in_range)
  claim if not before.has_buildings() { result.distances is :kept }
  claim if result.distances is :converted {
    after.setback != before.setback and after.far_setback != before.far_setback
  } else {
    after.setback == before.setback and after.far_setback == before.far_setback
  }

  claim before == Street {
    ..after,
    heading: before.heading,
    near_height: before.near_height,
    far_height: before.far_height,
    setback: before.setback,
    far_setback: before.far_setback,
  }

  swapped = Street {
    ..before,
    heading: (before.heading + 180) % 360,
    near_height: before.far_height,
    far_height: before.near_height,
  }

  from_curb = before.strip + before.sidewalk
  if not before.has_buildings() or before.far_setback == from_curb + before.setback {
    return Move { street: swapped, distances: :kept }
  }

  setback = Setback.of(before.far_setback - from_curb)
    else return Move { street: swapped, distances: :unconvertible }
  Move {
    street: Street { ..swapped, setback, far_setback: from_curb + before.setback },
    distances: :converted,
  }
}

// Puts the sidewalk on the side that a heading stands for. If the street has been turned since that
// side was offered, this only crosses the road if the other side is the closer match.
pub fn to_side(before: Street, heading: Heading) -> Move {
  claim result.street.heading == heading
  claim if heading == before.heading { result == Move { street: before, distances: :kept } }
  claim if heading == cross(before).street.heading { result == cross(before) }

  is_across = 90 < (heading - before.heading).abs() < 270
  move = if is_across { cross(before) } else { Move { street: before, distances: :kept } }
  Move { ..move, street: Street { ..move.street, heading } }
}

// A building as it's seen from the road, whichever side the sidewalk is on.
spec data Building { height: Meters, from_curb: Meters }

spec fn near_building(street: Street) -> Building {
  Building {
    height: street.near_height,
    from_curb: street.strip + street.sidewalk + street.setback,
  }
}

spec fn far_building(street: Street) -> Building {
  Building { height: street.far_height, from_curb: street.far_setback }
}

pub proof fn buildings_stay_put(street: Street, heading: Heading) {
  spec crossed = cross(street).street

  // Crossing moves neither building, if the sidewalk would end 0 to 10 m from the far one.
  spec back_of_sidewalk = street.strip + street.sidewalk
  claim if street.has_buildings()
      and back_of_sidewalk <= street.far_setback <= back_of_sidewalk + 10.0 {
    near_building(crossed) == far_building(street)
      and far_building(crossed) == near_building(street)
  }

  // Crossing back restores the street, and two tabs that choose the same side only cross once.
  claim cross(crossed).street == street
  spec chosen = to_side(street, heading).street
  claim to_side(chosen, heading) == Move { street: chosen, distances: :kept }
}
