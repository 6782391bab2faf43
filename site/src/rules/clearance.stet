// Which trees a street has room for. Only the mature tree is judged, so an age can bring a warning,
// but never excludes a tree.
import ./growth { Age }
import ./meters { Meters }
import ./species { Species }
import ./street { Street }
import ./walls

pub type Clearance = strip | pipes | wall | height | headroom

// What a mature tree comes to, and what the street allows. For headroom the limit is a minimum, and
// for the others it's a maximum.
pub data Gauge { tree: Meters, limit: Meters }

// A wall stops both of these parts of a tree.
pub type Part = crown | roots

fn Part.spread(self, species: Species) -> Meters {
  match self {
    :crown => species.width
    :roots => species.roots * 2
  }
}

// The wall's clearance goes by this part. A tie goes to the crown.
pub fn wider_part(species: Species) -> Part {
  if Part.roots.spread(species) > Part.crown.spread(species) { :roots } else { :crown }
}

pub fn Clearance.gauge(self, species: Species, street: Street) -> Gauge {
  match self {
    :strip => Gauge { tree: species.strip, limit: street.strip }
    :pipes => Gauge { tree: species.roots, limit: street.root_room }
    :wall => Gauge {
      tree: wider_part(species).spread(species),
      limit: walls.nearer(street).room(street),
    }
    :height => Gauge { tree: species.top, limit: street.height_limit }
    :headroom => Gauge { tree: species.base, limit: street.headroom }
  }
}

// A tree that exactly meets a clearance doesn't break it.
pub fn Clearance.is_broken(self, species: Species, street: Street) -> Bool {
  gauge = @gauge(species, street)
  if self is :headroom { gauge.tree < gauge.limit } else { gauge.tree > gauge.limit }
}

// This is measured from the strip's edges, and shares nothing with walls.stet.
spec fn twice_trunk_to_near_wall(street: Street) -> Meters {
  paving_to_wall = street.sidewalk + street.setback
  match street.trunks {
    :by_curb if street.strip > 1.0 => (street.strip - 0.5 + paving_to_wall) * 2
    :by_sidewalk if street.strip > 1.0 => (paving_to_wall + 0.5) * 2
    else => street.strip + paving_to_wall * 2
  }
}

// The trunks stand somewhere between the two walls, and the road is 7 m wide.
spec fn twice_trunk_to_far_wall(street: Street) -> Meters {
  wall_to_wall = street.far_setback + 7.0 + street.strip + street.sidewalk + street.setback
  wall_to_wall * 2 - twice_trunk_to_near_wall(street)
}

spec fn is_between_walls(spread: Meters, street: Street) -> Bool {
  spread <= twice_trunk_to_near_wall(street) and spread <= twice_trunk_to_far_wall(street)
}

// A reason gives the room that the nearer wall leaves, and a tie goes to this side's.
pub proof fn goes_by_the_nearer_wall(species: Species, street: Street) {
  spec near = twice_trunk_to_near_wall(street)
  spec far = twice_trunk_to_far_wall(street)
  claim (walls.nearer(street) is :far) == (far < near)
  claim Clearance.wall.gauge(species, street).limit == if far < near { far } else { near }
}

pub fn broken_by(species: Species, street: Street) -> List<Clearance> {
  // An excluded tree always has a reason, and a tree that fits never does.
  claim result.is_empty() == fits(species, street)

  // Each reason is given once, and exactly when it's true.
  claim every clearance: Clearance { result.count(it => it == clearance) <= 1 }
  claim result.has(:strip) == (species.strip > street.strip)
  claim result.has(:pipes) == (species.roots > street.root_room)
  claim result.has(:wall)
    == not (is_between_walls(species.width, street) and is_between_walls(species.roots * 2, street))
  claim result.has(:height) == (species.top > street.height_limit)
  claim result.has(:headroom) == (species.base < street.headroom)

  Clearance.all.filter(clearance => clearance.is_broken(species, street))
}

pub fn fits(species: Species, street: Street) -> Bool {
  claim result
    == (species.strip <= street.strip
      and species.roots <= street.root_room
      and is_between_walls(species.width, street)
      and is_between_walls(species.roots * 2, street)
      and species.top <= street.height_limit
      and species.base >= street.headroom)

  not Clearance.all.any(clearance => clearance.is_broken(species, street))
}

// A young crown hangs lower than a mature one. Returns the first age at which it leaves the
// headroom, or none if it never does.
pub fn age_of_headroom(species: Species, street: Street) -> Age? {
  // The crown is too low in every year before that age, and in none from then on.
  claim every age: Age {
    spec is_clear = growth.crown_at(species, age).base >= street.headroom
    is_clear == (result is some(first) and age >= first)
  }

  claim if fits(species, street) { result is not none }

  for age in 0..=growth.max_age {
    if growth.crown_at(species, age).base >= street.headroom {
      prove every later: Age {
        later < age or growth.crown_at(species, later).base >= street.headroom
      } by {
        if later >= age { growth.never_shrinks(species, age, later) }
      }

      return age
    }
  }

  none
}

pub fn hangs_low(species: Species, street: Street, age: Age) -> Bool {
  // The warning never contradicts the age that a card gives beside it.
  claim result == not (age_of_headroom(species, street) is some(first) and age >= first)

  // Every tree that fits outgrows the warning.
  claim if fits(species, street) and age >= species.years { not result }

  growth.crown_at(species, age).base < street.headroom
}

// No part of a tree that fits ever grows past the pipes, either wall or the height limit.
pub proof fn stays_clear(species: Species, street: Street, age: Age) {
  spec crown = growth.crown_at(species, age)

  claim if fits(species, street) {
    crown.width <= twice_trunk_to_near_wall(street) and crown.top <= street.height_limit
  }

  claim if fits(species, street) {
    species.roots * 2 <= twice_trunk_to_near_wall(street) and species.roots <= street.root_room
  }

  claim if fits(species, street) {
    crown.width <= twice_trunk_to_far_wall(street)
      and species.roots * 2 <= twice_trunk_to_far_wall(street)
  }
}
