// A slice across the street, with one mature tree and the clearances round it.
import ../rules/clearance { Clearance }
import ../rules/growth
import ../rules/meters { to_float }
import ../rules/species { Species }
import ../rules/street { Street }
import ../rules/walls { Wall }
import ../words
import ./edges { Edges }
import ./figures { Walker }
import ./tree { Outline, Tree }

const width = 600.0
const height = 340.0

// The middle of the strip is at this point of the picture.
const strip_x = 260.0
const ground_y = 276.0

// A line that's drawn over the slice.
type Mark = strip | pipes | wall(Wall) | height | headroom

// These are in order from back to front. This side's wall is marked even if it isn't the nearer.
table marks(nearer: Wall) -> List<Mark> {
  :near => [:strip, :pipes, :wall(:near), :height, :headroom]
  :far  => [:wall(:near), :strip, :pipes, :wall(:far), :height, :headroom]
}

// Of the two walls, only the nearer stands for a clearance.
fn Mark.clearance(self, nearer: Wall) -> Clearance? {
  match self {
    :strip => Clearance.strip
    :pipes => Clearance.pipes
    :wall(wall) => if wall == nearer { Clearance.wall } else { none }
    :height => Clearance.height
    :headroom => Clearance.headroom
  }
}

fn pixels_per_meter(species: Species, street: Street, nearer: Wall) -> F64 {
  tallest = to_float(max(species.top, street.height_limit))
  reach = to_float(max(species.roots, street.root_room)) + 1.0
  left_edge = min(Edges(street).curb, nearer.y(street) - 1.0)
  leftmost = max(-left_edge, reach - street.trunk_y())
  rightmost = max(Wall.near.y(street) + 2.0, reach + street.trunk_y())
  across = min(strip_x / leftmost, (width - strip_x) / rightmost)
  min(22.0, min((ground_y - 28.0) / tallest, across))
}

pub view CrossSection(species: Species, street: Street) {
  live nearer = walls.nearer(street)
  live scale = pixels_per_meter(species, street, @nearer)
  live at = Edges(street)
  live front = Wall.near.y(street)
  live roof = to_float(street.near_height)

  <svg
    class="cross-section"
    viewBox="{-strip_x} {-ground_y} {width} {height}"
    role="img"
    aria-label="A mature {species.label} and the street's clearances"
  >
    <g transform="scale({@scale})">
      <rect class="earth" x="-40" width="80" height="10"/>
      if @roof > 0.0 {
        <rect class="building" x={@front} y={-@roof} width="40" height={@roof}/>
      }
      for floor in 1..=8 if 3.4 * F64(floor) <= @roof {
        <path class="windows" d="M {@front + 1.2} {1.2 - 3.4 * F64(floor)} h 40"/>
      }
      <rect class="road" x={@at.far_curb} width={@at.curb - @at.far_curb} height="0.35"/>
      <rect class="strip" x={@at.curb} width={to_float(street.strip)} height="0.35"/>
      <rect class="paving" x={@at.sidewalk} width={to_float(street.sidewalk)} height="0.35"/>
      <g transform="translate({street.trunk_y()} 0)">
        <path class="roots" d={roots(to_float(species.roots))}/>
        <Tree species={species} outline={Outline(growth.crown_at(species, growth.max_age), 0.0)}/>
      </g>
      <g transform="translate({(@at.sidewalk + @at.back) / 2.0} 0)">
        <Walker dress={:kandura} is_in_sun={false}/>
      </g>
    </g>
    for mark in marks(@nearer) key mark {
      limit = mark.clearance(@nearer)
      <g
        class="limit {limit?.name else "no"}-limit"
        class.broken={limit is some(it) and it.is_broken(species, street)}
      >
        <Line mark={mark} street={street} scale={@scale}/>
      </g>
    }
  </svg>
}

fn roots(reach: F64) -> Text {
  var path = ""
  for side in [-reach, reach] {
    for (part, depth) in [(1.0, 0.9), (0.8, 1.4), (0.5, 1.8), (0.2, 2.0)] {
      path.add("M 0 0 Q {side * part * 0.15} {depth * 0.85} {side * part} {depth} ")
    }
  }

  path
}

view Line(mark: Mark, street: Street, scale: F64) {
  live at = Edges(street)
  live left = 12.0 - strip_x

  match mark {
    :strip => <path
      class="solid"
      d="M {@at.curb * scale} 8 v -16 M {@at.sidewalk * scale} 8 v -16"
    />
    :pipes => {
      (trunk, room) = (street.trunk_y() * scale, to_float(street.root_room) * scale)
      x = trunk + room
      <path d="M {x} 8 V 44 M {trunk - room} 8 V 44"/>
      <circle cx={x + 8.0} cy="26" r="6"/>
      <text x={x} y="58" text-anchor="middle">"Pipes {words.length(street.root_room)}"</text>
    }
    :wall(wall) => {
      (x, label_y) = (wall.y(street) * scale, if wall is :near { -5.0 } else { 12.0 - ground_y })
      <path d="M {x} 44 V {-ground_y}"/>
      <text x={x + 6.0} y={label_y}>{words.capitalized(words.wall_name(wall))}</text>
    }
    :height => {
      y = -to_float(street.height_limit) * scale
      <path d="M {@left} {y} H {Wall.near.y(street) * scale}"/>
      <text x={@left} y={y - 6.0}>"Height limit {words.length(street.height_limit)}"</text>
    }
    :headroom => {
      y = -to_float(street.headroom) * scale
      <path d="M {@left} {y} H {@at.back * scale}"/>
      <text x={@left} y={y + 15.0}>"Headroom {words.length(street.headroom)}"</text>
    }
  }
}
