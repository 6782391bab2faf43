// The street from above, under the sun's path. Dragging it round turns the street.
import ../clock
import ../rules/sun { Sun }
import ../rules/times { Hour }
import ../state

// The horizon is a circle of this radius, and the point overhead is its center.
const radius = 40.0

fn sky_point(at: Sun) -> (F64, F64) {
  distance = radius * (1.0 - at.altitude / 90.0)
  (distance * at.azimuth.to_radians().sin(), -distance * at.azimuth.to_radians().cos())
}

// Returns the points of the sun's path from the start of one hour to the end of another.
fn sun_path(first: Hour, last: Hour) -> Text {
  var points = ""
  for minute in first * 60..=(last + 1) * 60 by 10 {
    (x, y) = sky_point(sun.position(state.times.city, state.times.month, minute) else continue)
    points.add("{x.to_fixed(1)},{y.to_fixed(1)} ")
  }

  points
}

fn bearing_of(event: PointerEvent) -> Int {
  (east, north) = (event.x - event.width / 2.0, event.height / 2.0 - event.y)
  east.atan2(north).to_degrees().round().to_int_clamped()
}

pub view Compass() {
  // During a drag, this is how far the street's heading is from the pointer's bearing.
  var grip: Int? = none

  fn follow(event: PointerEvent) {
    offset = @grip else return
    state.turn_to((bearing_of(event) + offset).floor_mod(360))
  }

  <svg
    class="compass"
    viewBox="-52 -52 104 104"
    role="img"
    aria-label="The street and the sun's path"
    on.pointerdown={if event.button == 0 { @grip = state.street.heading - bearing_of(event) }}
    on.pointermove={follow(event)}
    on.pointerup={@grip = none}
    on.pointercancel={@grip = none}
  >
    <circle class="land" r={radius}/>
    <g class="street" transform="rotate({state.street.heading})">
      <path class="road" d="M -14 -37.5 A 40 40 0 0 1 2 -40 V 40 A 40 40 0 0 1 -14 37.5 Z"/>
      <path class="lane-line" d="M -6 -38 V 38"/>
      <path class="sidewalk" d="M 7 -39.4 L 14 -37.5 V 37.5 L 7 39.4 Z"/>
      <path class="trees" d="M 4 -32 V 33"/>
    </g>
    <polyline class="sun-path" points={sun_path(times.first_hour, times.last_hour)}/>
    for hour in times.all_hours if state.times.hours.has(hour) {
      <polyline class="chosen-path" points={sun_path(hour, hour)}/>
    }
    if clock.sun_now is some(now) {
      (x, y) = sky_point(now)
      <circle class="sun" cx={x.round_to(1)} cy={y.round_to(1)} r="4.5"/>
    }
    <text y="-43">"N"</text>
    <text x="47" y="3">"E"</text>
    <text y="50">"S"</text>
    <text x="-47" y="3">"W"</text>
  </svg>
}
