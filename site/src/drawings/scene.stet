// The middle of the block, as it looks from an upstairs window behind the sidewalk.
import math { pi }
import ../rules/growth
import ../rules/meters { to_float }
import ../rules/snapshot { Snapshot }
import ../rules/sun { Sun }
import ../words
import ./edges { Edges }
import ./figures { Car, Dress, Walker }
import ./ground { Ground }
import ./tree { Outline, Tree }

const width = 720.0
const height = 400.0

// The middle of the strip is this far down the picture.
const strip_line = 292.0

// The eye looks down at this angle, which shortens distances across the street.
const tilt = pi / 6.0
const squash = tilt.sin()

// Each walker is some meters from the middle of the block, and some part of the way across the
// sidewalk.
const walkers: List<(Dress, F64, F64)> = [
  (:shirt, -10.5, 0.35), (:kandura, -4.6, 0.75), (:abaya, 2.2, 0.5), (:shirt, 3.1, 0.6),
  (:kandura, 9.4, 0.85),
]

// This goes by the mature tree, so that the picture holds still while the tree grows.
fn pixels_per_meter(moment: Snapshot) -> F64 {
  mature = Outline(growth.crown_at(moment.species, growth.max_age), tilt)
  tallest = mature.top() - moment.street.trunk_y() * squash
  nearest = (Edges(moment.street).back + 1.5) * squash
  min(26.0, min((strip_line - 16.0) / tallest, (height - strip_line) / nearest))
}

pub view Scene(moment: Snapshot, sun: Sun?) {
  live scale = pixels_per_meter(moment)
  live middle = to_float(moment.street.block) / 2.0
  live at = Edges(moment.street)
  live camera = "translate({width / 2.0 - @middle * @scale} {strip_line}) scale({@scale})"
  live outline = Outline(moment.crown, tilt)
  live reach = width / 2.0 / @scale + @outline.across

  <svg
    class="scene"
    viewBox="0 0 {width} {height}"
    role="img"
    aria-label="A street of {moment.species.label} trees"
  >
    <g transform="{@camera} scale(1 {squash})"><Ground moment={moment}/></g>
    <Backdrop
      horizon={strip_line + (@at.far_curb - 2.0) * squash * @scale}
      sun={sun}
      heading={moment.street.heading}
    />
    <g transform={@camera}>
      <g transform="{standing_at(@middle - 8.5, @at.far_curb + 2.4)} scale(-1 1)">
        <Car color="#f4f1ea"/>
      </g>
      <g transform={standing_at(@middle + 9.0, @at.curb - 1.2)}><Car color="#b8452f"/></g>
      for i, trunk in moment.trees.trunks() key i {
        if (to_float(trunk) - @middle).abs() > @reach { continue }
        <g transform={standing_at(to_float(trunk), moment.street.trunk_y())}>
          <Tree species={moment.species} outline={@outline}/>
        </g>
      }
      <Walkers moment={moment}/>
    </g>
    <rect class="dusk" width={width} height={height} opacity={darkness(sun)}/>
    <text x="12" y={height - 11.0}>"← {words.compass_point(moment.street.heading + 180)}"</text>
    <text x={width - 12.0} y={height - 11.0} text-anchor="end">
      "{words.compass_point(moment.street.heading)} →"
    </text>
  </svg>
}

fn standing_at(x: F64, y: F64) -> Text { "translate({x} {y * squash})" }

fn darkness(sun: Sun?) -> F64 { sun.map(it => max(0.0, 0.3 - it.altitude / 60.0)) else 0.5 }

view Walkers(moment: Snapshot) {
  live at = Edges(moment.street)
  live middle = to_float(moment.street.block) / 2.0

  for i, (dress, along, across) in walkers key i {
    if along.abs() > @middle { continue }
    (x, y) = (@middle + along, @at.sidewalk + (@at.back - @at.sidewalk) * across)
    <g transform={standing_at(x, y)}>
      <Walker dress={dress} is_in_sun={moment.is_sunny_at(x, y)}/>
    </g>
  }
}

const dunes = "M 0 0 V -16 Q 70 -40 160 -18 T 330 -20 T 520 -16 T 720 -26 V 0 Z"

const skyline = "M 30 0 v -34 h 20 v -22 h 16 v 30 h 14 v -48 l 10 -12 l 10 12 v 44 h 22 v 30 Z"
  + " M 290 0 v -26 h 10 a 20 22 0 0 1 40 0 h 14 v -38 l 4 -14 l 4 14 v 64 Z"
  + " M 540 0 v -40 h 18 v -24 h 14 v 32 h 14 v -40 h 4 v -26 h 3 l 2 -36 l 2 36 h 3 v 26 h 4 v 36 h 16 v -18 h 20 v 54 Z"

view Backdrop(horizon: F64, sun: Sun?, heading: Int) {
  <linearGradient id="sky" x2="0" y2="1">
    <stop offset="0" stop-color="#9fd0e3"/>
    <stop offset="1" stop-color="#fdeccb"/>
  </linearGradient>
  <rect fill="url(#sky)" width={width} height={horizon}/>
  if sun is some(up) {
    // The sun is only in the picture while it's on the far side of the road.
    turn = (up.azimuth - F64(heading - 90)).to_radians()
    if turn.cos() > 0.0 {
      x = width / 2.0 * (1.0 + turn.sin() * up.altitude.to_radians().cos())
      <circle
        class="sun"
        cx={x}
        cy={(horizon - 24.0) * (1.0 - up.altitude.to_radians().sin()) + 14.0}
        r="15"
      />
    }
  }
  <g transform="translate(0 {horizon + 0.5})">
    <path class="skyline" d={skyline}/>
    <path class="dunes" d={dunes}/>
  </g>
}
