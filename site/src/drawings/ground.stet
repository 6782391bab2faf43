// The street and its shadows, seen from above. The units are meters, with x from the start of the
// block and y from the middle of the strip.
import ../rules/buildings
import ../rules/meters { Meters, to_float }
import ../rules/snapshot { Snapshot }
import ../rules/walls { Wall }
import ./edges { Edges }

// The desert and the road run this far past the block, which is beyond the edge of any drawing.
const overrun = 500.0

pub view Ground(moment: Snapshot) {
  live at = Edges(moment.street)
  live wall = Wall.near.y(moment.street)
  live length = to_float(moment.street.block)
  live width = to_float(moment.street.sidewalk)

  <rect class="sand" x={-overrun} y={-overrun} width={2.0 * overrun} height={2.0 * overrun}/>
  <rect class="plots" y={@wall} width={@length} height={overrun}/>
  <path class="wall-line" d="M 0 {@wall} h {@length}"/>
  <rect
    class="road"
    x={-overrun}
    y={@at.far_curb}
    width={2.0 * overrun}
    height={@at.curb - @at.far_curb}
  />
  <path class="lane-line" d="M -100 {@at.road_middle()} H {overrun}"/>
  <rect class="strip" y={@at.curb} width={@length} height={@at.sidewalk - @at.curb}/>
  <path class="curb" d="M 0 {@at.curb} h {@length} M -100 {@at.far_curb} H {overrun}"/>
  if moment.daylight is some(light)
      and buildings.shadow_between(light.slant, moment.street) is some((from, to)) {
    <rect class="building-shadow" x={-overrun} y={from} width={2.0 * overrun} height={to - from}/>
  }
  <g class="missed-shade"><Shadows moment={moment}/></g>

  // An inner svg cuts off whatever lies outside it, so only the shade that counts is colored.
  <svg
    class="sidewalk"
    y={@at.sidewalk}
    width={@length}
    height={@width}
    viewBox="0 {@at.sidewalk} {@length} {@width}"
  >
    <rect class="paving" y={@at.sidewalk} width={@length} height={@width}/>
    <CountedShade moment={moment}/>
    <path class="joints" stroke-width={@width} d="M 0 {@at.sidewalk + @width / 2.0} h {@length}"/>
  </svg>
}

// The buildings' shade is drawn as it's counted, in whole lines of squares from one edge of the
// sidewalk. The crowns' shadows are only colored on the rest.
view CountedShade(moment: Snapshot) {
  (edge, length) = (Edges(moment.street).sidewalk, to_float(moment.street.block))
  lines = Meters.units(moment.by_buildings / moment.street.block.units)
  (walled, open) = (to_float(lines), to_float(moment.street.sidewalk - lines))
  is_from_road = moment.daylight is some(light) and light.slant > 0.0
  (walled_y, open_y) = if is_from_road { (edge, edge + walled) } else { (edge + open, edge) }

  if walled > 0.0 {
    <rect class="walled" y={walled_y} width={length} height={walled}/>
  }
  if open > 0.0 {
    <svg class="open" y={open_y} width={length} height={open} viewBox="0 {open_y} {length} {open}">
      <g class="counted-shade"><Shadows moment={moment}/></g>
    </svg>
  }
}

view Shadows(moment: Snapshot) {
  shadow = moment.daylight?.shadow else return

  for i, trunk in moment.trees.trunks() key i {
    (x, y) =
      ((to_float(trunk) + shadow.x).to_fixed(2), (moment.street.trunk_y() + shadow.y).to_fixed(2))
    <ellipse
      rx={shadow.reach.round_to(2)}
      ry={shadow.breadth.round_to(2)}
      transform="translate({x} {y}) rotate({shadow.degrees.to_fixed(1)})"
    />
  }
}
