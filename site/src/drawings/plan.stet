// The whole block from above.
import ../rules/meters { to_float }
import ../rules/snapshot { Snapshot }
import ./edges { Edges }
import ./ground { Ground }

// A short block gets wide margins, or its drawing would be too tall.
const least_span = 100.0

// With `span`, the drawing is a close-up of that many meters at the middle of the block.
pub view Plan(moment: Snapshot, span: F64? = none) {
  live at = Edges(moment.street)
  live length = to_float(moment.street.block)
  live width = span else max(@length + 6.0, least_span)
  live trunk_y = moment.street.trunk_y()
  live top = @at.far_curb - 1.5
  live height = max(@at.back + 2.5, @trunk_y + 8.5) - @top

  <svg
    class="plan"
    viewBox="{(@length - @width) / 2.0} {@top} {@width} {@height}"
    role="img"
    aria-label="{moment.species.label} and its shadows, from above"
  >
    <Ground moment={moment}/>
    for i, trunk in moment.trees.trunks() key i {
      <circle
        class="crown"
        cx={to_float(trunk)}
        cy={@trunk_y}
        r={to_float(moment.crown.width) / 2.0}
      />
      <circle class="trunk" cx={to_float(trunk)} cy={@trunk_y} r="0.3"/>
    }
  </svg>
}
