// Two charts of the finalists: among the other trees, and over the years.
import ../drawings/chart { Axis, Chart }
import ../rules/assessment { Assessment, assess }
import ../rules/growth { Age }
import ../rules/species { Species }
import ../state
import ../terms
import ../words

// These are closer together in the early years, when a tree changes fastest.
const plotted_ages: List<Age> = [0, 1, 2, 4, 6, 8, 10, 13, 16, 20, 25, 30, 40]
const years = Axis { step: 10, steps: 4 }

pub view Charts() {
  <div class="charts"><TradeOff/><Growth/></div>
}

view TradeOff() {
  live others = state.ranked.filter(found => not state.finalists.has(found.species))
  live axis =
    Axis.reaching((@others + state.compared).map(found => found.daily_liters).max() else 0)

  <Chart
    class="trade-off"
    title="{terms.shade.on_chart} against water, with the other listed trees in gray"
    axis={@axis}
    axis_label="Liters a day for the block"
  >
    for found in @others key found.species { <Dot found={found} x={@axis.x(found.daily_liters)}/> }
    for found in state.compared key found.species {
      <Dot found={found} x={@axis.x(found.daily_liters)}/>
    }
  </Chart>
}

view Growth() {
  <Chart
    class="growth"
    title="{terms.shade.on_chart} as the trees grow"
    axis={years}
    axis_label="Years since planting"
  >
    <path class="today" d="M {years.x(state.age)} {chart.y(0.0)} V {chart.y(100.0)}"/>
    for found in state.compared key found.species {
      <GrowthLine tree={found.species}/>
      <Dot found={found} x={years.x(state.age)}/>
    }
  </Chart>
}

view GrowthLine(tree: Species) {
  live points = plotted_ages.filter_map(age => {
    percent = try assess(tree, state.street, age, state.suns)?.percent()
    "{years.x(age)},{chart.y(percent)}"
  })

  place = state.finalists.find(tree) else return

  <polyline class="series-{place}" points={@points.join(" ")}/>
}

view Dot(found: Assessment, x: F64) {
  percent = found.percent() else return
  share = "{terms.shade.in_tip}{words.percent(percent)}"
  tip = "{found.species.label}: {share}, {words.liters(found.daily_liters)} a day"

  if state.finalists.find(found.species) is some(place) {
    <circle class="chosen series-{place}" cx={x} cy={chart.y(percent)} r="6.5" data-tip={tip}/>
  } else {
    <circle class="other" cx={x} cy={chart.y(percent)} r="5" data-tip={tip}/>
  }
}
